// Boxes that the frame's edge cuts off.
import server/scenarios { write_file }
import ../main {
  calibration, header, lines, merged_header, run_on, sample_calibration, sample_log,
  sized_merged_header, success, with_tool,
}
import ../samples { with_frame_size }

test "a pothole that leaves the picture keeps the place and size of its last whole box"
    with scenarios {
  with_tool(() => {
    write_file("camera.json", with_frame_size(sample_calibration))
    write_file("log.csv", sample_log)
    found = [
      "9,0.3,1619,683,1832,718,pothole",
      "12,0.4,1838,769,1920,832,pothole",
      "15,0.5,1157,938,1488,1076,pothole",
      "16,0.533,1194,1033,1617,1080,pothole",
    ]
    expect run_on("--merge 1000 --max-range 10000 --size", found)
      == success(
        sized_merged_header,
        [
          "12008.988,5214,2,9,4.818,pothole,1,623,895",
          "12009.159,2542,1,15,2.209,pothole,1,621,695",
        ],
        rejections: [
          `rejected: frame "12", pixel (1879, 832): cut off by the frame's edge`,
          `rejected: frame "16", pixel (1405.5, 1080): cut off by the frame's edge`,
        ],
      )
  })
}

test "a long defect gets one row, though its box slides along the frame's bottom" with scenarios {
  with_tool(() => {
    write_file("camera.json", with_frame_size(sample_calibration))
    write_file("log.csv", sample_log)
    found = [
      "12,0.4,816,699,1121,858,pothole",
      "15,0.5,724,792,1227,1080,pothole",
      "18,0.6,416,974,1584,1080,pothole",
    ]
    expect run_on("--merge 1000 --max-range 10000 --size", found)
      == success(
        sized_merged_header,
        ["12009.003,1801,1,12,3.443,pothole,1,2076,990"],
        rejections: [
          `rejected: frame "15", pixel (975.5, 1080): cut off by the frame's edge`,
          `rejected: frame "18", pixel (1000, 1080): cut off by the frame's edge`,
        ],
      )
  })
}

test "a box within a pixel of the frame's side or bottom is cut off, if the frame's size is given"
    with scenarios {
  with_tool(() => {
    found = [
      "a,1,1,790,119,840,",
      "b,1,2,790,118,840,",
      "c,1,1802,790,1918,840,",
      "d,1,1801,790,1919,840,",
      "e,1,940,1040,980,1078,",
      "f,1,940,1040,980,1079,",
      "g,1,940,0,980,840,",
      "h,1,0,400,100,540,",
    ]
    in_sky = `rejected: frame "h", pixel (50, 540): at or above the horizon`
    expect run_on("", found).stderr == lines([in_sky])

    write_file("camera.json", with_frame_size(calibration))
    expect run_on("", found)
      == success(
        header,
        [
          "12015.000,-2700,shoulder,b,5.000,",
          "12015.000,6300,2,c,5.000,",
          "12012.788,1800,1,e,2.788,",
          "12015.000,1800,1,g,5.000,",
        ],
        rejections: [
          `rejected: frame "a", pixel (60, 840): cut off by the frame's edge`,
          `rejected: frame "d", pixel (1860, 840): cut off by the frame's edge`,
          `rejected: frame "f", pixel (960, 1079): cut off by the frame's edge`,
          in_sky,
        ],
      )
  })
}

test "the log and the range limit outrank the frame's edge, and a cut-off box isn't a sighting"
    with scenarios {
  with_tool(() => {
    write_file("camera.json", with_frame_size(calibration))
    found = [
      "a,11,0,790,100,840,",
      "b,1,0,620,100,640,",
      "c,1.5,940,820,980,840,",
      "d,1.75,940,1040,980,1140,",
    ]
    expect run_on("--merge 1000 --max-range 10000 --min-sightings 2", found)
      == success(merged_header, [], rejections: [
        `rejected: frame "a", pixel (50, 840): its time is outside the log`,
        `rejected: frame "b", pixel (50, 640): beyond the range limit`,
        `rejected: frame "c", pixel (960, 840): seen too few times`,
        `rejected: frame "d", pixel (960, 1140): cut off by the frame's edge`,
      ])
  })
}

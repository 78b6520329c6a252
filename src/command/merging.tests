// The work list: --merge and --min-sightings.
import server/scenarios { run_command, write_file }
import ../main { falling_log, lines, merged_header, run_on, setup, success, with_tool }

test "--merge gives each defect the row of its nearest sighting, and a count" with scenarios {
  with_tool(() => {
    found = [
      "150,5,940,820,980,840,pothole",
      "30,1,1135,670,1175,690,pothole",
      "42,1.42,1255,770,1295,790,pothole",
      "45,1.5,1300,820,1340,840,crack",
      "51,1.7,1550,1020,1590,1040,pothole",
    ]
    expect run_on("--merge 1000", found) == success(merged_header, [
      "12020.000,3600,1,45,5.000,crack,1",
      "12020.000,3630,1,51,3.000,pothole,3",
      "12055.000,1800,1,150,5.000,pothole,1",
    ])
  })
}

test "two boxes in one frame are two defects, and each sighting joins the closer" with scenarios {
  with_tool(() => {
    found = [
      "30,1,975,670,1015,690,pothole",
      "45,1.5,940,820,980,840,pothole",
      "45,1.5,1020,820,1060,840,pothole",
      "48,1.6,940,895,980,915,pothole",
      "48,1.6,1040,895,1080,915,pothole",
    ]
    expect run_on("--merge 1000", found) == success(merged_header, [
      "12020.000,1800,1,48,4.000,pothole,2",
      "12020.000,2200,1,48,4.000,pothole,3",
    ])
  })
}

test "a far sighting may be farther out in chainage, but not in offset" with scenarios {
  with_tool(() => {
    found = [
      "a,1.6,940,895,980,915,",
      "b,1.6,940,820,980,840,",
      "c,1.5101,940,770,980,790,",
      "d,1.6001,940,820,980,840,",
      "e,1.5,1040,820,1080,840,",
      "f,1.5,839,820,879,840,",
      "g,1,1040,670,1080,690,",
    ]
    expect run_on("--merge 500", found) == success(merged_header, [
      "12020.000,1295,1,f,5.000,,1",
      "12020.000,1800,1,a,4.000,,3",
      "12020.000,2800,1,g,10.000,,1",
      "12021.001,1800,1,d,5.000,,2",
    ])
  })
}

test "facing down the chainage, the work list runs down it too" with scenarios {
  with_tool(() => {
    found = [
      "210,7,940,770,980,790,crack",
      "211,7.01,940,770,980,790,crack",
      "45,1.5,860,820,900,840,pothole",
      "48,1.6,1040,895,1080,915,pothole",
      "30,1,940,670,980,690,pothole",
    ]
    write_file("log.csv", falling_log)
    expect run_on("--merge 500", found) == success(merged_header, [
      "12080.000,1400,1,45,5.000,pothole,1",
      "12080.000,2200,1,48,4.000,pothole,2",
      "12024.000,1800,1,210,6.000,crack,2",
    ])
  })
}

test "the work list runs the way that the camera faces, even if the van backs up past zero"
    with scenarios {
  with_tool(() => {
    write_file("log.csv", "time_s,chainage_m\n0,4.5\n10,-15.5\n")
    found = [
      "0,0,940,820,980,840,pothole",
      "150,5,940,820,980,840,crack",
      "300,10,940,1020,980,1040,pothole",
    ]
    expect run_on("--facing increasing --merge 1000", found) == success(merged_header, [
      "-12.500,1800,1,300,3.000,pothole,1",
      "-0.500,1800,1,150,5.000,crack,1",
      "9.500,1800,1,0,5.000,pothole,1",
    ])
  })
}

test "a file with no label column is merged as if every label were empty" with scenarios {
  with_tool(() => {
    write_file("found.csv", lines([
      "frame,time_s,left,top,right,bottom",
      "15,0.5,940,520,980,540",
      "30,1,940,670,980,690",
      "45,1.5,860,820,900,840",
      "48,1.6,1040,895,1080,915",
    ]))
    expect run_command("{setup} --merge 500 found.csv")
      == success(
        merged_header,
        ["12020.000,1400,1,45,5.000,,1", "12020.000,2200,1,48,4.000,,2"],
        rejections: [`rejected: frame "15", pixel (960, 540): at or above the horizon`],
      )
  })
}

test "spaces around frames and labels are dropped before they're compared" with scenarios {
  with_tool(() => {
    found = [
      "1,1,940,670,980,690,\"a,b\"",
      " 1 ,1,940,670,980,690,\"a,b\"",
      "2,1,940,670,980,690,\" a,b \"",
    ]
    expect run_on("--merge 1", found) == success(merged_header, [
      `12020.000,1800,1,1,10.000,"a,b",2`,
      `12020.000,1800,1,1,10.000,"a,b",1`,
    ])
  })
}

test "a work list with no rows still has the sightings column" with scenarios {
  with_tool(() => {
    expect run_on("--merge 1000", []) == success(merged_header, [])
  })
}

test "--min-sightings rejects each sighting of a rare defect, in order with the other rejections"
    with scenarios {
  with_tool(() => {
    found = [
      "30,1,940,670,980,690,pothole",
      "42,1.4,940,770,980,790,pothole",
      "51,1.7,940,1020,980,1040,pothole",
      "60,2,940,520,980,540,crack",
      "105,3.5,740,620,780,640,crack",
      "120,4,640,670,680,690,crack",
      "135,4.5,340,820,380,840,crack",
      "330,11,940,620,980,640,crack",
    ]
    expect run_on("--merge 1000 --max-range 10000 --min-sightings 3", found)
      == success(merged_header, ["12020.000,1800,1,51,3.000,pothole,3"], rejections: [
        `rejected: frame "60", pixel (960, 540): at or above the horizon`,
        `rejected: frame "105", pixel (760, 640): beyond the range limit`,
        `rejected: frame "120", pixel (660, 690): seen too few times`,
        `rejected: frame "135", pixel (360, 840): seen too few times`,
        `rejected: frame "330", pixel (960, 640): its time is outside the log`,
      ])
  })
}

test "two boxes in one frame don't add up to two sightings" with scenarios {
  with_tool(() => {
    found = ["45,1.5,940,820,980,840,pothole", "45,1.5,942,820,982,840,pothole"]
    expect run_on("--merge 1000 --min-sightings 2", found)
      == success(merged_header, [], rejections: [
        `rejected: frame "45", pixel (960, 840): seen too few times`,
        `rejected: frame "45", pixel (962, 840): seen too few times`,
      ])
  })
}

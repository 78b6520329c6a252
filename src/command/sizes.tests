// Each defect's length and width: --size.
import server/scenarios { write_file }
import ../main {
  calibration, falling_log, run_on, sized_header, sized_merged_header, success, with_tool,
}

const rolled_calibration = calibration.replace(`clockwise_deg": 0`, `clockwise_deg": 10`)

const tilted_calibration = `
  {"height_mm": 1400, "pitch_down_deg": 6, "roll_clockwise_deg": 4,
   "focal_length_px": 1100, "principal_point_px": {"x": 960, "y": 540}}
  `

test "--size adds each box's length and width, from ends that are rounded first" with scenarios {
  with_tool(() => {
    found = [
      "30,1,910,915,1010,1040,pothole",
      "60,2,1300,690,1500,840,crack",
      "30,1,959,1200,963,1240,pothole",
      "60,2,900,1000,1020,1010,pothole",
    ]
    expect run_on("--size", found) == success(sized_header, [
      "12013.000,1800,1,30,3.000,pothole,1000,300",
      "12025.000,4000,2,60,5.000,crack,5000,1000",
      "12012.143,1802,1,30,2.143,pothole,130,8",
      "12023.191,1800,1,60,3.191,pothole,70,382",
    ])
  })
}

test "a size has no sign when facing down the chainage, and a flat box has one of 0"
    with scenarios {
  with_tool(() => {
    found = [
      "30,1,410,790,510,840,edge break",
      "60,2,910,915,1010,915,crack",
      "90,3,960,840,960,915,crack",
    ]
    write_file("log.csv", falling_log)
    expect run_on("--size", found) == success(sized_header, [
      "12085.000,-700,shoulder,30,5.000,edge break,1000,500",
      "12076.000,1800,1,60,4.000,crack,0,400",
      "12066.000,1800,1,90,4.000,crack,1000,0",
    ])
  })
}

test "a size goes by the camera's pitch and roll" with scenarios {
  with_tool(() => {
    write_file("camera.json", tilted_calibration)
    found = ["30,1,880,760,1100,850,pothole", "60,2,1350,680,1480,740,crack"]
    expect run_on("--size", found) == success(sized_header, [
      "12013.500,1827,1,30,3.500,pothole,971,723",
      "12024.342,3585,1,60,4.342,crack,936,480",
    ])
  })
}

test "a box that reaches the horizon keeps its row, with an empty cell" with scenarios {
  with_tool(() => {
    expect run_on("--size", ["30,1,910,540,1010,690,crack"])
      == success(sized_header, ["12020.000,1800,1,30,10.000,crack,,1000"])

    write_file("camera.json", rolled_calibration)
    expect run_on("--size", ["30,1,60,640,1860,690,crack", "30,1,60,500,1860,690,crack"])
      == success(sized_header, [
        "12020.154,1536,1,30,10.154,crack,5077,",
        "12020.154,1536,1,30,10.154,crack,,",
      ])
  })
}

test "a merged row has the size of its nearest sighting, even if that has no length"
    with scenarios {
  with_tool(() => {
    larger = "24,0.8,860,690,1060,840,pothole"
    expect run_on("--size --merge 1000", [larger, "30,1,910,915,1010,1040,pothole"])
      == success(sized_merged_header, ["12013.000,1800,1,30,3.000,pothole,2,1000,300"])

    expect run_on("--size --merge 1000", [larger, "30,1,910,500,1010,1040,pothole"])
      == success(sized_merged_header, ["12013.000,1800,1,30,3.000,pothole,2,,300"])
  })
}

test "a merged row may lack its width, its length or both" with scenarios {
  with_tool(() => {
    write_file("camera.json", rolled_calibration)
    found = [
      "30,1,60,640,1860,690,crack",
      "60,2,910,500,1010,690,crack",
      "90,3,60,500,1860,690,crack",
    ]
    expect run_on("--size --merge 1000", found) == success(sized_merged_header, [
      "12020.154,1536,1,30,10.154,crack,1,5077,",
      "12030.154,1536,1,60,10.154,crack,1,,1034",
      "12040.154,1536,1,90,10.154,crack,1,,",
    ])
  })
}

test "a defect that runs past the range limit is measured in full" with scenarios {
  with_tool(() => {
    found = ["30,1,940,640,980,690,crack", "60,2,940,615,980,640,crack"]
    expect run_on("--size --max-range 10000", found)
      == success(sized_header, ["12020.000,1800,1,30,10.000,crack,5000,400"], rejections: [
        `rejected: frame "60", pixel (960, 640): beyond the range limit`,
      ])
  })
}

test "the header has the size's columns even if there are no rows" with scenarios {
  with_tool(() => {
    expect run_on("--size", []) == success(sized_header, [])
    expect run_on("--size --merge 1000 --min-sightings 2", ["30,1,910,915,1010,1040,pothole"])
      == success(sized_merged_header, [], rejections: [
        `rejected: frame "30", pixel (960, 1040): seen too few times`,
      ])
  })
}

// A box on a coarse grid around the horizon, so that many merge, and many reach the sky.
type GridStep = Int where 0 <= it <= 7
data GridBox { frame: GridStep, x: GridStep, y: GridStep, half_width: GridStep, height: GridStep }

fn GridBox.line(self) -> Text {
  (center, bottom) = (900 + 20 * @x, 400 + 70 * @y)
  (left, right) = (center - 300 * @half_width, center + 300 * @half_width)
  "{@frame},{2 * @frame},{left},{bottom - 70 * @height},{right},{bottom},crack"
}

test "--size changes nothing but the last two cells, which have no sign" (
  boxes: List<GridBox>,
  is_tilted: Bool,
  merges: Bool,
  is_strict: Bool,
) with scenarios {
  found = boxes.map(box => box.line())
  var options = ""
  if merges { options.add(" --merge 5000") }
  if is_strict { options.add(" --max-range 12000") }
  if merges and is_strict { options.add(" --min-sightings 2") }

  with_tool(() => {
    if is_tilted { write_file("camera.json", tilted_calibration) }
    plain = run_on(options, found.map(line => line[..]))
    with_size = run_on("{options} --size", found.map(line => line[..]))
    expect plain.exit_code == 0 and with_size.exit_code == 0
    expect with_size.stderr == plain.stderr

    rows = with_size.stdout.lines().map(line => line.split(',').list())
    expect rows.map(cells => "{cells[..cells.size - 2].join(",")}\n").join("") == plain.stdout
    for cells in rows[1..] {
      expect cells.last_items(2).all(cell => cell.bytes.all(byte => byte.is_digit()))
    }
  })
}

// These tests run the real main on a simulated machine.
import server/scenarios { CommandResult, remove_file, run_command, start_command, write_file }
import ./samples { with_frame_size }

// The camera is level, so a pixel that's 150 below the center is 10 m ahead, where a pixel is 10 mm
// wide.
const calibration = `
  {"height_mm": 1500, "pitch_down_deg": 0, "roll_clockwise_deg": 0,
   "focal_length_px": 1000, "principal_point_px": {"x": 960, "y": 540}}
  `

// The van drives up the chainage at 10 m/s.
const log = "time_s,chainage_m\n0,12000\n10,12100\n"

const detections_header = "frame,time_s,left,top,right,bottom,label\n"
const detections = "{detections_header}150,5,1100,650,1220,690,pothole\n"

table InputFile   | path: Str     | contents: Str {
  camera_file     | "camera.json" | calibration
  log_file        | "log.csv"     | log
  detections_file | "found.csv"   | detections
}

// The same drive, down the chainage.
const falling_log = "time_s,chainage_m\n0,12100\n10,12000\n"

// These are as in sample/, but without the frame's size.
const sample_calibration = `
  {"height_mm": 1400, "pitch_down_deg": 6, "roll_clockwise_deg": 1.5,
   "focal_length_px": 1100, "principal_point_px": {"x": 960, "y": 540}}
  `

const sample_log = "time_s,chainage_m\n0,12000\n1,12013.9\n2,12028.1\n3,12042.6\n"

const files = "--camera camera.json --log log.csv"
const setup = "{files} --lane 3650 --lane 3650 --camera-offset 1800"
const merging = "{setup} --merge 1000"

// Runs the scene on a machine that has the tool, and the three files above.
fn with_tool(scene: fn()) {
  given: [(Str, [u8])] = [("camera.json", calibration), ("log.csv", log), ("found.csv", detections)]
  scenarios.run(main, autostart: false, files: given, scene)
}

fn remove_input_files() {
  for file in InputFile.all { remove_file(file.path) }
}

fn lines(texts: [Str]) -> Text { texts.map(text => "{text}\n").join("") }

// Runs the tool on these rows of detections, with `options` added to the usual ones.
fn run_on(options: Str, rows: [Str]) -> CommandResult {
  write_file("found.csv", "{detections_header}{rows.join("\n")}\n")
  run_command("{setup} {options} found.csv")
}

const header = "chainage_m,offset_mm,lane,frame,ahead_m,label"
const merged_header = "{header},sightings"
const sized_header = "{header},length_mm,width_mm"
const sized_merged_header = "{merged_header},length_mm,width_mm"

// A run that exits with 0, and prints just these lines.
fn success(columns: Str, rows: [Str], rejections: [Str] = []) -> CommandResult {
  CommandResult { stdout: lines([columns] + rows), stderr: lines(rejections) }
}

// A run that prints just its message.
fn failure(exit_code: u8, message: Str) -> CommandResult {
  CommandResult { exit_code, stderr: "locate-defects: {message}\n" }
}

test "detections are read from a file, or from standard input" with scenarios {
  with_tool(() => {
    expected = success(header, ["12060.000,3800,2,150,10.000,pothole"])
    expect run_command("{setup} found.csv") == expected
    expect run_command("{setup} -", input: detections) == expected
    expect run_command("{setup} -", input: "\u{feff}{detections.replace("\n", "\r\n")}") == expected
  })
}

test "a rejection goes to standard error, and the other defects are still placed" with scenarios {
  with_tool(() => {
    input = "{detections_header}7,1,950,500,970,540,crack\n8,1,950,650,970,690,crack\n"
    expect run_command("{setup} -", input: input)
      == success(header, ["12020.000,1800,1,8,10.000,crack"], rejections: [
        `rejected: frame "7", pixel (960, 540): at or above the horizon`,
      ])
  })
}

test "the van may drive on the shoulder" with scenarios {
  with_tool(() => {
    expect run_command("{files} --lane 3600 --camera-offset -2001 found.csv")
      == success(header, ["12060.000,-1,shoulder,150,10.000,pothole"])
  })
}

test "the van may drive down the chainage, and past zero" with scenarios {
  with_tool(() => {
    write_file("log.csv", "time_s,chainage_m\n0,109.5\n5,9.5\n")
    expect run_command("{setup} found.csv") == success(header, ["-0.500,3800,2,150,10.000,pothole"])
  })
}

test "a log that goes both ways, or nowhere, needs --facing" with scenarios {
  with_tool(() => {
    ends = each(900, 1000)
    write_file("log.csv", "time_s,chainage_m\n0,{ends}\n5,1000\n10,{ends}\n")
    expect run_command("{setup} found.csv") == failure(
      1,
      "log.csv: the van doesn't move in just one direction, so give --facing, or split the log where it turns",
    )
    expect run_command("{setup} --facing increasing found.csv")
      == success(header, ["1010.000,3800,2,150,10.000,pothole"])
    expect run_command("{setup} --facing decreasing found.csv")
      == success(header, ["990.000,3800,2,150,10.000,pothole"])
  })
}

test "--facing wins over a log that moves only the other way, as when the van backs up"
    with scenarios {
  with_tool(() => {
    write_file("log.csv", "time_s,chainage_m\n0,1010\n10,990\n")
    expect run_command("{setup} --facing increasing found.csv")
      == success(header, ["1010.000,3800,2,150,10.000,pothole"])

    write_file("log.csv", "time_s,chainage_m\n0,990\n10,1010\n")
    expect run_command("{setup} --facing decreasing found.csv")
      == success(header, ["990.000,3800,2,150,10.000,pothole"])
  })
}

test "invalid input is named, and nothing is printed for the rows before it" with scenarios {
  with_tool(() => {
    expect run_command("{setup} -", input: "{detections}9,1,5,5,4,6,crack\n")
      == failure(1, "standard input: line 3: a box needs left <= right and top <= bottom")

    not_utf8: [u8; 1] = [0xff]
    write_file("log.csv", not_utf8)
    expect run_command("{setup} found.csv") == failure(1, "log.csv: line 1: the text isn't UTF-8")

    write_file("camera.json", calibration.replace("1500", "-1500"))
    expect run_command("{setup} found.csv")
      == failure(1, `camera.json: "height_mm": must be from 300 to 1e6`)
  })
}

test "a row that isn't UTF-8 is named by its line" with scenarios {
  with_tool(() => {
    latin1_e_acute: [u8; 1] = [0xe9]
    write_file("found.csv", concat([detections, "9,1,5,5,6,6,pel", latin1_e_acute, "e\n"]))
    expect run_command("{setup} found.csv") == failure(1, "found.csv: line 3: the text isn't UTF-8")
  })
}

// This is 6 m straight ahead, at 2.5 s. Only a log needs a final line ending.
const late_detection = "{detections_header}75,2.5,940,770,980,790,pothole"

fn no_line_ending_at(line: Int) -> CommandResult {
  failure(
    1,
    "log.csv: line {line}: it has no line ending, so the log may be cut off. Delete that line, or end it if it's whole",
  )
}

test "a log whose last line has no line ending is refused, even if it looks whole" with scenarios {
  (text, line) = each(
    ("time_s,chainage_m\n0,12042\n1,12028\n2,12014\n3,120", 5),
    ("time_s,chainage_m\n0,11958\n1,11972\n2,11986\n3,120", 5),
    ("time_s,chainage_m,satellites\n0,11958,9\n3,12000,9\n4,12014,9", 4),
    ("time_s,chainage_m\r\n0,11958\r\n\r\n3,12000\r", 4),
    ("time_s,chainage_m\n0,11958\n3,12000\n ", 4),
  )
  facing = each("", "--facing increasing")
  with_tool(() => {
    write_file("log.csv", text)
    expect run_command("{setup} {facing} -", input: late_detection) == no_line_ending_at(line)
    expect run_command("{setup} {facing} -", input: detections_header) == no_line_ending_at(line)
  })
}

test "a log may end in empty lines, and the other files need no line ending" with scenarios {
  with_tool(() => {
    write_file("camera.json", calibration.trim())
    write_file("log.csv", "time_s,chainage_m\r\n0,12042\r\n1,12028\r\n2,12014\r\n3,12000\r\n\r\n")
    expect run_command("{setup} -", input: late_detection)
      == success(header, ["12001.000,1800,1,75,6.000,pothole"])
  })
}

test "a missing file or a wrong option exits with 2" with scenarios {
  with_tool(() => {
    expect run_command("{setup} lost.csv") == failure(2, "lost.csv: no such file or folder")
    expect run_command("{setup} --lane 0 found.csv").exit_code == 2
    expect run_command("{files} --camera-offset 0 found.csv").exit_code == 2
    expect run_command("{files} --lane 3600 found.csv").exit_code == 2
    expect run_command("--help").stdout.contains("--camera-offset")
  })
}

test "an option that's given twice is refused, before any file is read" with scenarios {
  (option, value, other_value) = each(
    ("--camera", "camera.json", "missing.json"),
    ("--log", "log.csv", "missing.csv"),
    ("--camera-offset", "1800", "5450"),
    ("--facing", "decreasing", "increasing"),
    ("--max-range", "10000", "20000"),
    ("--merge", "1000", "500"),
    ("--min-sightings", "2", "3"),
  )
  first = "{option}{each(" ", "=")}{value}"
  second = "{option}{each(" ", "=")}{each(value, other_value)}"
  given = if option == "--min-sightings" { merging } else { setup }
  others = "{given} --facing decreasing".replace("{option} {value}", "")
  refused = failure(2, "{option} was given twice (see --help)")

  with_tool(() => {
    expect run_command("{others} {first} found.csv").exit_code == 0
    expect run_command("{others} {first} {second} found.csv") == refused
    expect run_command("{second} {others} found.csv {first}") == refused

    remove_input_files()
    expect run_command("{others} {first} {second} found.csv") == refused
  })
}

test "a second file of detections is refused" with scenarios {
  with_tool(() => {
    expect run_command("{setup} found.csv {each("found.csv", "-", "-- found.csv")}")
      == failure(2, "too many arguments for DETECTIONS: expected 1 (see --help)")
  })
}

test "each --lane adds a lane, even one of the same width" with scenarios {
  with_tool(() => {
    write_file("log.csv", "time_s,chainage_m\n0,11958\n1,11972\n2,11986\n3,12000\n")
    write_file("found.csv", "{detections_header}75,2.5,1940,770,1980,790,=crack\n")
    expect run_command("{setup} --lane 3650 found.csv")
      == success(header, ["11999.000,7800,3,75,6.000,=crack"])
  })
}

test "--max-range rejects what's farther, and leaves the other rows as they were" with scenarios {
  with_tool(() => {
    expect run_on("--max-range 10000", [
      "45,1.5,940,820,980,840,pothole",
      "29,0.9933,940,669,980,689,pothole",
      "30,1,940,670,980,690,pothole",
      "330,11,940,620,980,640,crack",
    ])
      == success(
        header,
        ["12020.000,1800,1,45,5.000,pothole", "12020.000,1800,1,30,10.000,pothole"],
        rejections: [
          `rejected: frame "29", pixel (960, 689): beyond the range limit`,
          `rejected: frame "330", pixel (960, 640): its time is outside the log`,
        ],
      )
  })
}

test "--merge gives each defect the row of its nearest sighting, and a count" with scenarios {
  with_tool(() => {
    found = [
      "150,5,940,820,980,840,pothole",
      "30,1,1135,670,1175,690,pothole",
      "42,1.42,1255,770,1295,790,pothole",
      "45,1.5,1300,820,1340,840,crack",
      "51,1.7,1550,1020,1590,1040,pothole",
    ]
    expect run_on("--merge 1000", found) == success(merged_header, [
      "12020.000,3600,1,45,5.000,crack,1",
      "12020.000,3630,1,51,3.000,pothole,3",
      "12055.000,1800,1,150,5.000,pothole,1",
    ])
  })
}

test "two boxes in one frame are two defects, and each sighting joins the closer" with scenarios {
  with_tool(() => {
    found = [
      "30,1,975,670,1015,690,pothole",
      "45,1.5,940,820,980,840,pothole",
      "45,1.5,1020,820,1060,840,pothole",
      "48,1.6,940,895,980,915,pothole",
      "48,1.6,1040,895,1080,915,pothole",
    ]
    expect run_on("--merge 1000", found) == success(merged_header, [
      "12020.000,1800,1,48,4.000,pothole,2",
      "12020.000,2200,1,48,4.000,pothole,3",
    ])
  })
}

test "a far sighting may be farther out in chainage, but not in offset" with scenarios {
  with_tool(() => {
    found = [
      "a,1.6,940,895,980,915,",
      "b,1.6,940,820,980,840,",
      "c,1.5101,940,770,980,790,",
      "d,1.6001,940,820,980,840,",
      "e,1.5,1040,820,1080,840,",
      "f,1.5,839,820,879,840,",
      "g,1,1040,670,1080,690,",
    ]
    expect run_on("--merge 500", found) == success(merged_header, [
      "12020.000,1295,1,f,5.000,,1",
      "12020.000,1800,1,a,4.000,,3",
      "12020.000,2800,1,g,10.000,,1",
      "12021.001,1800,1,d,5.000,,2",
    ])
  })
}

test "facing down the chainage, the work list runs down it too" with scenarios {
  with_tool(() => {
    found = [
      "210,7,940,770,980,790,crack",
      "211,7.01,940,770,980,790,crack",
      "45,1.5,860,820,900,840,pothole",
      "48,1.6,1040,895,1080,915,pothole",
      "30,1,940,670,980,690,pothole",
    ]
    write_file("log.csv", falling_log)
    expect run_on("--merge 500", found) == success(merged_header, [
      "12080.000,1400,1,45,5.000,pothole,1",
      "12080.000,2200,1,48,4.000,pothole,2",
      "12024.000,1800,1,210,6.000,crack,2",
    ])
  })
}

test "spaces around frames and labels are dropped before they're compared" with scenarios {
  with_tool(() => {
    found = [
      "1,1,940,670,980,690,\"a,b\"",
      " 1 ,1,940,670,980,690,\"a,b\"",
      "2,1,940,670,980,690,\" a,b \"",
    ]
    expect run_on("--merge 1", found) == success(merged_header, [
      `12020.000,1800,1,1,10.000,"a,b",2`,
      `12020.000,1800,1,1,10.000,"a,b",1`,
    ])
  })
}

test "a work list with no rows still has the sightings column" with scenarios {
  with_tool(() => {
    expect run_on("--merge 1000", []) == success(merged_header, [])
  })
}

test "--min-sightings rejects each sighting of a rare defect, in order with the other rejections"
    with scenarios {
  with_tool(() => {
    found = [
      "30,1,940,670,980,690,pothole",
      "42,1.4,940,770,980,790,pothole",
      "51,1.7,940,1020,980,1040,pothole",
      "60,2,940,520,980,540,crack",
      "105,3.5,740,620,780,640,crack",
      "120,4,640,670,680,690,crack",
      "135,4.5,340,820,380,840,crack",
      "330,11,940,620,980,640,crack",
    ]
    expect run_on("--merge 1000 --max-range 10000 --min-sightings 3", found)
      == success(merged_header, ["12020.000,1800,1,51,3.000,pothole,3"], rejections: [
        `rejected: frame "60", pixel (960, 540): at or above the horizon`,
        `rejected: frame "105", pixel (760, 640): beyond the range limit`,
        `rejected: frame "120", pixel (660, 690): seen too few times`,
        `rejected: frame "135", pixel (360, 840): seen too few times`,
        `rejected: frame "330", pixel (960, 640): its time is outside the log`,
      ])
  })
}

test "two boxes in one frame don't add up to two sightings" with scenarios {
  with_tool(() => {
    found = ["45,1.5,940,820,980,840,pothole", "45,1.5,942,820,982,840,pothole"]
    expect run_on("--merge 1000 --min-sightings 2", found)
      == success(merged_header, [], rejections: [
        `rejected: frame "45", pixel (960, 840): seen too few times`,
        `rejected: frame "45", pixel (962, 840): seen too few times`,
      ])
  })
}

test "--min-sightings without --merge is a wrong option, and no file is read" with scenarios {
  with_tool(() => {
    remove_input_files()
    expect run_command("{setup} --min-sightings {each(1, 2)} found.csv")
      == failure(2, "--min-sightings needs --merge (see --help)")
  })
}

test "a limit is a whole number from 1 to 1000000, or else no file is read" with scenarios {
  (others, option) = each((setup, "--max-range"), (setup, "--merge"), (merging, "--min-sightings"))
  with_tool(() => {
    for value in ["1", "1000000"] {
      expect run_command("{others} {option} {value} found.csv").exit_code == 0
    }

    remove_input_files()
    for value in ["0", "-1", "1000001", "99999999999999999999", "1.5", "1e3", "0x10", "1_0", ""] {
      outcome = run_command("{others} {option}={value} found.csv")
      expect outcome.exit_code == 2 and outcome.stdout == ""
      expect outcome.stderr.starts_with("locate-defects: {option}")
    }
  })
}

test "--size adds each box's length and width, from ends that are rounded first" with scenarios {
  with_tool(() => {
    found = [
      "30,1,910,915,1010,1040,pothole",
      "60,2,1300,690,1500,840,crack",
      "30,1,959,1200,963,1240,pothole",
      "60,2,900,1000,1020,1010,pothole",
    ]
    expect run_on("--size", found) == success(sized_header, [
      "12013.000,1800,1,30,3.000,pothole,1000,300",
      "12025.000,4000,2,60,5.000,crack,5000,1000",
      "12012.143,1802,1,30,2.143,pothole,130,8",
      "12023.191,1800,1,60,3.191,pothole,70,382",
    ])
  })
}

test "a size has no sign when facing down the chainage, and a flat box has one of 0"
    with scenarios {
  with_tool(() => {
    found = [
      "30,1,410,790,510,840,edge break",
      "60,2,910,915,1010,915,crack",
      "90,3,960,840,960,915,crack",
    ]
    write_file("log.csv", falling_log)
    expect run_on("--size", found) == success(sized_header, [
      "12085.000,-700,shoulder,30,5.000,edge break,1000,500",
      "12076.000,1800,1,60,4.000,crack,0,400",
      "12066.000,1800,1,90,4.000,crack,1000,0",
    ])
  })
}

const tilted_calibration = `
  {"height_mm": 1400, "pitch_down_deg": 6, "roll_clockwise_deg": 4,
   "focal_length_px": 1100, "principal_point_px": {"x": 960, "y": 540}}
  `

test "a size goes by the camera's pitch and roll" with scenarios {
  with_tool(() => {
    write_file("camera.json", tilted_calibration)
    found = ["30,1,880,760,1100,850,pothole", "60,2,1350,680,1480,740,crack"]
    expect run_on("--size", found) == success(sized_header, [
      "12013.500,1827,1,30,3.500,pothole,971,723",
      "12024.342,3585,1,60,4.342,crack,936,480",
    ])
  })
}

test "a box that reaches the horizon keeps its row, with an empty cell" with scenarios {
  with_tool(() => {
    expect run_on("--size", ["30,1,910,540,1010,690,crack"])
      == success(sized_header, ["12020.000,1800,1,30,10.000,crack,,1000"])

    write_file("camera.json", calibration.replace(`clockwise_deg": 0`, `clockwise_deg": 10`))
    expect run_on("--size", ["30,1,60,640,1860,690,crack", "30,1,60,500,1860,690,crack"])
      == success(sized_header, [
        "12020.154,1536,1,30,10.154,crack,5077,",
        "12020.154,1536,1,30,10.154,crack,,",
      ])
  })
}

test "a merged row has the size of its nearest sighting, even if that has no length"
    with scenarios {
  with_tool(() => {
    larger = "24,0.8,860,690,1060,840,pothole"
    expect run_on("--size --merge 1000", [larger, "30,1,910,915,1010,1040,pothole"])
      == success(sized_merged_header, ["12013.000,1800,1,30,3.000,pothole,2,1000,300"])

    expect run_on("--size --merge 1000", [larger, "30,1,910,500,1010,1040,pothole"])
      == success(sized_merged_header, ["12013.000,1800,1,30,3.000,pothole,2,,300"])
  })
}

test "a defect that runs past the range limit is measured in full" with scenarios {
  with_tool(() => {
    found = ["30,1,940,640,980,690,crack", "60,2,940,615,980,640,crack"]
    expect run_on("--size --max-range 10000", found)
      == success(sized_header, ["12020.000,1800,1,30,10.000,crack,5000,400"], rejections: [
        `rejected: frame "60", pixel (960, 640): beyond the range limit`,
      ])
  })
}

test "the header has the size's columns even if there are no rows" with scenarios {
  with_tool(() => {
    expect run_on("--size", []) == success(sized_header, [])
    expect run_on("--size --merge 1000 --min-sightings 2", ["30,1,910,915,1010,1040,pothole"])
      == success(sized_merged_header, [], rejections: [
        `rejected: frame "30", pixel (960, 1040): seen too few times`,
      ])
  })
}

test "--size given twice, or with a value, is a wrong option, and no file is read" with scenarios {
  with_tool(() => {
    remove_input_files()
    expect run_command("--size {setup} --size found.csv")
      == failure(2, "--size was given twice (see --help)")
    expect run_command("{setup} --size={each("true", "false", "1", "")} found.csv")
      == failure(2, "--size doesn't take a value (see --help)")
  })
}

test "a file that's named --size isn't a second --size" with scenarios {
  with_tool(() => {
    write_file("--size", detections)
    expect run_command("{setup} --size -- --size")
      == success(sized_header, ["12060.000,3800,2,150,10.000,pothole,3636,1200"])
  })
}

// A box on a coarse grid around the horizon, so that many merge, and many reach the sky.
type GridStep = Int where 0 <= it <= 7
data GridBox { frame: GridStep, x: GridStep, y: GridStep, half_width: GridStep, height: GridStep }

fn GridBox.line(self) -> Text {
  (center, bottom) = (900 + 20 * @x, 400 + 70 * @y)
  (left, right) = (center - 300 * @half_width, center + 300 * @half_width)
  "{@frame},{2 * @frame},{left},{bottom - 70 * @height},{right},{bottom},crack"
}

test "--size changes nothing but the last two cells, which have no sign" (
  boxes: List<GridBox>,
  is_tilted: Bool,
  merges: Bool,
  is_strict: Bool,
) with scenarios {
  found = boxes.map(box => box.line())
  var options = ""
  if merges { options.add(" --merge 5000") }
  if is_strict { options.add(" --max-range 12000") }
  if merges and is_strict { options.add(" --min-sightings 2") }

  with_tool(() => {
    if is_tilted { write_file("camera.json", tilted_calibration) }
    plain = run_on(options, found.map(line => line[..]))
    with_size = run_on("{options} --size", found.map(line => line[..]))
    expect plain.exit_code == 0 and with_size.exit_code == 0
    expect with_size.stderr == plain.stderr

    rows = with_size.stdout.lines().map(line => line.split(',').list())
    expect rows.map(cells => "{cells[..cells.size - 2].join(",")}\n").join("") == plain.stdout
    for cells in rows[1..] {
      expect cells.last_items(2).all(cell => cell.bytes.all(byte => byte.is_digit()))
    }
  })
}

test "a pothole that leaves the picture keeps the place and size of its last whole box"
    with scenarios {
  with_tool(() => {
    write_file("camera.json", with_frame_size(sample_calibration))
    write_file("log.csv", sample_log)
    found = [
      "9,0.3,1619,683,1832,718,pothole",
      "12,0.4,1838,769,1920,832,pothole",
      "15,0.5,1157,938,1488,1076,pothole",
      "16,0.533,1194,1033,1617,1080,pothole",
    ]
    expect run_on("--merge 1000 --max-range 10000 --size", found)
      == success(
        sized_merged_header,
        [
          "12008.988,5214,2,9,4.818,pothole,1,623,895",
          "12009.159,2542,1,15,2.209,pothole,1,621,695",
        ],
        rejections: [
          `rejected: frame "12", pixel (1879, 832): cut off by the frame's edge`,
          `rejected: frame "16", pixel (1405.5, 1080): cut off by the frame's edge`,
        ],
      )
  })
}

test "a long defect gets one row, though its box slides along the frame's bottom" with scenarios {
  with_tool(() => {
    write_file("camera.json", with_frame_size(sample_calibration))
    write_file("log.csv", sample_log)
    found = [
      "12,0.4,816,699,1121,858,pothole",
      "15,0.5,724,792,1227,1080,pothole",
      "18,0.6,416,974,1584,1080,pothole",
    ]
    expect run_on("--merge 1000 --max-range 10000 --size", found)
      == success(
        sized_merged_header,
        ["12009.003,1801,1,12,3.443,pothole,1,2076,990"],
        rejections: [
          `rejected: frame "15", pixel (975.5, 1080): cut off by the frame's edge`,
          `rejected: frame "18", pixel (1000, 1080): cut off by the frame's edge`,
        ],
      )
  })
}

test "a box within a pixel of the frame's side or bottom is cut off, if the frame's size is given"
    with scenarios {
  with_tool(() => {
    found = [
      "a,1,1,790,119,840,",
      "b,1,2,790,118,840,",
      "c,1,1802,790,1918,840,",
      "d,1,1801,790,1919,840,",
      "e,1,940,1040,980,1078,",
      "f,1,940,1040,980,1079,",
      "g,1,940,0,980,840,",
      "h,1,0,400,100,540,",
    ]
    in_sky = `rejected: frame "h", pixel (50, 540): at or above the horizon`
    expect run_on("", found).stderr == lines([in_sky])

    write_file("camera.json", with_frame_size(calibration))
    expect run_on("", found)
      == success(
        header,
        [
          "12015.000,-2700,shoulder,b,5.000,",
          "12015.000,6300,2,c,5.000,",
          "12012.788,1800,1,e,2.788,",
          "12015.000,1800,1,g,5.000,",
        ],
        rejections: [
          `rejected: frame "a", pixel (60, 840): cut off by the frame's edge`,
          `rejected: frame "d", pixel (1860, 840): cut off by the frame's edge`,
          `rejected: frame "f", pixel (960, 1079): cut off by the frame's edge`,
          in_sky,
        ],
      )
  })
}

test "the log and the range limit outrank the frame's edge, and a cut-off box isn't a sighting"
    with scenarios {
  with_tool(() => {
    write_file("camera.json", with_frame_size(calibration))
    found = [
      "a,11,0,790,100,840,",
      "b,1,0,620,100,640,",
      "c,1.5,940,820,980,840,",
      "d,1.75,940,1040,980,1140,",
    ]
    expect run_on("--merge 1000 --max-range 10000 --min-sightings 2", found)
      == success(merged_header, [], rejections: [
        `rejected: frame "a", pixel (50, 840): its time is outside the log`,
        `rejected: frame "b", pixel (50, 640): beyond the range limit`,
        `rejected: frame "c", pixel (960, 840): seen too few times`,
        `rejected: frame "d", pixel (960, 1140): cut off by the frame's edge`,
      ])
  })
}

fn jump_at(line: Int) -> CommandResult {
  failure(
    1,
    "log.csv: line {line}: chainage jumps from the row before, by more than 100 m and at more than 100 m a second",
  )
}

test "a log whose chainage jumps is refused, even with --facing, or with no frame near the jump"
    with scenarios {
  (logged, line) = each(
    (sample_log.replace("0,12000", "0,0"), 3),
    (sample_log.replace("2,12028.1", "\n2,0"), 5),
    (sample_log.replace("3,12042.6", "3,120426"), 5),
  )
  facing = each("", "--facing increasing", "--facing decreasing")
  with_tool(() => {
    write_file("camera.json", sample_calibration)
    write_file("log.csv", logged)
    expect run_on(facing, ["15,0.5,880,600,1010,655,pothole"]) == jump_at(line)
    expect run_on(facing, []) == jump_at(line)
  })
}

const too_low = `camera.json: "height_mm": must be from 300 to 1e6`
const too_narrow = "--lane: must be at least 500 mm (see --help)"

test "a height in meters is invalid input" with scenarios {
  with_tool(() => {
    write_file("camera.json", sample_calibration.replace("1400", "1.4"))
    write_file("log.csv", sample_log)
    expect run_on("", ["42,1.4,1290,520,1420,570,crack"]) == failure(1, too_low)
  })
}

test "a lane in meters is a wrong option, and no file is read" with scenarios {
  with_tool(() => {
    command = "{files} --lane 4 --lane 4 --camera-offset 2 found.csv"
    expect run_command(command) == failure(2, too_narrow)

    remove_input_files()
    expect run_command(command) == failure(2, too_narrow)
  })
}

test "a height of 300, a lane of 500, a step of 100 m and 100 m a second are all allowed"
    with scenarios {
  with_tool(() => {
    write_file("camera.json", calibration.replace("1500", "300"))
    write_file("log.csv", "time_s,chainage_m\n0,12000\n0.5,12100\n10.5,13100\n")
    found = ["6,0.25,940,630,980,640,crack", "165,5.5,1040,630,1080,640,crack"]
    write_file("found.csv", detections_header + lines(found))
    expect run_command("{files} --lane 500 --lane 3650 --camera-offset 250 found.csv")
      == success(header, ["12053.000,250,1,6,3.000,crack", "12603.000,550,2,165,3.000,crack"])
  })
}

// A size on a real van or road, in millimeters.
type MountHeight = Int where 300 <= it <= 5000
type RoadLane = Int where 500 <= it <= 8000
type RoadLanes = List<RoadLane> where 1 <= it.size <= 4

test "any real height and lanes are taken in millimeters, and refused if one is in meters" (
  height_mm: MountHeight,
  widths_mm: RoadLanes,
  position: u8,
) with scenarios {
  in_mm = widths_mm.map(width => "--lane {width}")
  wrong = Int(position) % widths_mm.size
  var one_in_meters = copy in_mm
  one_in_meters[wrong] = "--lane {widths_mm[wrong].ceil_div(1000)}"
  others = "{files} --camera-offset 0 found.csv"

  with_tool(() => {
    write_file("camera.json", calibration.replace("1500", "{height_mm}"))
    expect run_command("{in_mm.join(" ")} {others}").exit_code == 0
    expect run_command("{one_in_meters.join(" ")} {others}") == failure(2, too_narrow)

    write_file("camera.json", calibration.replace("1500", "{F64(height_mm) / 1000.0}"))
    expect run_command("{in_mm.join(" ")} {others}") == failure(1, too_low)
  })
}

test "a height or a lane that's just under its least is refused" with scenarios {
  with_tool(() => {
    expect run_command("{setup} --lane 499 found.csv") == failure(2, too_narrow)
    write_file("camera.json", calibration.replace("1500", "299.999"))
    expect run_command("{setup} found.csv") == failure(1, too_low)
  })
}

test "a column named Label keeps a crack and a pothole apart" with scenarios {
  with_tool(() => {
    write_file("camera.json", sample_calibration)
    write_file(
      "log.csv",
      sample_log.replace("time_s,chainage_m", each("time_s,chainage_m", "Time_s,CHAINAGE_M")),
    )
    write_file("found.csv", lines([
      "frame,time_s,left,top,right,bottom,Label",
      "15,0.5,887,612,1007,654,crack",
      "21,0.7,836,740,1043,813,pothole",
    ]))
    expect run_command("{merging} found.csv") == success(merged_header, [
      "12013.595,1702,1,15,6.645,crack,1",
      "12013.596,1700,1,21,3.866,pothole,1",
    ])
  })
}

// Changes one byte of the text, or truncates it there.
fn damage(text: Str, position: u16, new_byte: u8?) -> List<u8> {
  var bytes = copy text.bytes
  index = Int(position) % bytes.size
  if new_byte is some(byte) { bytes[index] = byte } else { bytes.truncate(index) }
  bytes
}

test "a damaged file is read or refused, and never causes a crash" (
  file: InputFile,
  position: u16,
  new_byte: u8?,
) with scenarios {
  with_tool(() => {
    write_file(file.path, damage(file.contents, position, new_byte))
    outcome = run_command("{setup} found.csv")
    if outcome.exit_code == 0 {
      expect outcome.stdout.starts_with("{header}\n")
    } else {
      expect outcome.exit_code == 1 and outcome.stdout == ""
      expect outcome.stderr.starts_with("locate-defects: {file.path}: ")
    }
  })
}

// A log with a row for each second, from a van that drives one way.
data DrawnLog {
  start_m: i16,
  steps_m: Steps,
  facing: Facing,
  layout: Layout,
  uses_crlf: Bool,
  is_double_spaced: Bool,
}

type Step = Int where 1 <= it <= 40
type Steps = List<Step> where 1 <= it.size <= 4
type Layout = chainage_last | time_last | note_last

fn DrawnLog.sign(self) -> Int {
  if @facing is :increasing { 1 } else { -1 }
}

fn DrawnLog.chainage_m(self, second: Int) -> Int { @start_m + @sign() * @steps_m[..second].sum() }

// Returns the header and then each row, with their line endings.
fn DrawnLog.lines(self) -> List<Text> {
  ending = if @uses_crlf { "\r\n" } else { "\n" }
  gap = if @is_double_spaced { ending } else { "" }
  var lines: List<Text> = ["{@layout.line("time_s", "chainage_m")}{ending}"]
  for second in 0..=@steps_m.size {
    lines.push("{gap}{@layout.line("{second}.0", "{@chainage_m(second)}")}{ending}")
  }

  lines
}

// The note can be cut inside a character, or after a line ending that doesn't end its row.
fn Layout.line(self, time: Str, chainage: Str) -> Text {
  match self {
    :chainage_last => "{time},{chainage}"
    :time_last => "{chainage},{time}"
    :note_last => "{time},{chainage},\"pel\u{e9}e\n9,9,\""
  }
}

test "wherever a log is cut off, it's refused, or each chainage comes from its whole lines" (
  drawn: DrawnLog,
  bytes_lost: u8,
  gives_facing: Bool,
) with scenarios {
  lines = drawn.lines()
  text = lines.join("")
  size = text.size - Int(bytes_lost) % (text.size + 1)
  row_ends = List.filled_by(lines.size - 1, row => lines[..row + 2].join("").size)
  whole_rows = row_ends.count(end => end <= size)

  // A pothole is seen 10 m ahead every half second, and is placed if the whole rows cover its time.
  var found = copy detections_header, expected = "{header}\n"
  for frame in 0..=2 * drawn.steps_m.size {
    found.add("{frame},{F64(frame) / 2.0},950,650,970,690,pothole\n")
    (before, after) = (frame / 2, (frame + 1) / 2)
    if after < whole_rows {
      van = F64(drawn.chainage_m(before) + drawn.chainage_m(after)) / 2.0
      expected.add("{(van + F64(10 * drawn.sign())).to_fixed(3)},1800,1,{frame},10.000,pothole\n")
    }
  }

  facing = if gives_facing { "--facing {drawn.facing.name}" } else { "" }
  with_tool(() => {
    write_file("log.csv", text.bytes[..size])
    outcome = run_command("{setup} {facing} -", input: found)
    if outcome.exit_code == 0 {
      expect outcome.stdout == expected
    } else {
      expect outcome.exit_code == 1 and outcome.stdout == ""
      expect outcome.stderr.starts_with("locate-defects: log.csv: ")
      expect outcome.stderr.count("\n") == 1

      // A log that stops just after a row is as good as any, once it shows which way the van went.
      expect whole_rows < 2 or not row_ends.has(size)
    }
  })
}

// The rows around the damaged one are so far from it in time that they stay in order.
table CsvFile | path: Str   | header: Str                                | rest_of_row: Str {
  log         | "log.csv"   | "time_s,chainage_m"                        | ",1000"
  detections  | "found.csv" | "time_s,frame,left,top,right,bottom,label" | ",7,1,2,3,690,crack"
}

type FewRows = Int where 0 <= it <= 5

// An LF would turn one row into two.
type ByteInRow = u8 where it != '\n'

test "whatever is wrong with a row, the message gives its line" (
  file: CsvFile,
  rows_before: FewRows,
  uses_crlf: Bool,
  position: u16,
  new_byte: ByteInRow,
) with scenarios {
  ending = if uses_crlf { "\r\n" } else { "\n" }
  var before = "{file.header}{ending}{ending}"
  for row in 0..rows_before { before.add("{row - 1000}{file.rest_of_row}{ending}") }
  damaged = damage("50{file.rest_of_row}", position, new_byte)
  after = "{ending}1000{file.rest_of_row}{ending}"

  with_tool(() => {
    write_file(file.path, concat([before, damaged, after]))
    outcome = run_command("{setup} --facing increasing found.csv")
    if outcome.exit_code != 0 {
      expect [":", " ", "\n"].any(end => outcome.stderr.contains("line {rows_before + 3}{end}"))
    }
  })
}

test "a reader that goes away ends the tool with 141" with scenarios {
  with_tool(() => {
    process = start_command("{setup} found.csv")
    process.close_output()
    expect process.wait_for_exit(1m) == 141
  })
}

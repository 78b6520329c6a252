// Runs the real main on a simulated machine. This file has the helpers for that, and tests the
// streams and exit codes. Each other subject has its own file in command/.
import server/scenarios { CommandResult, remove_file, run_command, start_command, write_file }

// The camera is level, so a pixel that's 150 below the center is 10 m ahead, where a pixel is 10 mm
// wide.
pub const calibration = `
  {"height_mm": 1500, "pitch_down_deg": 0, "roll_clockwise_deg": 0,
   "focal_length_px": 1000, "principal_point_px": {"x": 960, "y": 540}}
  `

// The van drives up the chainage at 10 m/s.
const log = "time_s,chainage_m\n0,12000\n10,12100\n"

// The same drive, down the chainage.
pub const falling_log = "time_s,chainage_m\n0,12100\n10,12000\n"

pub const detections_header = "frame,time_s,left,top,right,bottom,label\n"
pub const detections = "{detections_header}150,5,1100,650,1220,690,pothole\n"

pub table InputFile | path: Str     | contents: Str {
  camera_file       | "camera.json" | calibration
  log_file          | "log.csv"     | log
  detections_file   | "found.csv"   | detections
}

// These are as in sample/, but without the frame's size.
pub const sample_calibration = `
  {"height_mm": 1400, "pitch_down_deg": 6, "roll_clockwise_deg": 1.5,
   "focal_length_px": 1100, "principal_point_px": {"x": 960, "y": 540}}
  `

pub const sample_log = "time_s,chainage_m\n0,12000\n1,12013.9\n2,12028.1\n3,12042.6\n"

pub const files = "--camera camera.json --log log.csv"
pub const setup = "{files} --lane 3650 --lane 3650 --camera-offset 1800"
pub const merging = "{setup} --merge 1000"

// Runs the scene on a machine that has the tool, and the three files above.
pub fn with_tool(scene: fn()) {
  given: [(Str, [u8])] = [("camera.json", calibration), ("log.csv", log), ("found.csv", detections)]
  scenarios.run(main, autostart: false, files: given, scene)
}

pub fn remove_input_files() {
  for file in InputFile.all { remove_file(file.path) }
}

pub fn lines(texts: [Str]) -> Text { texts.map(text => "{text}\n").join("") }

// Runs the tool on these rows of detections, with `options` added to the usual ones.
pub fn run_on(options: Str, rows: [Str]) -> CommandResult {
  write_file("found.csv", "{detections_header}{rows.join("\n")}\n")
  run_command("{setup} {options} found.csv")
}

pub const header = "chainage_m,offset_mm,lane,frame,ahead_m,label"
pub const merged_header = "{header},sightings"
pub const sized_header = "{header},length_mm,width_mm"
pub const sized_merged_header = "{merged_header},length_mm,width_mm"

// A run that exits with 0, and prints just these lines.
pub fn success(columns: Str, rows: [Str], rejections: [Str] = []) -> CommandResult {
  CommandResult { stdout: lines([columns] + rows), stderr: lines(rejections) }
}

// A run that prints just its message.
pub fn failure(exit_code: u8, message: Str) -> CommandResult {
  CommandResult { exit_code, stderr: "locate-defects: {message}\n" }
}

test "detections are read from a file, or from standard input" with scenarios {
  with_tool(() => {
    expected = success(header, ["12060.000,3800,2,150,10.000,pothole"])
    expect run_command("{setup} found.csv") == expected
    expect run_command("{setup} -", input: detections) == expected
    expect run_command("{setup} -", input: "\u{feff}{detections.replace("\n", "\r\n")}") == expected
  })
}

test "a rejection goes to standard error, and the other defects are still placed" with scenarios {
  with_tool(() => {
    input = "{detections_header}7,1,950,500,970,540,crack\n8,1,950,650,970,690,crack\n"
    expect run_command("{setup} -", input: input)
      == success(header, ["12020.000,1800,1,8,10.000,crack"], rejections: [
        `rejected: frame "7", pixel (960, 540): at or above the horizon`,
      ])
  })
}

test "a missing file or a wrong option exits with 2" with scenarios {
  with_tool(() => {
    expect run_command("{setup} lost.csv") == failure(2, "lost.csv: no such file or folder")
    expect run_command("{setup} --lane 0 found.csv").exit_code == 2
    expect run_command("{files} --camera-offset 0 found.csv").exit_code == 2
    expect run_command("{files} --lane 3600 found.csv").exit_code == 2
    expect run_command("--help").stdout.contains("--camera-offset")
  })
}

test "a reader that goes away ends the tool with 141" with scenarios {
  with_tool(() => {
    process = start_command("{setup} found.csv")
    process.close_output()
    expect process.wait_for_exit(1m) == 141
  })
}

// Runs the real main on a simulated machine. This file has the helpers for that, and tests the
// streams and exit codes. Each other subject has its own file in command/.
import server/scenarios { CommandResult, remove_file, run_command, start_command, write_file }

// The camera is level, so a pixel that's 150 below the center is 10 m ahead, where a pixel is 10 mm
// wide.
pub const calibration = `
  {"height_mm": 1500, "pitch_down_deg": 0, "roll_clockwise_deg": 0,
   "focal_length_px": 1000, "principal_point_px": {"x": 960, "y": 540}}
  `

// The van drives up the chainage at 10 m/s.
const log = "time_s,chainage_m\n0,12000\n10,12100\n"

pub const detections_header = "frame,time_s,left,top,right,bottom,label\n"
pub const detections = "{detections_header}150,5,1100,650,1220,690,pothole\n"

table InputFile   | path: Str     | contents: Str {
  camera_file     | "camera.json" | calibration
  log_file        | "log.csv"     | log
  detections_file | "found.csv"   | detections
}

// The same drive, down the chainage.
pub const falling_log = "time_s,chainage_m\n0,12100\n10,12000\n"

// These are as in sample/, but without the frame's size.
pub const sample_calibration = `
  {"height_mm": 1400, "pitch_down_deg": 6, "roll_clockwise_deg": 1.5,
   "focal_length_px": 1100, "principal_point_px": {"x": 960, "y": 540}}
  `

pub const sample_log = "time_s,chainage_m\n0,12000\n1,12013.9\n2,12028.1\n3,12042.6\n"

pub const files = "--camera camera.json --log log.csv"
pub const setup = "{files} --lane 3650 --lane 3650 --camera-offset 1800"
pub const merging = "{setup} --merge 1000"

// Runs the scene on a machine that has the tool, and the three files above.
pub fn with_tool(scene: fn()) {
  given: [(Str, [u8])] = [("camera.json", calibration), ("log.csv", log), ("found.csv", detections)]
  scenarios.run(main, autostart: false, files: given, scene)
}

pub fn remove_input_files() {
  for file in InputFile.all { remove_file(file.path) }
}

pub fn lines(texts: [Str]) -> Text { texts.map(text => "{text}\n").join("") }

// Runs the tool on these rows of detections, with `options` added to the usual ones.
pub fn run_on(options: Str, rows: [Str]) -> CommandResult {
  write_file("found.csv", "{detections_header}{rows.join("\n")}\n")
  run_command("{setup} {options} found.csv")
}

pub const header = "chainage_m,offset_mm,lane,frame,ahead_m,label"
pub const merged_header = "{header},sightings"
pub const sized_header = "{header},length_mm,width_mm"
pub const sized_merged_header = "{merged_header},length_mm,width_mm"

// A run that exits with 0, and prints just these lines.
pub fn success(columns: Str, rows: [Str], rejections: [Str] = []) -> CommandResult {
  CommandResult { stdout: lines([columns] + rows), stderr: lines(rejections) }
}

// A run that prints just its message.
pub fn failure(exit_code: u8, message: Str) -> CommandResult {
  CommandResult { exit_code, stderr: "locate-defects: {message}\n" }
}

test "detections are read from a file, or from standard input" with scenarios {
  with_tool(() => {
    expected = success(header, ["12060.000,3800,2,150,10.000,pothole"])
    expect run_command("{setup} found.csv") == expected
    expect run_command("{setup} -", input: detections) == expected
    expect run_command("{setup} -", input: "\u{feff}{detections.replace("\n", "\r\n")}") == expected
  })
}

test "a rejection goes to standard error, and the other defects are still placed" with scenarios {
  with_tool(() => {
    input = "{detections_header}7,1,950,500,970,540,crack\n8,1,950,650,970,690,crack\n"
    expect run_command("{setup} -", input: input)
      == success(header, ["12020.000,1800,1,8,10.000,crack"], rejections: [
        `rejected: frame "7", pixel (960, 540): at or above the horizon`,
      ])
  })
}

test "invalid input is named, and nothing is printed for the rows before it" with scenarios {
  with_tool(() => {
    expect run_command("{setup} -", input: "{detections}9,1,5,5,4,6,crack\n")
      == failure(1, "standard input: line 3: a box needs left <= right and top <= bottom")

    not_utf8: [u8; 1] = [0xff]
    write_file("log.csv", not_utf8)
    expect run_command("{setup} found.csv") == failure(1, "log.csv: line 1: the text isn't UTF-8")

    write_file("camera.json", calibration.replace("1500", "-1500"))
    expect run_command("{setup} found.csv")
      == failure(1, `camera.json: "height_mm": must be from 300 to 1e6`)
  })
}

test "a row that isn't UTF-8 is named by its line" with scenarios {
  with_tool(() => {
    latin1_e_acute: [u8; 1] = [0xe9]
    write_file("found.csv", concat([detections, "9,1,5,5,6,6,pel", latin1_e_acute, "e\n"]))
    expect run_command("{setup} found.csv") == failure(1, "found.csv: line 3: the text isn't UTF-8")
  })
}

// This is 6 m straight ahead, at 2.5 s. Only a log needs a final line ending.
const late_detection = "{detections_header}75,2.5,940,770,980,790,pothole"

fn no_line_ending_at(line: Int) -> CommandResult {
  failure(
    1,
    "log.csv: line {line}: it has no line ending, so the log may be cut off. Delete that line, or end it if it's whole",
  )
}

test "a log whose last line has no line ending is refused, even if it looks whole" with scenarios {
  (text, line) = each(
    ("time_s,chainage_m\n0,12042\n1,12028\n2,12014\n3,120", 5),
    ("time_s,chainage_m\n0,11958\n1,11972\n2,11986\n3,120", 5),
    ("time_s,chainage_m,satellites\n0,11958,9\n3,12000,9\n4,12014,9", 4),
    ("time_s,chainage_m\r\n0,11958\r\n\r\n3,12000\r", 4),
    ("time_s,chainage_m\n0,11958\n3,12000\n ", 4),
  )
  facing = each("", "--facing increasing")
  with_tool(() => {
    write_file("log.csv", text)
    expect run_command("{setup} {facing} -", input: late_detection) == no_line_ending_at(line)
    expect run_command("{setup} {facing} -", input: detections_header) == no_line_ending_at(line)
  })
}

test "a log may end in empty lines, and the other files need no line ending" with scenarios {
  with_tool(() => {
    write_file("camera.json", calibration.trim())
    write_file("log.csv", "time_s,chainage_m\r\n0,12042\r\n1,12028\r\n2,12014\r\n3,12000\r\n\r\n")
    expect run_command("{setup} -", input: late_detection)
      == success(header, ["12001.000,1800,1,75,6.000,pothole"])
  })
}

test "a missing file or a wrong option exits with 2" with scenarios {
  with_tool(() => {
    expect run_command("{setup} lost.csv") == failure(2, "lost.csv: no such file or folder")
    expect run_command("{setup} --lane 0 found.csv").exit_code == 2
    expect run_command("{files} --camera-offset 0 found.csv").exit_code == 2
    expect run_command("{files} --lane 3600 found.csv").exit_code == 2
    expect run_command("--help").stdout.contains("--camera-offset")
  })
}

fn jump_at(line: Int) -> CommandResult {
  failure(
    1,
    "log.csv: line {line}: chainage jumps from the row before, by more than 100 m and at more than 100 m a second",
  )
}

test "a log whose chainage jumps is refused, even with --facing, or with no frame near the jump"
    with scenarios {
  (logged, line) = each(
    (sample_log.replace("0,12000", "0,0"), 3),
    (sample_log.replace("2,12028.1", "\n2,0"), 5),
    (sample_log.replace("3,12042.6", "3,120426"), 5),
  )
  facing = each("", "--facing increasing", "--facing decreasing")
  with_tool(() => {
    write_file("camera.json", sample_calibration)
    write_file("log.csv", logged)
    expect run_on(facing, ["15,0.5,880,600,1010,655,pothole"]) == jump_at(line)
    expect run_on(facing, []) == jump_at(line)
  })
}

test "a column named Label keeps a crack and a pothole apart" with scenarios {
  with_tool(() => {
    write_file("camera.json", sample_calibration)
    write_file(
      "log.csv",
      sample_log.replace("time_s,chainage_m", each("time_s,chainage_m", "Time_s,CHAINAGE_M")),
    )
    write_file("found.csv", lines([
      "frame,time_s,left,top,right,bottom,Label",
      "15,0.5,887,612,1007,654,crack",
      "21,0.7,836,740,1043,813,pothole",
    ]))
    expect run_command("{merging} found.csv") == success(merged_header, [
      "12013.595,1702,1,15,6.645,crack,1",
      "12013.596,1700,1,21,3.866,pothole,1",
    ])
  })
}

// Changes one byte of the text, or truncates it there.
fn damage(text: Str, position: u16, new_byte: u8?) -> List<u8> {
  var bytes = copy text.bytes
  index = Int(position) % bytes.size
  if new_byte is some(byte) { bytes[index] = byte } else { bytes.truncate(index) }
  bytes
}

test "a damaged file is read or refused, and never causes a crash" (
  file: InputFile,
  position: u16,
  new_byte: u8?,
) with scenarios {
  with_tool(() => {
    write_file(file.path, damage(file.contents, position, new_byte))
    outcome = run_command("{setup} found.csv")
    if outcome.exit_code == 0 {
      expect outcome.stdout.starts_with("{header}\n")
    } else {
      expect outcome.exit_code == 1 and outcome.stdout == ""
      expect outcome.stderr.starts_with("locate-defects: {file.path}: ")
    }
  })
}

// A log with a row for each second, from a van that drives one way.
data DrawnLog {
  start_m: i16,
  steps_m: Steps,
  facing: Facing,
  layout: Layout,
  uses_crlf: Bool,
  is_double_spaced: Bool,
}

type Step = Int where 1 <= it <= 40
type Steps = List<Step> where 1 <= it.size <= 4
type Layout = chainage_last | time_last | note_last

fn DrawnLog.sign(self) -> Int {
  if @facing is :increasing { 1 } else { -1 }
}

fn DrawnLog.chainage_m(self, second: Int) -> Int { @start_m + @sign() * @steps_m[..second].sum() }

// Returns the header and then each row, with their line endings.
fn DrawnLog.lines(self) -> List<Text> {
  ending = if @uses_crlf { "\r\n" } else { "\n" }
  gap = if @is_double_spaced { ending } else { "" }
  var lines: List<Text> = ["{@layout.line("time_s", "chainage_m")}{ending}"]
  for second in 0..=@steps_m.size {
    lines.push("{gap}{@layout.line("{second}.0", "{@chainage_m(second)}")}{ending}")
  }

  lines
}

// The note can be cut inside a character, or after a line ending that doesn't end its row.
fn Layout.line(self, time: Str, chainage: Str) -> Text {
  match self {
    :chainage_last => "{time},{chainage}"
    :time_last => "{chainage},{time}"
    :note_last => "{time},{chainage},\"pel\u{e9}e\n9,9,\""
  }
}

test "wherever a log is cut off, it's refused, or each chainage comes from its whole lines" (
  drawn: DrawnLog,
  bytes_lost: u8,
  gives_facing: Bool,
) with scenarios {
  lines = drawn.lines()
  text = lines.join("")
  size = text.size - Int(bytes_lost) % (text.size + 1)
  row_ends = List.filled_by(lines.size - 1, row => lines[..row + 2].join("").size)
  whole_rows = row_ends.count(end => end <= size)

  // A pothole is seen 10 m ahead every half second, and is placed if the whole rows cover its time.
  var found = copy detections_header, expected = "{header}\n"
  for frame in 0..=2 * drawn.steps_m.size {
    found.add("{frame},{F64(frame) / 2.0},950,650,970,690,pothole\n")
    (before, after) = (frame / 2, (frame + 1) / 2)
    if after < whole_rows {
      van = F64(drawn.chainage_m(before) + drawn.chainage_m(after)) / 2.0
      expected.add("{(van + F64(10 * drawn.sign())).to_fixed(3)},1800,1,{frame},10.000,pothole\n")
    }
  }

  facing = if gives_facing { "--facing {drawn.facing.name}" } else { "" }
  with_tool(() => {
    write_file("log.csv", text.bytes[..size])
    outcome = run_command("{setup} {facing} -", input: found)
    if outcome.exit_code == 0 {
      expect outcome.stdout == expected
    } else {
      expect outcome.exit_code == 1 and outcome.stdout == ""
      expect outcome.stderr.starts_with("locate-defects: log.csv: ")
      expect outcome.stderr.count("\n") == 1

      // A log that stops just after a row is as good as any, once it shows which way the van went.
      expect whole_rows < 2 or not row_ends.has(size)
    }
  })
}

// The rows around the damaged one are so far from it in time that they stay in order.
table CsvFile | path: Str   | header: Str                                | rest_of_row: Str {
  log         | "log.csv"   | "time_s,chainage_m"                        | ",1000"
  detections  | "found.csv" | "time_s,frame,left,top,right,bottom,label" | ",7,1,2,3,690,crack"
}

type FewRows = Int where 0 <= it <= 5

// An LF would turn one row into two.
type ByteInRow = u8 where it != '\n'

test "whatever is wrong with a row, the message gives its line" (
  file: CsvFile,
  rows_before: FewRows,
  uses_crlf: Bool,
  position: u16,
  new_byte: ByteInRow,
) with scenarios {
  ending = if uses_crlf { "\r\n" } else { "\n" }
  var before = "{file.header}{ending}{ending}"
  for row in 0..rows_before { before.add("{row - 1000}{file.rest_of_row}{ending}") }
  damaged = damage("50{file.rest_of_row}", position, new_byte)
  after = "{ending}1000{file.rest_of_row}{ending}"

  with_tool(() => {
    write_file(file.path, concat([before, damaged, after]))
    outcome = run_command("{setup} --facing increasing found.csv")
    if outcome.exit_code != 0 {
      expect [":", " ", "\n"].any(end => outcome.stderr.contains("line {rows_before + 3}{end}"))
    }
  })
}

test "a reader that goes away ends the tool with 141" with scenarios {
  with_tool(() => {
    process = start_command("{setup} found.csv")
    process.close_output()
    expect process.wait_for_exit(1m) == 141
  })
}

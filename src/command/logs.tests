// Logs that were cut short, or whose chainage jumps.
import server/scenarios { CommandResult, run_command, write_file }
import ../chainage { Facing }
import ../main {
  calibration, detections_header, failure, header, run_on, sample_calibration, sample_log, setup,
  success, with_tool,
}

// This is 6 m straight ahead, at 2.5 s. Only a log needs a final line ending.
const late_detection = "{detections_header}75,2.5,940,770,980,790,pothole"

fn no_line_ending_at(line: Int) -> CommandResult {
  failure(
    1,
    "log.csv: line {line}: it has no line ending, so the log may be cut off. Delete that line, or end it if it's whole",
  )
}

test "a log whose last line has no line ending is refused, even if it looks whole" with scenarios {
  (text, line) = each(
    ("time_s,chainage_m\n0,12042\n1,12028\n2,12014\n3,120", 5),
    ("time_s,chainage_m\n0,11958\n1,11972\n2,11986\n3,120", 5),
    ("time_s,chainage_m,satellites\n0,11958,9\n3,12000,9\n4,12014,9", 4),
    ("time_s,chainage_m\r\n0,11958\r\n\r\n3,12000\r", 4),
    ("time_s,chainage_m\n0,11958\n3,12000\n ", 4),
  )
  facing = each("", "--facing increasing")
  with_tool(() => {
    write_file("log.csv", text)
    expect run_command("{setup} {facing} -", input: late_detection) == no_line_ending_at(line)
    expect run_command("{setup} {facing} -", input: detections_header) == no_line_ending_at(line)
  })
}

test "a log may end in empty lines, and the other files need no line ending" with scenarios {
  with_tool(() => {
    write_file("camera.json", calibration.trim())
    write_file("log.csv", "time_s,chainage_m\r\n0,12042\r\n1,12028\r\n2,12014\r\n3,12000\r\n\r\n")
    expect run_command("{setup} -", input: late_detection)
      == success(header, ["12001.000,1800,1,75,6.000,pothole"])
  })
}

// A log with a row for each second, from a van that drives one way.
data DrawnLog {
  start_m: i16,
  steps_m: Steps,
  facing: Facing,
  layout: Layout,
  uses_crlf: Bool,
  is_double_spaced: Bool,
}

type Step = Int where 1 <= it <= 40
type Steps = List<Step> where 1 <= it.size <= 4
type Layout = chainage_last | time_last | note_last

fn DrawnLog.sign(self) -> Int {
  if @facing is :increasing { 1 } else { -1 }
}

fn DrawnLog.chainage_m(self, second: Int) -> Int { @start_m + @sign() * @steps_m[..second].sum() }

// Returns the header and then each row, with their line endings.
fn DrawnLog.lines(self) -> List<Text> {
  ending = if @uses_crlf { "\r\n" } else { "\n" }
  gap = if @is_double_spaced { ending } else { "" }
  var lines: List<Text> = ["{@layout.line("time_s", "chainage_m")}{ending}"]
  for second in 0..=@steps_m.size {
    lines.push("{gap}{@layout.line("{second}.0", "{@chainage_m(second)}")}{ending}")
  }

  lines
}

// The note can be cut inside a character, or after a line ending that doesn't end its row.
fn Layout.line(self, time: Str, chainage: Str) -> Text {
  match self {
    :chainage_last => "{time},{chainage}"
    :time_last => "{chainage},{time}"
    :note_last => "{time},{chainage},\"pel\u{e9}e\n9,9,\""
  }
}

test "wherever a log is cut off, it's refused, or each chainage comes from its whole lines" (
  drawn: DrawnLog,
  bytes_lost: u8,
  gives_facing: Bool,
) with scenarios {
  lines = drawn.lines()
  text = lines.join("")
  size = text.size - Int(bytes_lost) % (text.size + 1)
  row_ends = List.filled_by(lines.size - 1, row => lines[..row + 2].join("").size)
  whole_rows = row_ends.count(end => end <= size)

  // A pothole is seen 10 m ahead every half second, and is placed if the whole rows cover its time.
  var found = copy detections_header, expected = "{header}\n"
  for frame in 0..=2 * drawn.steps_m.size {
    found.add("{frame},{F64(frame) / 2.0},950,650,970,690,pothole\n")
    (before, after) = (frame / 2, (frame + 1) / 2)
    if after < whole_rows {
      van = F64(drawn.chainage_m(before) + drawn.chainage_m(after)) / 2.0
      expected.add("{(van + F64(10 * drawn.sign())).to_fixed(3)},1800,1,{frame},10.000,pothole\n")
    }
  }

  facing = if gives_facing { "--facing {drawn.facing.name}" } else { "" }
  with_tool(() => {
    write_file("log.csv", text.bytes[..size])
    outcome = run_command("{setup} {facing} -", input: found)
    if outcome.exit_code == 0 {
      expect outcome.stdout == expected
    } else {
      expect outcome.exit_code == 1 and outcome.stdout == ""
      expect outcome.stderr.starts_with("locate-defects: log.csv: ")
      expect outcome.stderr.count("\n") == 1

      // A log that stops just after a row is as good as any, once it shows which way the van went.
      expect whole_rows < 2 or not row_ends.has(size)
    }
  })
}

fn jump_at(line: Int) -> CommandResult {
  failure(
    1,
    "log.csv: line {line}: chainage jumps from the row before, by more than 100 m and at more than 100 m a second",
  )
}

test "a log whose chainage jumps is refused, even with --facing, or with no frame near the jump"
    with scenarios {
  (logged, line) = each(
    (sample_log.replace("0,12000", "0,0"), 3),
    (sample_log.replace("2,12028.1", "\n2,0"), 5),
    (sample_log.replace("3,12042.6", "3,120426"), 5),
  )
  facing = each("", "--facing increasing", "--facing decreasing")
  with_tool(() => {
    write_file("camera.json", sample_calibration)
    write_file("log.csv", logged)
    expect run_on(facing, ["15,0.5,880,600,1010,655,pothole"]) == jump_at(line)
    expect run_on(facing, []) == jump_at(line)
  })
}

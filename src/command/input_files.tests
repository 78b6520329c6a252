// How the input files are read, and how a fault in one is reported.
import server/scenarios { run_command, write_file }
import ../main {
  InputFile, calibration, detections, failure, header, lines, merged_header, merging,
  sample_calibration, sample_log, setup, success, with_tool,
}

test "a column named Label keeps a crack and a pothole apart" with scenarios {
  with_tool(() => {
    write_file("camera.json", sample_calibration)
    write_file(
      "log.csv",
      sample_log.replace("time_s,chainage_m", each("time_s,chainage_m", "Time_s,CHAINAGE_M")),
    )
    write_file("found.csv", lines([
      "frame,time_s,left,top,right,bottom,Label",
      "15,0.5,887,612,1007,654,crack",
      "21,0.7,836,740,1043,813,pothole",
    ]))
    expect run_command("{merging} found.csv") == success(merged_header, [
      "12013.595,1702,1,15,6.645,crack,1",
      "12013.596,1700,1,21,3.866,pothole,1",
    ])
  })
}

test "columns may come in any order among unknown ones, and cells may be quoted or spaced"
    with scenarios {
  with_tool(() => {
    write_file("found.csv", lines([
      "id,Label,bottom,ID,right,top,left,time_s,frame",
      `7,"crack, ""wide""",690,8,980,670,940,1,"clip 1,30"`,
      "9, pothole ,840,10,1080,820,1040,2, 060 ",
    ]))
    expect run_command("{setup} found.csv") == success(header, [
      `12020.000,1800,1,"clip 1,30",10.000,"crack, ""wide"""`,
      "12025.000,2300,1,060,5.000,pothole",
    ])
  })
}

test "invalid input is named, and nothing is printed for the rows before it" with scenarios {
  with_tool(() => {
    expect run_command("{setup} -", input: "{detections}9,1,5,5,4,6,crack\n")
      == failure(1, "standard input: line 3: a box needs left <= right and top <= bottom")

    not_utf8: [u8; 1] = [0xff]
    write_file("log.csv", not_utf8)
    expect run_command("{setup} found.csv") == failure(1, "log.csv: line 1: the text isn't UTF-8")

    write_file("camera.json", calibration.replace("1500", "-1500"))
    expect run_command("{setup} found.csv")
      == failure(1, `camera.json: "height_mm": must be from 300 to 1e6`)
  })
}

test "a row that isn't UTF-8 is named by its line" with scenarios {
  with_tool(() => {
    latin1_e_acute: [u8; 1] = [0xe9]
    write_file("found.csv", concat([detections, "9,1,5,5,6,6,pel", latin1_e_acute, "e\n"]))
    expect run_command("{setup} found.csv") == failure(1, "found.csv: line 3: the text isn't UTF-8")
  })
}

test "a row's line counts empty lines, and each line of the header" with scenarios {
  with_tool(() => {
    write_file("found.csv", lines([
      `id,"score`,
      `(0 to 1)",id,frame,time_s,left,top,right,bottom`,
      "1,0.9,1,30,1,940,670,980,690",
      "",
      "2,0.8,2,60,2,980,670,940,690",
    ]))
    expect run_command("{setup} found.csv")
      == failure(1, "found.csv: line 5: a box needs left <= right and top <= bottom")
  })
}

// Changes one byte of the text, or truncates it there.
fn damage(text: Str, position: u16, new_byte: u8?) -> List<u8> {
  var bytes = copy text.bytes
  index = Int(position) % bytes.size
  if new_byte is some(byte) { bytes[index] = byte } else { bytes.truncate(index) }
  bytes
}

test "a damaged file is read or refused, and never causes a crash" (
  file: InputFile,
  position: u16,
  new_byte: u8?,
) with scenarios {
  with_tool(() => {
    write_file(file.path, damage(file.contents, position, new_byte))
    outcome = run_command("{setup} found.csv")
    if outcome.exit_code == 0 {
      expect outcome.stdout.starts_with("{header}\n")
    } else {
      expect outcome.exit_code == 1 and outcome.stdout == ""
      expect outcome.stderr.starts_with("locate-defects: {file.path}: ")
    }
  })
}

// The rows around the damaged one are so far from it in time that they stay in order.
table CsvFile | path: Str   | header: Str                                | rest_of_row: Str {
  log         | "log.csv"   | "time_s,chainage_m"                        | ",1000"
  detections  | "found.csv" | "time_s,frame,left,top,right,bottom,label" | ",7,1,2,3,690,crack"
}

type FewRows = Int where 0 <= it <= 5

// An LF would turn one row into two.
type ByteInRow = u8 where it != '\n'

test "whatever is wrong with a row, the message gives its line" (
  file: CsvFile,
  rows_before: FewRows,
  uses_crlf: Bool,
  position: u16,
  new_byte: ByteInRow,
) with scenarios {
  ending = if uses_crlf { "\r\n" } else { "\n" }
  var before = "{file.header}{ending}{ending}"
  for row in 0..rows_before { before.add("{row - 1000}{file.rest_of_row}{ending}") }
  damaged = damage("50{file.rest_of_row}", position, new_byte)
  after = "{ending}1000{file.rest_of_row}{ending}"

  with_tool(() => {
    write_file(file.path, concat([before, damaged, after]))
    outcome = run_command("{setup} --facing increasing found.csv")
    if outcome.exit_code != 0 {
      expect [":", " ", "\n"].any(end => outcome.stderr.contains("line {rows_before + 3}{end}"))
    }
  })
}

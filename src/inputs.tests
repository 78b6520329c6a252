import ./samples { with_frame_size }

const calibration = `
  {"height_mm": 1500, "pitch_down_deg": 8.5, "roll_clockwise_deg": -1,
   "focal_length_px": 1000, "principal_point_px": {"x": 960, "y": 540}}
  `

const blank = ascii_set(" \t")
const header = "frame,time_s,left,top,right,bottom\n"

test "a calibration is read" {
  expect parse_calibration(calibration) == Calibration {
    height_mm: 1500.0,
    pitch_down_deg: 8.5,
    roll_clockwise_deg: -1.0,
    focal_length_px: 1000.0,
    principal_point_px: camera.Pixel { x: 960.0, y: 540.0 },
  }
}

test "a calibration that's impossible or misspelled is refused" {
  expect parse_calibration(calibration.replace("1500", "0")) fails Invalid {
    message: `"height_mm": must be from 300 to 1e6`,
  }

  expect parse_calibration(calibration.replace("8.5", "91")) fails Invalid {
    message: `"pitch_down_deg": must be from -90 to 90`,
  }

  expect parse_calibration(calibration.replace("1000", `"NaN"`)) fails Invalid { .. }
  expect parse_calibration(calibration.replace("pitch_down", "pitch")) fails Invalid { .. }
}

test "an unknown name in a calibration is refused, even if nothing is missing" {
  with_yaw = calibration.replace(`"height_mm"`, `"yaw_deg": 2, "height_mm"`)
  expect parse_calibration(with_yaw) fails Invalid { .. }
}

test "each number in a calibration may be at its limit, and not past it" {
  (usual, at_limit, past_limit) = each(
    ("1500", "300", "299.9"),
    ("1500", "1e6", "1000000.1"),
    ("8.5", "90", "90.1"),
    ("8.5", "-90", "-90.1"),
    ("-1", "180", "180.1"),
    ("-1", "-180", "-180.1"),
    ("1000", "1", "0.9"),
    ("1000", "1e9", "1000000001"),
    ("960", "1e9", "1000000001"),
    ("540", "-1e9", "-1000000001"),
  )
  expect parse_calibration(calibration.replace(usual, at_limit)) succeeds
  expect parse_calibration(calibration.replace(usual, past_limit)) fails Invalid { .. }
}

test "a calibration may give the frame's size" {
  expect parse_calibration(calibration).frame_size_px is none

  tall = with_frame_size(calibration, `{"width": 1, "height": 1000000}`)
  expect parse_calibration(tall).frame_size_px == camera.FrameSize { width: 1, height: 1_000_000 }

  wide = with_frame_size(calibration, `{"width": 1000000, "height": 1}`)
  expect parse_calibration(wide).frame_size_px == camera.FrameSize { width: 1_000_000, height: 1 }
}

test "the frame's size needs both sides, as whole numbers from 1 to 1000000" {
  size = each(
    `{"width": 1920}`,
    `{"height": 1080}`,
    `{"width": 0, "height": 1080}`,
    `{"width": 1920, "height": 0}`,
    `{"width": 1000001, "height": 1080}`,
    `{"width": 1920, "height": 1000001}`,
    `{"width": 1920.5, "height": 1080}`,
    `{"width": 1920, "height": 1080.0}`,
    `{"width": "1920", "height": 1080}`,
    `{"width": 1920, "height": 1080, "top": 0}`,
    `[1920, 1080]`,
    `null`,
  )
  expect parse_calibration(with_frame_size(calibration, size)) fails Invalid { message }
    and message.starts_with(`"frame_size_px`)
}

test "a log is rounded to microseconds and millimeters" {
  log =
    "chainage_m, speed, time_s\r\n-1.0006, 9, 0.03333333333333333\r\n1e9, 9, 1799308800.000001\r\n"
  expect parse_log(log).fixes == [
    Fix { time: 33_333, chainage: -1001 },
    Fix { time: 1_799_308_800_000_001, chainage: 1_000_000_000_000 },
  ]
}

test "a log needs rows, in order of time" {
  expect parse_log("time_s,chainage_m\n") fails Invalid { message: "the log has no rows" }
  expect parse_log("time_s,chainage_m\n2,10\n{each(1, 2)},20\n") fails Invalid {
    message: "line 3: time_s must be later than in the row before",
  }
}

// A move from one row to the next. Many are at 100 m or at 100 m a second, or just to either side.
type Notch = Int where 0 <= it <= 4
type Nudge = Int where -1 <= it <= 1
data Leg { distance: Notch, extra_mm: Nudge, duration: Notch, extra_us: Nudge, is_backward: Bool }

test "a log is read in full, or else refused at its first jump" (legs: List<Leg>) {
  var fixes: List<Fix> = [Fix { time: 0, chainage: 0 }], first_jump_line: Int? = none
  for index, leg in legs {
    distance_mm = [1, 50_000, 100_000, 200_000, 12_000_000][leg.distance] + leg.extra_mm
    duration_us = [2, 500_000, 1_000_000, 2_000_000, 120_000_000][leg.duration] + leg.extra_us
    fixes.push(Fix {
      time: fixes[index].time + duration_us,
      chainage: fixes[index].chainage + if leg.is_backward { -distance_mm } else { distance_mm },
    })

    meters_a_second = F64(1000 * distance_mm) / F64(duration_us)
    if first_jump_line is none and distance_mm > 100_000 and meters_a_second > 100.0 {
      first_jump_line = index + 3
    }
  }

  rows = fixes.map(fix => "{F64(fix.time) / 1e6},{F64(fix.chainage) / 1e3}\n")
  log = "time_s,chainage_m\n{rows.join("")}"
  if first_jump_line is some(line) {
    expect parse_log(log) fails Invalid { message }
      and message.starts_with("line {line}: chainage jumps from the row before")
  } else {
    expect parse_log(log).fixes == fixes
  }
}

test "a jump goes by the rounded values, and exactly 100 m or 100 m a second isn't one" {
  (at_limit, past_limit) = each(
    ("0.001,100.0004", "0.001,100.0006"),
    ("0.001,-100.0004", "0.001,-100.0006"),
    ("2,200.0004", "2,200.0006"),
    ("1.9999996,-200", "1.9999994,-200"),
  )
  expect parse_log("time_s,chainage_m\n0,0\n{at_limit}\n") succeeds
  expect parse_log("time_s,chainage_m\n0,0\n{past_limit}\n") fails Invalid { .. }
}

test "an empty log has no last line to blame" {
  expect parse_log("") fails Invalid { message: "the header has no column named time_s" }
}

test "a log that's cut off after a line ending inside a quoted cell is refused" {
  expect parse_log("time_s,chainage_m,note\n0,10,\n1,20,\"wet\n") fails Invalid { .. }
}

test "a number that's missing or out of range is refused" {
  expect parse_log("time_s,chainage_m\n0,{each("", "x", "NaN", "inf", "2e9")}\n") fails Invalid {
    ..,
  }

  expect parse_log("time_s,chainage_m\n5e12,0\n") fails Invalid {
    message: "time_s: must be from -4e12 to 4e12, on line 2",
  }
}

test "a detection's label is optional" {
  box = PixelBox { left: -1.0, top: 2.0, right: 3.5, bottom: 4.0 }
  expect parse_detections("{header}007,1.5,-1,2,3.5,4\n")
    == [Detection { frame: "007", time: 1_500_000, box, label: "" }]
  expect parse_detections("label,{header}crack,007,1.5,-1,2,3.5,4\n")[0].label == "crack"
  expect parse_detections("label,{header},007,1.5,-1,2,3.5,4\n")[0].label == ""
}

test "a detection needs a frame, and a box that isn't inside out" {
  expect parse_detections("{header} ,1,1,2,3,4\n") fails Invalid {
    message: "line 2: frame is empty",
  }

  expect parse_detections("{header}a,1,{each("3,2,1,4", "1,4,3,2")}\n") fails Invalid {
    message: "line 2: a box needs left <= right and top <= bottom",
  }
}

test "a box may be a point, or reach the limit of a pixel, and no further" {
  expect parse_detections("{header}a,1,{each("5,6,5,6", "-1e9,-1e9,1e9,1e9")}\n").size == 1
  expect parse_detections(
    "{header}a,1,{each("-2e9,0,0,0", "0,0,0,2e9", "0,0,NaN,0")}\n"
  ) fails Invalid { .. }
}

test "a malformed row is refused, and isn't skipped or run into the next" {
  malformed = each("a,1,1,2,3", "a,1,1,2,3,4,5", "\"a,1,1,2,3,4", ",,,,,")
  expect parse_detections("{header}{malformed}\nb,1,1,2,3,4\n") fails Invalid { .. }
}

test "only a file with the right header means that there are no defects" {
  expect parse_detections(header).is_empty()
  expect parse_detections(each("", "time_s,chainage_m\n")) fails Invalid {
    message: "the header has no column named frame",
  }
}

test "unknown columns are ignored, even if two have the same name" {
  expect parse_detections("id,id,{header}3,8,a,1,1,2,3,4\n")
    == parse_detections("{header}a,1,1,2,3,4\n")
  expect parse_log("time_s,unit,chainage_m, unit\n1,s,20,m\n").fixes
    == [Fix { time: 1_000_000, chainage: 20_000 }]
}

test "every time and chainage in range can be converted" (
  seconds: FloatSeconds,
  meters: FloatMeters,
) {
  expect (F64(to_microseconds(seconds)) / 1e6 - seconds).abs() <= 1e-6 + seconds.abs() * 1e-15
  expect (F64(to_millimeters(meters)) / 1e3 - meters).abs() <= 0.000501
}

type Quarters = Int where -8000 <= it <= 8000
type Extent = Int where 0 <= it <= 8000

data Drawn {
  frame: Text,
  label: Text,
  time_ms: i32,
  left: Quarters,
  top: Quarters,
  width: Extent,
  height: Extent,
}

fn Drawn.detection(self) -> Detection {
  box = PixelBox {
    left: F64(@left) / 4.0,
    top: F64(@top) / 4.0,
    right: F64(@left + @width) / 4.0,
    bottom: F64(@top + @height) / 4.0,
  }

  Detection { frame: @frame, time: Int(@time_ms) * 1000, box, label: @label }
}

test "each row becomes one detection, in order, whatever its frame and label are" (
  drawn: List<Drawn>,
) {
  detections = drawn.map(row => row.detection())
  var file = csv.Writer.for_programs(',')
  file.write_row(["frame", "bottom", "label", "left", "score", "time_s", "right", "top"])
  for detection in detections {
    Detection { frame, time, box, label } = detection
    file.write_row([
      frame,
      "{box.bottom}",
      label,
      "{box.left}",
      "0.9",
      "{F64(time) / 1e6}",
      "{box.right}",
      "{box.top}",
    ])
  }

  text = file.take_text()
  trimmed = detections.map(detection => Detection {
    ..detection,
    frame: detection.frame.trim_chars(blank),
    label: detection.label.trim_chars(blank),
  })

  if trimmed.any(detection => detection.frame.is_empty()) {
    expect parse_detections(text) fails Invalid { .. }
  } else {
    expect parse_detections(text) == trimmed
  }
}

// Most drawn names would differ, so some come from a short list.
type ExtraName = id | spaced_id | blank | other(Text)

data ExtraColumn { name: ExtraName, position: u8, cell: Text }

fn ExtraColumn.heading(self) -> Text {
  match @name {
    :id => "id"
    :spaced_id => " id "
    :blank => ""
    :other(name) => "x{name}"  // No column that's read starts with x.
  }
}

// Writes a header and one row as a CSV, with the extra columns among theirs.
fn with_extras(names: Str, cells: Str, extras: [ExtraColumn]) -> Text {
  var headings = copy csv.rows(names, ',')[0], row = copy csv.rows(cells, ',')[0]
  for extra in extras {
    at = Int(extra.position) % (row.size + 1)
    headings.insert(at, extra.heading())
    row.insert(at, extra.cell)
  }

  var file = csv.Writer.for_programs(',')
  file.write_row(headings)
  file.write_row(row)
  file.take_text()
}

test "no unknown columns change what's read, whatever they're named or hold" (
  extras: List<ExtraColumn>,
) {
  expect parse_log(with_extras("time_s,chainage_m", "1,20", extras)).fixes
    == [Fix { time: 1_000_000, chainage: 20_000 }]

  box = PixelBox { left: 2.0, top: 3.0, right: 4.0, bottom: 5.0 }
  expect parse_detections(with_extras("label,{header}", "crack,a,1,2,3,4,5", extras))
    == [Detection { frame: "a", time: 1_000_000, box, label: "crack" }]
}

test "a column that's read may not come twice, since either could be the right one" {
  space = each("", " ")
  name = each("frame", "time_s", "left", "top", "right", "bottom", "label")
  expect parse_detections("{space}{name},label,{header}1,1,1,1,1,1,1,1\n") fails Invalid { .. }
  expect parse_log("time_s,chainage_m,{space}chainage_m\n1,2,3\n") fails Invalid { .. }
}

test "a header over several lines is blamed by its last, and its rows keep their own" {
  long_header = "\n\"time_s\n\",id,id,\"a\nnote\",chainage_m"
  expect parse_log("{long_header},Time_s\n") fails Invalid {
    message: "two columns have the same name, on line 4",
  }

  expect parse_log("{long_header}\n1,,,,20\n1,,,,30\n") fails Invalid {
    message: "line 6: time_s must be later than in the row before",
  }
}

test "a row keeps its line, whatever unknown columns there are" (
  extras: List<ExtraColumn>,
  starts_with_blank_line: Bool,
) {
  blank_line = if starts_with_blank_line { "\u{feff}\r\n" } else { "" }
  valid = blank_line + with_extras("time_s,chainage_m", "1,20", extras)
  line = valid.count("\n") + 1
  expect parse_log("{valid}x\n") fails Invalid {
    message: "a row has a different number of cells than the header, on line {line}",
  }
}

// Makes a letter a capital if its bit is set. The bits repeat along a long text.
fn with_capitals(text: Str, bits: u64) -> Text {
  var changed = ""
  for at in 0..text.size {
    letter = text[at..at + 1]
    changed.add(if ((bits >> (at % 64)) & 1) == 1 { letter.upper_ascii() } else { Text(letter) })
  }

  changed
}

test "the case of a column's name changes nothing that's read, and cells keep their own" (
  capitals: u64,
  extras: List<ExtraColumn>,
) {
  log_names = with_capitals("id,time_s,chainage_m,id", capitals)
  expect parse_log(with_extras(log_names, "7,1,20,8", extras)).fixes
    == [Fix { time: 1_000_000, chainage: 20_000 }]

  names = with_capitals("id,id,label,{header}", capitals)
  box = PixelBox { left: 2.0, top: 3.0, right: 4.0, bottom: 5.0 }
  expect parse_detections(with_extras(names, "7,8,Crack,A,1,2,3,4,5", extras))
    == [Detection { frame: "A", time: 1_000_000, box, label: "Crack" }]
}

test "the case of a column's name changes no refusal, so one that's read can't come twice" (
  capitals: u64,
) {
  (names, cells) = each(
    ("label,label,{header}", "a,b,a,1,2,3,4,5"),
    ("top,{header}", "3,a,1,2,3,4,5"),
    ("frame,time_s,left,top,right\n", "a,1,2,3,4"),
    (header, "a,1,2,3,x,5"),
  )
  expect parse_detections(names + cells) fails Invalid { message: usual }
    and parse_detections(with_capitals(names, capitals) + cells) fails Invalid { message }
    and message == usual
  expect parse_log("{with_capitals("time_s,time_s,chainage_m", capitals)}\n1,2,3\n") fails Invalid {
    ..,
  }
}

test "only the letters A to Z match in either case" {
  // Unicode's rules would take the long s for an S, and the dotless i for an I.
  expect parse_log("{each("time_\u{17f}", "t\u{131}me_s")},chainage_m\n1,2\n") fails Invalid {
    message: "the header has no column named time_s",
  }
}

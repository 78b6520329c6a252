import ./samples { level_survey, pothole }

const header = "chainage_m,offset_mm,lane,frame,ahead_m,label\n"

fn report_on(detections: [Detection]) -> Report {
  of_detections(level_survey(), detections, with_size: false)
}

test "placed detections become rows, and the others are rejected" {
  report = report_on([
    pothole("a", 5, 1160.0, 690.0),
    pothole("b", 5, 960.5, 540.0),
    pothole("c", 0, 760.0, 690.0),
    pothole("d", 11, 960.0, 690.0),
  ])
  expect report.csv
    == "{header}1110.000,3800,2,a,10.000,pothole\n1010.000,-200,shoulder,c,10.000,pothole\n"
  expect report.rejections.lines() == [
    `rejected: frame "b", pixel (960.5, 540): at or above the horizon`,
    `rejected: frame "d", pixel (960, 690): its time is outside the log`,
  ]
}

test "with no detections, there's just the header" {
  expect report_on([]) == Report { csv: header, rejections: "" }
}

test "a frame's name is kept exactly, and can't break a row or a line" {
  name = "-1,\"a\"\nb"
  report = report_on([pothole(name, 5, 960.0, 690.0), pothole(name, 5, 960.0, 0.0)])
  expect csv.rows(report.csv, ',')[1][3] == name
  expect report.rejections.lines()
    == [`rejected: frame "-1,\"a\"\nb", pixel (960, 0): at or above the horizon`]
}

test "a rejection escapes what a terminal would act on, and doesn't lose it" {
  frames = ["a\u{7f}", "a\u{85}", "a\u{200e}", "é\u{10fe80}"]
  report = report_on(frames.map(frame => pothole(frame, 5, 960.0, 0.0)))
  expect report.rejections.lines() == [
    `rejected: frame "a\u007f", pixel (960, 0): at or above the horizon`,
    `rejected: frame "a\u0085", pixel (960, 0): at or above the horizon`,
    `rejected: frame "a\u200e", pixel (960, 0): at or above the horizon`,
    `rejected: frame "é\udbff\ude80", pixel (960, 0): at or above the horizon`,
  ]
}

test "a quoted frame reads back exactly, and is safe to show" (frame: Text) {
  expect json.decode<Text>(quote_frame(frame)) == frame
  expect not quote_frame(frame).chars.any(char => char.is_unsafe_to_print())
}

// Rows of the frame whose distances can be worked out by hand, with how wide a pixel is there.
table Scanline | y: Int | ahead_m: Int? | pixel_mm: Int {
  sky          | 100    | none          | 0
  horizon      | 540    | none          | 0
  far          | 555    | 100           | 100
  middle       | 690    | 10            | 10
  near         | 1040   | 3             | 3
}

type Column = Int where 0 <= it < 1920
type AroundTheLog = Int where -2 <= it <= 12

data Sighting { frame: Text, label: Text, seconds: AroundTheLog, x: Column, scanline: Scanline }

fn Sighting.detection(self) -> Detection {
  Detection { ..pothole(@frame, @seconds, F64(@x), F64(@scanline.y)), label: @label }
}

// Returns the frame that a rejection names, and the rest of its line.
fn read_rejection(line: Str) -> (Text, Text) {
  rest = line.strip_prefix("rejected: frame ") else panic("not a rejection: {line}")
  end = (rest.find_last('"') else panic("no frame: {line}")) + 1
  (json.decode<Text>(rest[..end]), copy rest[end..])
}

test "each detection is reported once and in order, with its own frame, place, label or reason" (
  sightings: List<Sighting>,
) {
  var rows = List<List<Text>>(), rejections = List<(Text, Text)>()
  for sighting in sightings {
    Sighting { frame, label, seconds, x, scanline } = sighting
    pixel = ", pixel ({x}, {scanline.y})"
    if scanline.ahead_m is none {
      rejections.push((frame, "{pixel}: at or above the horizon"))
    } else if seconds < 0 or seconds > 10 {
      rejections.push((frame, "{pixel}: its time is outside the log"))
    } else if scanline.ahead_m is some(ahead_m) {
      offset = 1800 + (x - 960) * scanline.pixel_mm
      lane = match offset {
        0..=3599 => "1"
        3600..=6599 => "2"
        else => "shoulder"
      }

      rows.push([
        "{1000 + 20 * seconds + ahead_m}.000",
        "{offset}",
        lane,
        frame,
        "{ahead_m}.000",
        label,
      ])
    }
  }

  report = report_on(sightings.map(sighting => sighting.detection()))
  expect csv.rows(report.csv, ',')[1..] == rows
  expect report.rejections.lines().map(line => read_rejection(line)) == rejections
}

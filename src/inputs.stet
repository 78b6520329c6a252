// Reads the three input files, and checks each number's range as it comes in.
import csv
import json
import ./camera { Calibration, Coordinate }
import ./chainage { Fix, Meters, Microseconds, Millimeters, Seconds, Track }
import ./csv_rows
import ./pixel_box { PixelBox }
import ./survey { Detection }

pub data Invalid { message: Text }

pub fn to_text(bytes: [u8]) -> Str {
  bytes.utf8() else {
    at = bytes.find_invalid_utf8() else panic("the bytes aren't UTF-8")
    line = bytes[..at].count(byte => byte == '\n') + 1
    fail Invalid { message: "line {line}: the text isn't UTF-8" }
  }
}

pub fn parse_calibration(text: Str) -> Calibration {
  json.decode_strict<Calibration>(text) catch e { fail Invalid { message: "{e}" } }
}

// Times and chainages are read as floats and then rounded, since other programs often write more
// digits than a Decimal would take, as in 0.03333333333333333.
type FloatSeconds = F64 where -4e12 <= it <= 4e12, "must be from -4e12 to 4e12"
type FloatMeters = F64 where -1e9 <= it <= 1e9, "must be from -1e9 to 1e9"

fn to_microseconds(seconds: FloatSeconds) -> Microseconds {
  (Seconds.from_float(seconds, :half_even) else panic("FloatSeconds is in range")).units
}

fn to_millimeters(meters: FloatMeters) -> Millimeters {
  (Meters.from_float(meters, :half_even) else panic("FloatMeters is in range")).units
}

// Passes on each row after the header, with its line number.
fn for_each_row<Row: csv.Csv + Owned>(
  text: Str,
  optional_columns: [Str],
  handle: fn(Row, Int) fails Invalid,
) {
  csv_rows.read<Row>(text, optional_columns, handle) catch e {
    fail Invalid {
      message: match e {
        csv_rows.MissingColumn(column) => "the header has no column named {column.name}"
        csv.ParseError(error) => "{error}"
        csv.RecordError(error) => "{error}"
        Invalid(error) => error.message
      },
    }
  }
}

data LogRow { time_s: FloatSeconds, chainage_m: FloatMeters }
LogRow is csv.Csv

pub fn parse_log(text: Str) -> Track {
  // A logger can stop in the middle of a number, and what's left of it still reads as one.
  if not text.is_empty() and not text.ends_with("\n") {
    line = text.count("\n") + 1
    fail Invalid {
      message: "line {line}: it has no line ending, so the log may be cut off. Delete that line, or end it if it's whole",
    }
  }

  var track = Track.new()
  for_each_row<LogRow>(text, [], (row, line) => {
    fix = Fix { time: to_microseconds(row.time_s), chainage: to_millimeters(row.chainage_m) }
    track.add(fix) catch e {
      reason = match e {
        :not_later => "time_s must be later than in the row before"
        :jump =>
          "chainage jumps from the row before, by more than 100 m and at more than 100 m a second"
      }

      fail Invalid { message: "line {line}: {reason}" }
    }
  })

  if track.fixes.is_empty() { fail Invalid { message: "the log has no rows" } }
  track
}

data DetectionRow {
  frame: Text,
  time_s: FloatSeconds,
  left: Coordinate,
  top: Coordinate,
  right: Coordinate,
  bottom: Coordinate,
  label: Text = "",
}

DetectionRow is csv.Csv

pub fn parse_detections(text: Str) -> List<Detection> {
  var detections = List<Detection>()
  for_each_row<DetectionRow>(text, ["label"], (row, line) => {
    if row.frame.is_empty() { fail Invalid { message: "line {line}: frame is empty" } }

    // This usually means that the detector wrote a width and a height, or counts y upward.
    if row.left > row.right or row.top > row.bottom {
      fail Invalid { message: "line {line}: a box needs left <= right and top <= bottom" }
    }

    box = PixelBox { left: row.left, top: row.top, right: row.right, bottom: row.bottom }
    time = to_microseconds(row.time_s)
    detections.push(Detection { frame: row.frame, time, box, label: row.label })
  })

  detections
}

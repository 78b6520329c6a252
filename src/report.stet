// Writes a CSV row for each detection that's placed, and a line for each that's rejected.
import csv
import json
import printf
import ./survey { Detection, Place, Rejection, Survey }

pub data Report { csv: Text, rejections: Text }

type Meters = Decimal(3)

fn row(detection: Detection, place: Place) -> List<Text> {
  lane = match place.lane {
    :numbered(number) => "{number}"
    :shoulder => "shoulder"
  }

  [
    Meters.units(place.chainage_mm).text(),
    "{place.offset_mm}",
    lane,
    detection.frame,
    Meters.units(place.ahead_mm).text(),
    detection.label,
  ]
}

// The frame is quoted so that its name can't start a new line, or act on a terminal.
fn rejection_line(detection: Detection, rejection: Rejection) -> Text {
  frame = printf.replace_control_chars(json.quote(detection.frame))
  pixel = detection.box.bottom_center()
  "rejected: frame {frame}, pixel ({pixel.x}, {pixel.y}): {rejection.reason}\n"
}

pub fn build(survey: Survey, detections: [Detection]) -> Report {
  // for_people would alter some frames' names, and quote every row that has a negative offset.
  var rows = csv.Writer.for_programs(',', line_ending: :lf), rejections = ""
  rows.write_row(["chainage_m", "offset_mm", "lane", "frame", "ahead_m", "label"])
  for detection in detections {
    match survey.locate(detection) {
      :placed(place) => rows.write_row(row(detection, place))
      :rejected(rejection) => rejections.add(rejection_line(detection, rejection))
    }
  }

  Report { csv: rows.take_text(), rejections }
}

// Writes a CSV row for each detection that's placed, or for each defect in a work list, and a line
// for each detection that's rejected.
part report_spec

import csv
import json
import ./chainage { Meters }
import ./extent { Span }
import ./survey { Detection, Place, Rejection, Survey }
import ./work_list { Defect, Fate, WorkList }

pub data Report { csv: Text, rejections: Text }

const detection_columns: List<Text> = [
  "chainage_m", "offset_mm", "lane", "frame", "ahead_m", "label",
]

const work_list_columns: List<Text> = detection_columns + ["sightings"]
const size_columns: List<Text> = ["length_mm", "width_mm"]

// for_people would alter some frames' names, and quote every row that has a negative offset.
fn new_writer() -> csv.Writer { csv.Writer.for_programs(',', line_ending: :lf) }

fn detection_row(detection: Detection, place: Place) -> List<Text> {
  claim result.size == 6
  claim csv.format_row(result, result.size, ',') == detection_text(detection, place)

  lane = match place.lane {
    :numbered(number) => "{number}"
    :shoulder => "shoulder"
  }

  [
    Meters.units(place.chainage_mm).text(),
    "{place.offset_mm}",
    lane,
    detection.frame,
    Meters.units(place.ahead_mm).text(),
    detection.label,
  ]
}

fn defect_row(detection: Detection, defect: Defect) -> List<Text> {
  claim csv.format_row(result, result.size, ',') == defect_text(detection, defect)

  detection_row(detection, defect.place) + ["{defect.sightings}"]
}

// The cell is empty if the span couldn't be measured, since any number would pass for a real one.
fn span_cell(span: Span?) -> Text {
  if span is some(mm) { "{mm}" } else { "" }
}

// With --size, either report's header ends in two more columns, and each row in two more cells.
fn add_size_columns(take names: List<Text>, with_size: Bool) -> List<Text> {
  proved require names.size > 1
  claim csv.format_row(result, result.size, ',') + "\n"
    == csv.format_row(old names, (old names).size, ',') + header_ending(with_size)

  if not with_size { return names }
  names + size_columns
}

fn add_size_cells(
  take cells: List<Text>,
  survey: Survey,
  detection: Detection,
  with_size: Bool,
) -> List<Text> {
  proved require cells.size > 1
  claim csv.format_row(result, result.size, ',') + "\n"
    == csv.format_row(old cells, (old cells).size, ',') + row_ending(survey, detection, with_size)

  if not with_size { return cells }
  size = extent.measure(survey.camera, detection.box)
  added: List<Text> = [span_cell(size.length_mm), span_cell(size.width_mm)]
  proof more_cells_change_no_others(cells, added, cells.size)
  cells + added
}

// JSON's escapes are in UTF-16, which needs two units for a character above U+FFFF.
fn json_escape(char: Char) -> Text {
  code = Int(char)
  if code <= 0xffff { return "\\u{code.hex(4)}" }
  above = code - 0x10000
  "\\u{(0xd800 + above / 0x400).hex(4)}\\u{(0xdc00 + above % 0x400).hex(4)}"
}

// A JSON string, which names the frame exactly but can't start a new line, or act on a terminal.
fn quote_frame(frame: Str) -> Text {
  claim not result.has('\n') and not result.has('\r')

  var quoted = ""
  for char in json.quote(frame).chars {
    if char.is_unsafe_to_print() { quoted.add(json_escape(char)) } else { quoted.push_char(char) }
  }

  quoted
}

fn rejection_line(detection: Detection, reason: Str) -> Text {
  claim result.bytes == rejection_text(detection, reason)

  frame = quote_frame(detection.frame)
  pixel = detection.box.bottom_center()
  "rejected: frame {frame}, pixel ({pixel.x}, {pixel.y}): {reason}\n"
}

// The report without --merge, which has a row for each detection that's placed.
pub fn of_detections(survey: Survey, detections: [Detection], with_size: Bool) -> Report {
  claim result.csv.bytes == expected_detections_csv(survey, detections, with_size)
  claim result.rejections.bytes == expected_detections_rejections(survey, detections)

  var rows = new_writer(), rejections = ""
  rows.write_row(add_size_columns(detection_columns, with_size))
  for at, detection in detections {
    invariant is_plain(rows)
    invariant rows.pending_text() == expected_detections_csv(survey, detections[..at], with_size)
    invariant rejections.bytes == expected_detections_rejections(survey, detections[..at])

    match survey.locate(detection) {
      :placed(place) => {
        cells = detection_row(detection, place)
        rows.write_row(add_size_cells(cells, survey, detection, with_size))
      }
      :rejected(rejection) => rejections.add(rejection_line(detection, rejection.reason))
    }
  }

  Report { csv: rows.take_text(), rejections }
}

// The report with --merge, which has a row for each defect.
pub fn of_work_list(
  survey: Survey,
  list: WorkList,
  detections: [Detection],
  with_size: Bool,
) -> Report {
  claim result.csv.bytes == expected_work_list_csv(survey, list.defects, detections, with_size)
  claim result.rejections.bytes == expected_work_list_rejections(list.fates, detections)

  var rows = new_writer(), rejections = ""
  rows.write_row(add_size_columns(work_list_columns, with_size))
  for at, defect in list.defects {
    invariant is_plain(rows)
    invariant rows.pending_text()
      == expected_work_list_csv(survey, list.defects[..at], detections, with_size)

    nearest = detections[defect.starter]
    cells = defect_row(nearest, defect)
    rows.write_row(add_size_cells(cells, survey, nearest, with_size))
  }

  for index, fate in list.fates {
    invariant rejections.bytes == range_list(0, index)
      .flat_map(done => expected_fate_rejection(list.fates, detections, done))

    match fate {
      :counted(_) => {}
      :seen_too_few_times => rejections.add(rejection_line(detections[index], "seen too few times"))
      :rejected(rejection) => rejections.add(rejection_line(detections[index], rejection.reason))
    }
  }

  Report { csv: rows.take_text(), rejections }
}

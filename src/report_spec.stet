// What the report has to say, byte for byte. Only claims use this.
part of report

// Without --merge, the header, and then each detection's row, in order.
pub spec fn expected_detections_csv(
  survey: Survey,
  detections: [Detection],
  with_size: Bool,
) -> [u8] {
  "chainage_m,offset_mm,lane,frame,ahead_m,label"
    + header_ending(with_size)
    + detections.flat_map(detection => expected_detection_row(survey, detection, with_size))
}

// Without --merge, a line for each detection that's rejected, in order.
pub spec fn expected_detections_rejections(survey: Survey, detections: [Detection]) -> [u8] {
  detections.flat_map(detection => expected_detection_rejection(survey, detection))
}

// No defect goes missing, and none is both sent to a repair gang and rejected.
pub proof fn is_reported_once(survey: Survey, detection: Detection, with_size: Bool) {
  claim expected_detection_row(survey, detection, with_size).is_empty()
    != expected_detection_rejection(survey, detection).is_empty()
}

spec fn expected_detection_row(survey: Survey, detection: Detection, with_size: Bool) -> [u8] {
  :placed(place) = survey.locate(detection) else return []
  detection_text(detection, place) + row_ending(survey, detection, with_size)
}

spec fn expected_detection_rejection(survey: Survey, detection: Detection) -> [u8] {
  :rejected(rejection) = survey.locate(detection) else return []
  rejection_text(detection, reason_text(rejection))
}

// With --merge, the header, and then each defect's row, in order.
pub spec fn expected_work_list_csv(
  survey: Survey,
  defects: [Defect],
  detections: [Detection],
  with_size: Bool,
) -> [u8] {
  "chainage_m,offset_mm,lane,frame,ahead_m,label,sightings"
    + header_ending(with_size)
    + defects.flat_map(defect => expected_defect_row(survey, detections, defect, with_size))
}

// With --merge, a line for each detection that isn't counted in a row, in order.
pub spec fn expected_work_list_rejections(fates: [Fate], detections: [Detection]) -> [u8] {
  range_list(0, fates.size).flat_map(index => expected_fate_rejection(fates, detections, index))
}

spec fn expected_defect_row(
  survey: Survey,
  detections: [Detection],
  defect: Defect,
  with_size: Bool,
) -> [u8] {
  detection = detections.get(defect.starter) else return []
  defect_text(detection, defect) + row_ending(survey, detection, with_size)
}

spec fn expected_fate_rejection(fates: [Fate], detections: [Detection], index: Int) -> [u8] {
  fate = fates.get(index) else return []
  detection = detections.get(index) else return []
  match fate {
    :counted(_) => []
    :seen_too_few_times => rejection_text(detection, "seen too few times")
    :rejected(rejection) => rejection_text(detection, reason_text(rejection))
  }
}

// Whether the writer will add its next row just as `csv.format_row` gives it, and then an LF.
spec fn is_plain(rows: csv.Writer) -> Bool {
  not rows.escapes_formulas()
    and rows.separator_byte() == ','
    and rows.row_ending() == :lf
    and rows.is_between_rows()
}

spec fn cell(text: [u8]) -> [u8] { csv.format_cell(text, false, ',') }

spec fn detection_text(detection: Detection, place: Place) -> [u8] {
  chainage = cell(fixed_point_text(place.chainage_mm, 3))
  offset = cell(signed_decimal(place.offset_mm))
  lane = cell(if place.lane is :numbered(number) { signed_decimal(number) } else { "shoulder" })
  ahead = cell(fixed_point_text(place.ahead_mm, 3))
  chainage
    + ","
    + offset
    + ","
    + lane
    + ","
    + cell(detection.frame)
    + ","
    + ahead
    + ","
    + cell(detection.label)
}

spec fn defect_text(detection: Detection, defect: Defect) -> [u8] {
  detection_text(detection, defect.place) + "," + cell(signed_decimal(defect.sightings))
}

// --size changes nothing but how the header and each row end.
spec fn header_ending(with_size: Bool) -> [u8] {
  if with_size { ",length_mm,width_mm\n" } else { "\n" }
}

spec fn row_ending(survey: Survey, detection: Detection, with_size: Bool) -> [u8] {
  if not with_size { return "\n" }
  size = extent.measure(survey.camera, detection.box)
  "," + span_text(size.length_mm) + "," + span_text(size.width_mm) + "\n"
}

spec fn span_text(span: Span?) -> [u8] {
  if span is some(mm) { cell(signed_decimal(mm)) } else { [] }
}

// A row of just one cell is left out, since it's quoted if that cell is empty.
proof fn more_cells_change_no_others(cells: [Text], added: [Text], count: Int) {
  require cells.size > 1, 0 <= count <= cells.size
  claim csv.format_row(cells + added, count, ',') == csv.format_row(cells, count, ',')

  if count > 0 { more_cells_change_no_others(cells, added, count - 1) }
}

// A spec can only call code that may run out of memory through an optional, which is then none.
fn known_quote(frame: Str) -> Text? { quote_frame(frame) }
fn known_digits(number: F64) -> Text? { "{number}" }

spec fn rejection_text(detection: Detection, reason: [u8]) -> [u8] {
  frame = known_quote(detection.frame) else ""
  pixel = detection.box.bottom_center()
  x = known_digits(pixel.x) else ""
  y = known_digits(pixel.y) else ""
  "rejected: frame " + frame + ", pixel (" + x + ", " + y + "): " + reason + "\n"
}

spec fn reason_text(rejection: Rejection) -> [u8] {
  match rejection {
    :horizon => "at or above the horizon"
    :outside_log => "its time is outside the log"
    :beyond_range => "beyond the range limit"
    :cut_off => "cut off by the frame's edge"
  }
}

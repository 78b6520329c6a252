// Says which lane a lateral offset is in. Offsets are in millimeters to the right of the lane line,
// which is the left edge of lane 1.

// The least width keeps meters from passing for millimeters.
pub type Width = Int where it >= 500, "must be at least 500 mm"

pub type Lane = numbered(Int) | shoulder

// The offset of a lane's left edge. Lanes count from 1.
pub spec fn left_edge(widths: [Width], number: Int) -> Int {
  widths.first_items(max(number - 1, 0)).sum()
}

// A lane includes its left edge and not its right, so a boundary belongs to just one lane.
pub spec fn is_in_lane(widths: [Width], number: Int, offset_mm: Int) -> Bool {
  1 <= number <= widths.size
    and left_edge(widths, number) <= offset_mm < left_edge(widths, number + 1)
}

pub fn lane_at(widths: [Width], offset_mm: Int) -> Lane {
  claim never panics
  claim if result is :numbered(number) { is_in_lane(widths, number, offset_mm) }

  // No other lane has the offset too.
  claim every number in 1..=widths.size {
    if is_in_lane(widths, number, offset_mm) { result == :numbered(number) }
  }

  // There's no gap between lanes, where a defect in traffic would pass for one on the shoulder.
  claim (result is :shoulder) == (offset_mm < 0 or offset_mm >= widths.sum())

  if offset_mm < 0 { return :shoulder }

  var remaining = offset_mm
  for index, width in widths {
    if remaining < width { return :numbered(index + 1) }
    remaining -= width
  }

  :shoulder
}

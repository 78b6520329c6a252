test "a boundary belongs to the lane on its right" {
  widths: List<Width> = [3650, 3000]
  expect lane_at(widths, -1) == :shoulder
  expect lane_at(widths, 0) == :numbered(1)
  expect lane_at(widths, 3649) == :numbered(1)
  expect lane_at(widths, 3650) == :numbered(2)
  expect lane_at(widths, 6649) == :numbered(2)
  expect lane_at(widths, 6650) == :shoulder
}

test "widths may add up to more than an Int holds" {
  widths: List<Width> = [Int.max_value(), Int.max_value()]
  expect lane_at(widths, Int.max_value()) == :numbered(2)
  expect lane_at(widths, Int.min_value()) == :shoulder
}

type NarrowWidth = Int where 500 <= it <= 504

test "matches a road that's painted a millimeter at a time" (widths: List<NarrowWidth>) {
  var painted = List<Lane>()
  for index, width in widths { painted.grow_by(width, :numbered(index + 1)) }

  for offset in -2..painted.size + 2 {
    expect lane_at(widths.map(width => Width(width)), offset)
      == (painted.get(offset) else :shoulder)
  }
}

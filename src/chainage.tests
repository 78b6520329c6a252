fn track_of(fixes: [(Microseconds, Millimeters)]) -> Track {
  var track = Track.new()
  for (time, chainage) in fixes { track.add(Fix { time, chainage }) }
  track
}

test "chainage is interpolated between the two nearest fixes" {
  track = track_of([(0, 1000), (10, 2000), (20, 2000), (23, 1900)])
  expect track.chainage_at(0) == 1000
  expect track.chainage_at(3) == 1300
  expect track.chainage_at(10) == 2000
  expect track.chainage_at(15) == 2000
  expect track.chainage_at(21) == 1967
  expect track.chainage_at(23) == 1900
}

test "no chainage is made up outside the log" {
  expect Track.new().chainage_at(0) is none
  expect track_of([(5, 70)]).chainage_at(5) == 70
  expect track_of([(5, 70), (9, 80)]).chainage_at(each(4, 10)) is none
}

test "the widest span doesn't overflow" {
  track = track_of([
    (-4_000_000_000_000_000_000, -1_000_000_000_000),
    (4_000_000_000_000_000_000, 1_000_000_000_000),
  ])
  expect track.chainage_at(2_000_000_000_000_000_000) == 500_000_000_000
}

test "a fix that's out of order, or repeats a time, is refused" {
  var track = track_of([(5, 70)])
  expect track.add(Fix { time: each(4, 5), chainage: each(80, 900_000) }) fails :not_later
  expect track.fixes.size == 1
}

test "the facing is known only if the van moves one way" {
  expect track_of([(0, 5), (1, 5), (2, 9)]).facing() == :increasing
  expect track_of([(0, 9), (1, 5), (2, 5)]).facing() == :decreasing
  expect track_of([(0, 5), (1, 5)]).facing() is none
  expect track_of([(0, 5), (1, 9), (2, 8)]).facing() is none
  expect Track.new().facing() is none
}

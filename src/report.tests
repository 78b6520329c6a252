import ./samples { level_survey, pothole }

const header = "chainage_m,offset_mm,lane,frame,ahead_m,label\n"

test "placed detections become rows, and the others are rejected" {
  report = build(level_survey(), [
    pothole("a", 5, 1160.0, 690.0),
    pothole("b", 5, 960.5, 540.0),
    pothole("c", 0, 760.0, 690.0),
    pothole("d", 11, 960.0, 690.0),
  ])
  expect report.csv
    == "{header}1110.000,3800,2,a,10.000,pothole\n1010.000,-200,shoulder,c,10.000,pothole\n"
  expect report.rejections.lines() == [
    `rejected: frame "b", pixel (960.5, 540): at or above the horizon`,
    `rejected: frame "d", pixel (960, 690): its time is outside the log`,
  ]
}

test "with no detections, there's just the header" {
  expect build(level_survey(), []) == Report { csv: header, rejections: "" }
}

test "a frame's name is kept exactly, and can't break a row or a line" {
  name = "-1,\"a\"\nb"
  report = build(level_survey(), [pothole(name, 5, 960.0, 690.0), pothole(name, 5, 960.0, 0.0)])
  expect csv.rows(report.csv, ',')[1][3] == name
  expect report.rejections.lines()
    == [`rejected: frame "-1,\"a\"\nb", pixel (960, 0): at or above the horizon`]
}

test "a rejection escapes what a terminal would act on, and doesn't lose it" {
  frames = ["a\u{7f}", "a\u{85}", "a\u{200e}", "é\u{10fe80}"]
  report = build(level_survey(), frames.map(frame => pothole(frame, 5, 960.0, 0.0)))
  expect report.rejections.lines() == [
    `rejected: frame "a\u007f", pixel (960, 0): at or above the horizon`,
    `rejected: frame "a\u0085", pixel (960, 0): at or above the horizon`,
    `rejected: frame "a\u200e", pixel (960, 0): at or above the horizon`,
    `rejected: frame "é\udbff\ude80", pixel (960, 0): at or above the horizon`,
  ]
}

test "a quoted frame reads back exactly, and is safe to show" (frame: Text) {
  expect json.decode<Text>(quote_frame(frame)) == frame
  expect not quote_frame(frame).chars.any(char => char.is_unsafe_to_print())
}

data Sighting { frame: Text, is_in_sky: Bool, is_after_log: Bool }

test "each detection is reported once and in order, whatever its frame is called" (
  sightings: List<Sighting>,
) {
  report = build(
    level_survey(),
    sightings.map(sighting => {
      seconds = if sighting.is_after_log { 11 } else { 5 }
      pothole(sighting.frame, seconds, 960.0, if sighting.is_in_sky { 100.0 } else { 690.0 })
    }),
  )

  placed = sightings.filter(sighting => not sighting.is_in_sky and not sighting.is_after_log)
  expect csv.rows(report.csv, ',')[1..].map(cells => cells[3])
    == placed.map(sighting => sighting.frame)

  rejected = sightings.filter(sighting => sighting.is_in_sky or sighting.is_after_log)
  expect report.rejections.lines().map(line => line.ends_with("horizon"))
    == rejected.map(sighting => sighting.is_in_sky)
}

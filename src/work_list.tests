import ./samples { level_survey, pothole }

const usual_rules = Rules { tolerance_mm: 1000, min_sightings: 1 }

test "defects come in driving order, then by offset, and then by their starters' order" {
  survey = Survey { ..level_survey(), facing: each(Facing.all) }

  // These are all in one frame, so none is merged. They're 10, 5, 15, 10 and 10 m ahead.
  detections = [
    pothole("a", 5, 960.0, 690.0),
    pothole("a", 5, 960.0, 840.0),
    pothole("a", 5, 960.0, 640.0),
    pothole("a", 5, 860.0, 690.0),
    pothole("a", 5, 960.0, 690.0),
  ]
  list = build(survey, detections, usual_rules)
  expect list.defects.map(defect => defect.starter) == [1, 3, 0, 4, 2]
}

test "at the same place, the file's order counts, and not which defect was started first" {
  far = pothole("a", 4, 960.0, 590.0)
  near = Detection { ..pothole("b", 5, 960.0, 690.0), label: "crack" }
  list = build(level_survey(), [far, near], usual_rules)
  expect list.defects.map(defect => (defect.place.chainage_mm, defect.starter))
    == [(1_110_000, 0), (1_110_000, 1)]
}

test "a defect that's seen in two lanes gets the lane of its nearest sighting" {
  detections = [
    pothole("a", 4, 1030.0, 590.0),
    pothole("b", 4, 960.0, 540.0),
    pothole("c", 5, 1130.0, 690.0),
  ]
  place = Place { chainage_mm: 1_110_000, offset_mm: 3500, lane: :numbered(1), ahead_mm: 10_000 }
  expect level_survey().locate(detections[0]) is :placed(Place { lane: :numbered(2), .. })
  expect build(level_survey(), detections, usual_rules) == WorkList {
    defects: [Defect { starter: 2, place, sightings: 2 }],
    fates: [:counted(2), :rejected(:horizon), :counted(2)],
  }
}

test "a defect that's seen too few times still takes its sightings from a neighbor" {
  // The third could join either defect, and would give the first its third sighting.
  detections = [
    pothole("a", 5, 960.0, 690.0),
    pothole("a", 5, 1020.0, 690.0),
    pothole("b", 5, 1000.0, 690.0),
    pothole("c", 5, 960.0, 690.0),
  ]
  list = build(level_survey(), detections, Rules { ..usual_rules, min_sightings: 3 })
  expect list.defects.is_empty()
  expect list.fates == List.filled(4, Fate.seen_too_few_times)
}

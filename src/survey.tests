import ./samples { dashcam, level_survey, pothole }

test "a defect is placed by the bottom center of its box, though the top is in the sky" {
  expect level_survey().locate(pothole("a", 5, 1160.0, 690.0)) == :placed(Place {
    chainage_mm: 1_110_000,
    offset_mm: 3800,
    lane: :numbered(2),
    ahead_mm: 10_000,
  })
}

test "facing down the chainage, a defect ahead has a lower one, and right is still right" {
  survey = Survey { ..level_survey(), facing: :decreasing }
  expect survey.locate(pothole("a", 5, 760.0, 690.0))
    == :placed(Place { chainage_mm: 1_090_000, offset_mm: -200, lane: :shoulder, ahead_mm: 10_000 })
}

test "a defect may be beyond the end of the log, if its frame isn't" {
  expect level_survey().locate(pothole("a", 10, 960.0, 690.0))
    is :placed(Place { chainage_mm: 1_210_000, .. })
}

test "each rejection has its reason, and the horizon comes first" {
  expect level_survey().locate(pothole("a", each(5, 11), 960.0, 540.0)) == :rejected(:horizon)
  expect level_survey().locate(pothole("a", each(-1, 11), 960.0, 690.0)) == :rejected(:outside_log)
}

test "a detection may be at the range limit, and either other reason outranks it" {
  limited = Survey { ..level_survey(), max_range_mm: 9999 }
  at_10_m = pothole("a", 5, 960.0, 690.0)
  expect Survey { ..limited, max_range_mm: 10_000 }.locate(at_10_m) is :placed(_)
  expect limited.locate(at_10_m) == :rejected(:beyond_range)
  expect limited.locate(pothole("a", 11, 960.0, 690.0)) == :rejected(:outside_log)
  expect limited.locate(pothole("a", 5, 960.0, 540.0)) == :rejected(:horizon)
}

test "the range limit holds behind the camera too" {
  looking_down = dashcam(90.0, 0.0)
  survey = Survey { ..level_survey(), camera: looking_down, max_range_mm: 600 }
  expect survey.locate(pothole("a", 5, 960.0, 940.0)) is :placed(Place { ahead_mm: -600, .. })
  expect survey.locate(pothole("a", 5, 960.0, 941.0)) == :rejected(:beyond_range)
}

// The camera is made from a calibration, as in the program. A generated one could hold any
// rotation.
test "no survey and detection cause a panic" (
  survey: Survey,
  calibration: camera.Calibration,
  detection: Detection,
) {
  _ = Survey { ..survey, camera: Camera.new(calibration) }.locate(detection)
}

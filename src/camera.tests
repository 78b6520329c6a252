fn dashcam(pitch: F64, roll: F64) -> Camera {
  Camera.new(Calibration {
    height_mm: 1500.0,
    pitch_down_deg: pitch,
    roll_clockwise_deg: roll,
    focal_length_px: 1000.0,
    principal_point_px: Pixel { x: 960.0, y: 540.0 },
  })
}

test "a level camera sees by similar triangles" {
  expect dashcam(0.0, 0.0).project(Pixel { x: 1060.0, y: 690.0 })
    == RoadPoint { ahead_mm: 10_000, right_mm: 1000 }
}

test "a camera that's pitched down looks at the road" {
  center = Pixel { x: 960.0, y: 540.0 }
  expect dashcam(45.0, 0.0).project(center) == RoadPoint { ahead_mm: 1500, right_mm: 0 }
  expect dashcam(90.0, 0.0).project(center) == RoadPoint { ahead_mm: 0, right_mm: 0 }
  expect dashcam(-1.0, 0.0).project(center) is none
}

test "a clockwise roll turns the right of the frame toward the road" {
  expect dashcam(0.0, 90.0).project(Pixel { x: 1110.0, y: 540.0 })
    == RoadPoint { ahead_mm: 10_000, right_mm: 0 }
  expect dashcam(0.0, 5.0).project(Pixel { x: 1900.0, y: 530.0 }) is not none
  expect dashcam(0.0, 5.0).project(Pixel { x: 20.0, y: 550.0 }) is none
}

test "a pixel exactly on the horizon is rejected, whichever way the rotation rounds" {
  expect dashcam(0.0, 0.0).project(Pixel { x: 0.0, y: 540.0 }) is none
  expect dashcam(45.0, 0.0).project(Pixel { x: 0.0, y: -460.0 }) is none
  expect dashcam(0.0, 45.0).project(Pixel { x: 1060.0, y: 440.0 }) is none
  expect dashcam(0.0, 180.0).project(Pixel { x: each(0.0, 1920.0), y: 540.0 }) is none
}

test "the check in Camera.new passes at every pitch and roll" {
  for pitch in -90..=90 {
    for roll in -180..=180 {
      camera = dashcam(F64(pitch), F64(roll))
      expect is_rotation_to(camera.rotation, camera.calibration.road_axes())
    }
  }
}

test "a rotation doesn't pass for another pitch or roll" {
  (pitch, roll) = each((-6.0, 1.5), (6.0, -1.5), (1.5, 6.0), (6.000000001, 1.5), (6.0, 1.500000001))
  expect not is_rotation_to(
    dashcam(pitch, roll).rotation,
    dashcam(6.0, 1.5).calibration.road_axes(),
  )
}

// The model below uses plain trigonometry, and nothing from extra/space.

// Returns the pixel that's at (x, y) from the principal point until the camera is rolled.
fn rolled(x: F64, y: F64, roll_deg: F64) -> Pixel {
  roll = roll_deg.to_radians()
  Pixel { x: 960.0 + x * roll.cos() + y * roll.sin(), y: 540.0 - x * roll.sin() + y * roll.cos() }
}

// Returns the pixel that shows a point on the road, or none if it isn't in front of the lens.
fn photograph(point: RoadPoint, pitch_deg: F64, roll_deg: F64) -> Pixel? {
  pitch = pitch_deg.to_radians()
  depth = F64(point.ahead_mm) * pitch.cos() + 1500.0 * pitch.sin()
  drop = 1500.0 * pitch.cos() - F64(point.ahead_mm) * pitch.sin()
  if depth < 1.0 { return none }
  rolled(1000.0 * F64(point.right_mm) / depth, 1000.0 * drop / depth, roll_deg)
}

type Nearby = Int where -200_000 <= it <= 200_000

test "a point on the road is found again from its picture" (
  ahead_mm: Nearby,
  right_mm: Nearby,
  pitch: Pitch,
  roll: Roll,
) {
  point = RoadPoint { ahead_mm, right_mm }
  if photograph(point, pitch, roll) is some(pixel) {
    expect dashcam(pitch, roll).project(pixel) == point
  }
}

test "the horizon divides the frame, at every pitch and roll" {
  for pitch in -89..=89 {
    for roll in -180..=180 by 5 {
      camera = dashcam(F64(pitch), F64(roll))
      horizon = -1000.0 * F64(pitch).to_radians().tan()
      for x in [-900.0, 0.0, 333.0] {
        for y in [horizon - 500.0, horizon - 0.01, horizon] {
          expect camera.project(rolled(x, y, F64(roll))) is none
        }

        expect camera.project(rolled(x, horizon + 0.01, F64(roll))) is not none
      }
    }
  }
}

test "the highest camera can place the farthest pixel" {
  camera = Camera.new(Calibration {
    height_mm: 1e6,
    pitch_down_deg: 0.0,
    roll_clockwise_deg: 0.0,
    focal_length_px: 1e9,
    principal_point_px: Pixel { x: 0.0, y: 0.0 },
  })

  expect camera.project(Pixel { x: 0.0, y: 1.0001 }) is some(far)
    and far.ahead_mm > 999 * 10.pow(12)
}

test "no calibration and pixel cause a panic" (calibration: Calibration, pixel: Pixel) {
  _ = Camera.new(calibration).project(pixel)
}

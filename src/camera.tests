import ./samples { dashcam }

test "a level camera sees by similar triangles" {
  expect dashcam(0.0, 0.0).project(Pixel { x: 1060.0, y: 690.0 })
    == RoadPoint { ahead_mm: 10_000, right_mm: 1000 }
}

test "a camera that's pitched down looks at the road" {
  center = Pixel { x: 960.0, y: 540.0 }
  expect dashcam(45.0, 0.0).project(center) == RoadPoint { ahead_mm: 1500, right_mm: 0 }
  expect dashcam(90.0, 0.0).project(center) == RoadPoint { ahead_mm: 0, right_mm: 0 }
  expect dashcam(-1.0, 0.0).project(center) is none
}

test "a clockwise roll turns the right of the frame toward the road" {
  expect dashcam(0.0, 90.0).project(Pixel { x: 1110.0, y: 540.0 })
    == RoadPoint { ahead_mm: 10_000, right_mm: 0 }
  expect dashcam(0.0, 5.0).project(Pixel { x: 1900.0, y: 530.0 }) is not none
  expect dashcam(0.0, 5.0).project(Pixel { x: 20.0, y: 550.0 }) is none
}

test "a pixel exactly on the horizon is rejected, whichever way the rotation rounds" {
  expect dashcam(0.0, 0.0).project(Pixel { x: 0.0, y: 540.0 }) is none
  expect dashcam(45.0, 0.0).project(Pixel { x: 0.0, y: -460.0 }) is none
  expect dashcam(0.0, 45.0).project(Pixel { x: 1060.0, y: 440.0 }) is none
  expect dashcam(0.0, 180.0).project(Pixel { x: each(0.0, 1920.0), y: 540.0 }) is none
}

test "the check in Camera.new passes at every pitch and roll" {
  for pitch in -90..=90 {
    for roll in -180..=180 {
      camera = dashcam(F64(pitch), F64(roll))
      expect is_rotation_to(camera.rotation, camera.calibration.road_axes())
    }
  }
}

test "a rotation doesn't pass for another pitch or roll" {
  (pitch, roll) = each((-6.0, 1.5), (6.0, -1.5), (1.5, 6.0), (6.000000001, 1.5), (6.0, 1.500000001))
  expect not is_rotation_to(
    dashcam(pitch, roll).rotation,
    dashcam(6.0, 1.5).calibration.road_axes(),
  )
}

// The model below uses plain trigonometry, and nothing from extra/space.

// Returns the pixel that's at (x, y) from the principal point until the camera is rolled.
fn rolled(x: F64, y: F64, calibration: Calibration) -> Pixel {
  roll = calibration.roll_clockwise_deg.to_radians()
  center = calibration.principal_point_px
  Pixel {
    x: center.x + x * roll.cos() + y * roll.sin(),
    y: center.y - x * roll.sin() + y * roll.cos(),
  }
}

// Returns the pixel that shows a point on the road, or none if it isn't in front of the lens.
fn photograph(point: RoadPoint, calibration: Calibration) -> Pixel? {
  pitch = calibration.pitch_down_deg.to_radians()
  depth = F64(point.ahead_mm) * pitch.cos() + calibration.height_mm * pitch.sin()
  drop = calibration.height_mm * pitch.cos() - F64(point.ahead_mm) * pitch.sin()
  if depth < 1.0 { return none }

  scale = calibration.focal_length_px / depth
  rolled(scale * F64(point.right_mm), scale * drop, calibration)
}

type Nearby = Int where -200_000 <= it <= 200_000

test "a point on the road is found again from its picture" (
  ahead_mm: Nearby,
  right_mm: Nearby,
  pitch: Pitch,
  roll: Roll,
) {
  point = RoadPoint { ahead_mm, right_mm }
  camera = dashcam(pitch, roll)
  if photograph(point, camera.calibration) is some(pixel) { expect camera.project(pixel) == point }
}

// Any camera that a van might carry. Far beyond these ranges, a pixel's own rounding moves its
// point by more than a millimeter, so a round trip couldn't be exact.
type RealHeight = F64 where 300.0 <= it <= 10_000.0
type RealFocalLength = F64 where 50.0 <= it <= 20_000.0
type RealCenter = F64 where -10_000.0 <= it <= 10_000.0

data RealCamera {
  height: RealHeight,
  pitch: Pitch,
  roll: Roll,
  focal_length: RealFocalLength,
  center_x: RealCenter,
  center_y: RealCenter,
}

fn RealCamera.calibration(self) -> Calibration {
  Calibration {
    height_mm: @height,
    pitch_down_deg: @pitch,
    roll_clockwise_deg: @roll,
    focal_length_px: @focal_length,
    principal_point_px: Pixel { x: @center_x, y: @center_y },
  }
}

// These keep a point's pixel within a Coordinate, even through the longest lens.
type OnThisRoad = Int where -20_000 <= it <= 20_000

test "a point is found again at any height, focal length and principal point" (
  real: RealCamera,
  ahead_mm: OnThisRoad,
  right_mm: OnThisRoad,
) {
  point = RoadPoint { ahead_mm, right_mm }
  if photograph(point, real.calibration()) is some(pixel) {
    expect Camera.new(real.calibration()).project(pixel) == point
  }
}

fn expect_horizon_divides_frame(camera: Camera) {
  calibration = camera.calibration
  horizon = -calibration.focal_length_px * calibration.pitch_down_deg.to_radians().tan()
  margin = calibration.focal_length_px * 1e-5
  for x in [-900.0, 0.0, 333.0] {
    for y in [horizon - 500.0, horizon - margin, horizon] {
      expect camera.project(rolled(x, y, calibration)) is none
    }

    expect camera.project(rolled(x, horizon + margin, calibration)) is not none
  }
}

test "the horizon divides the frame, at every pitch and roll" {
  for pitch in -89..=89 {
    for roll in -180..=180 by 5 { expect_horizon_divides_frame(dashcam(F64(pitch), F64(roll))) }
  }
}

// A camera that looks straight down or up has no horizon in its frame.
type Oblique = F64 where -89.0 <= it <= 89.0

test "the horizon divides the frame, at any height, focal length and principal point" (
  real: RealCamera,
  pitch: Oblique,
) {
  expect_horizon_divides_frame(Camera.new(RealCamera { ..real, pitch }.calibration()))
}

test "the highest camera can place the farthest pixel" {
  camera = Camera.new(Calibration {
    height_mm: 1e6,
    pitch_down_deg: 0.0,
    roll_clockwise_deg: 0.0,
    focal_length_px: 1e9,
    principal_point_px: Pixel { x: 0.0, y: 0.0 },
  })

  expect camera.project(Pixel { x: 0.0, y: 1.0001 }) is some(far)
    and far.ahead_mm > 999 * 10.pow(12)
}

test "no calibration and pixel cause a panic" (calibration: Calibration, pixel: Pixel) {
  _ = Camera.new(calibration).project(pixel)
}

import ./camera { Calibration }
import ./samples { dashcam }

fn box_of(left: F64, top: F64, right: F64, bottom: F64) -> PixelBox {
  PixelBox { left, top, right, bottom }
}

test "the length runs up the middle of the box, and the width along its bottom" {
  expect measure(dashcam(0.0, 0.0), box_of(1300.0, 690.0, 1500.0, 840.0))
    == Extent { length_mm: 5000, width_mm: 1000 }
}

test "each end is rounded before the difference is taken" {
  // The corners are 2.14 mm to the left and 6.43 mm to the right, so they're 8.57 mm apart.
  expect measure(dashcam(0.0, 0.0), box_of(959.0, 1200.0, 963.0, 1240.0)).width_mm == 8

  // The top is 3260.87 mm ahead and the bottom 3191.49 mm, so they're 69.38 mm apart.
  expect measure(dashcam(0.0, 0.0), box_of(900.0, 1000.0, 1020.0, 1010.0)).length_mm == 70
}

test "a camera that's upside down gives no negative size" {
  expect measure(dashcam(0.0, 180.0), box_of(910.0, 40.0, 1010.0, 165.0))
    == Extent { length_mm: 1000, width_mm: 400 }
}

test "a box may run from behind the camera to in front of it" {
  expect measure(dashcam(90.0, 0.0), box_of(860.0, 440.0, 1160.0, 840.0))
    == Extent { length_mm: 600, width_mm: 450 }
}

test "a box whose top is at or above the horizon has a width, but no length" {
  expect measure(dashcam(0.0, 0.0), box_of(910.0, each(540.0, 390.0, -1e9), 1010.0, 690.0))
    == Extent { length_mm: none, width_mm: 1000 }
  expect measure(dashcam(0.0, 0.0), box_of(910.0, 541.0, 1010.0, 690.0)).length_mm == 1_490_000
}

test "a roll can put either bottom corner in the sky, and then there's a length, but no width" {
  expect measure(dashcam(0.0, each(10.0, -10.0)), box_of(60.0, 640.0, 1860.0, 690.0))
    == Extent { length_mm: 5077, width_mm: none }
}

test "a box that's just a point on the road has a size of 0" (calibration: Calibration, at: Pixel) {
  camera = Camera.new(calibration)
  expected: Span? = if camera.project(at) is none { none } else { 0 }
  expect measure(camera, box_of(at.x, at.y, at.x, at.y))
    == Extent { length_mm: expected, width_mm: expected }
}

// Measures how much of the road a detection's box covers.
import ./camera { Camera, Pixel }
import ./pixel_box { PixelBox }

pub type Span = Int where it >= 0

// A span is none if either of its ends is at or above the horizon, and so isn't on the road.
pub data Extent { length_mm: Span?, width_mm: Span? }

fn length_mm(camera: Camera, box: PixelBox) -> Span? {
  top = try camera.project(box.top_center())
  bottom = try camera.project(box.bottom_center())
  (top.ahead_mm - bottom.ahead_mm).abs()
}

fn width_mm(camera: Camera, box: PixelBox) -> Span? {
  left = try camera.project(Pixel { x: box.left, y: box.bottom })
  right = try camera.project(Pixel { x: box.right, y: box.bottom })
  (right.right_mm - left.right_mm).abs()
}

spec fn is_gap(span: Span?, one_end: Int, other_end: Int) -> Bool {
  span is some(mm) and mm == max(one_end, other_end) - min(one_end, other_end)
}

spec fn is_in_sky(camera: Camera, pixel: Pixel) -> Bool {
  camera.calibration.true_sight_line(pixel).y >= 0.0
}

pub fn measure(camera: Camera, box: PixelBox) -> Extent {
  spec top = box.top_center()
  spec bottom = box.bottom_center()
  spec left = Pixel { x: box.left, y: box.bottom }
  spec right = Pixel { x: box.right, y: box.bottom }

  claim never panics
  claim if camera.project(top) is some(one) and camera.project(bottom) is some(other) {
    is_gap(result.length_mm, one.ahead_mm, other.ahead_mm)
  } else {
    result.length_mm is none
  }

  claim if camera.project(left) is some(one) and camera.project(right) is some(other) {
    is_gap(result.width_mm, one.right_mm, other.right_mm)
  } else {
    result.width_mm is none
  }

  // Nobody loads asphalt by a size that was measured to the sky.
  claim if is_in_sky(camera, top) or is_in_sky(camera, bottom) { result.length_mm is none }
  claim if is_in_sky(camera, left) or is_in_sky(camera, right) { result.width_mm is none }

  Extent { length_mm: length_mm(camera, box), width_mm: width_mm(camera, box) }
}

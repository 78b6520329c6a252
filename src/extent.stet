// Measures how much of the road a detection's box covers.
import ./camera { Camera, Pixel }
import ./survey { PixelBox }

pub type Span = Int where it >= 0

// A span is none if either of its ends is at or above the horizon, and so isn't on the road.
pub data Extent { length_mm: Span?, width_mm: Span? }

fn length_mm(camera: Camera, box: PixelBox) -> Span? {
  top = try camera.project(box.top_center())
  bottom = try camera.project(box.bottom_center())
  (top.ahead_mm - bottom.ahead_mm).abs()
}

fn width_mm(camera: Camera, box: PixelBox) -> Span? {
  left = try camera.project(Pixel { x: box.left, y: box.bottom })
  right = try camera.project(Pixel { x: box.right, y: box.bottom })
  (right.right_mm - left.right_mm).abs()
}

pub fn measure(camera: Camera, box: PixelBox) -> Extent {
  Extent { length_mm: length_mm(camera, box), width_mm: width_mm(camera, box) }
}

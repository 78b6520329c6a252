// The box that a detector draws around a defect, in the frame's pixels.
import ./camera { Coordinate, FrameSize, Pixel }

pub data PixelBox { left: Coordinate, top: Coordinate, right: Coordinate, bottom: Coordinate }

pub fn PixelBox.bottom_center(self) -> Pixel {
  claim never panics
  claim result.y == @bottom and ((result.x - @left) - (@right - result.x)).abs() <= 1e-5

  Pixel { x: (@left + @right) / 2.0, y: @bottom }
}

pub fn PixelBox.top_center(self) -> Pixel {
  claim never panics
  claim result.y == @top and ((result.x - @left) - (@right - result.x)).abs() <= 1e-5

  Pixel { ..@bottom_center(), y: @top }
}

pub fn PixelBox.is_cut_off(self, frame: FrameSize) -> Bool {
  @left <= 1.0 or @right >= F64(frame.width - 1) or @bottom >= F64(frame.height - 1)
}

// Puts the camera, the log and the lanes together, to find where a detection is on the road.
import ./camera { Camera, Coordinate, Pixel }
import ./chainage { Facing, Microseconds, Millimeters, Track }
import ./lanes { Lane }

pub data Survey {
  camera: Camera,
  camera_offset_mm: Millimeters,  // To the right of the lane line.
  track: Track,
  facing: Facing,
  lane_widths: List<lanes.Width>,
}

pub data PixelBox { left: Coordinate, top: Coordinate, right: Coordinate, bottom: Coordinate }

pub fn PixelBox.bottom_center(self) -> Pixel {
  claim never panics
  claim result.y == @bottom and ((result.x - @left) - (@right - result.x)).abs() <= 1e-5

  Pixel { x: (@left + @right) / 2.0, y: @bottom }
}

pub data Detection { frame: Text, time: Microseconds, box: PixelBox, label: Text }

pub data Place { chainage_mm: Int, offset_mm: Int, lane: Lane, ahead_mm: Int }

pub table Rejection | reason: Str {
  horizon           | "at or above the horizon"
  outside_log       | "its time is outside the log"
}

pub type Outcome = placed(Place) | rejected(Rejection)

pub fn Survey.locate(self, detection: Detection) -> Outcome {
  spec pixel = detection.box.bottom_center()
  spec seen = @camera.project(pixel)
  spec logged = @track.chainage_at(detection.time)

  claim never panics
  claim if @camera.sight_line(pixel).y >= 0.0 { result == :rejected(:horizon) }
  claim if @camera.calibration.true_sight_line(pixel).y >= 0.0 { result == :rejected(:horizon) }
  claim (result is :rejected(:horizon)) == (seen is none)
  claim (result is :placed(_)) == (seen is not none and logged is not none)
  claim if result is :placed(place) and seen is some(point) and logged is some(van) {
    place.ahead_mm == point.ahead_mm
      and place.chainage_mm - van == (if @facing is :increasing { 1 } else { -1 }) * point.ahead_mm
      and place.offset_mm == @camera_offset_mm + point.right_mm
      and place.lane == lanes.lane_at(@lane_widths, place.offset_mm)
  }

  point = @camera.project(detection.box.bottom_center()) else return :rejected(:horizon)
  camera_chainage = @track.chainage_at(detection.time) else return :rejected(:outside_log)
  chainage_mm = match @facing {
    :increasing => camera_chainage + point.ahead_mm
    :decreasing => camera_chainage - point.ahead_mm
  }

  offset_mm = @camera_offset_mm + point.right_mm
  lane = lanes.lane_at(@lane_widths, offset_mm)
  :placed(Place { chainage_mm, offset_mm, lane, ahead_mm: point.ahead_mm })
}

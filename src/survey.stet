// Puts the camera, the log and the lanes together, to find where a detection is on the road.
import ./camera { Camera, Distance }
import ./chainage { Facing, Microseconds, Millimeters, Track }
import ./lanes { Lane }
import ./pixel_box { PixelBox }

// How far ahead or behind a detection may be, in millimeters.
pub type MaxRange = Int where 1 <= it <= 1_000_000, "must be from 1 to 1000000"

pub data Survey {
  camera: Camera,
  camera_offset_mm: Millimeters,  // To the right of the lane line.
  track: Track,
  facing: Facing,
  lane_widths: List<lanes.Width>,
  max_range_mm: MaxRange? = none,
}

// Whether there's more than a pixel of the picture on each side of the box, and below it, so that
// the defect can't go on out of sight there. Without the frame's size, any box passes.
pub spec fn Survey.sees_whole(self, box: PixelBox) -> Bool {
  frame = @camera.calibration.frame_size_px else return true
  1.0 < box.left and box.right < F64(frame.width - 1) and box.bottom < F64(frame.height - 1)
}

pub data Detection { frame: Text, time: Microseconds, box: PixelBox, label: Text }

pub data Place { chainage_mm: Int, offset_mm: Int, lane: Lane, ahead_mm: Distance }

// Why a detection isn't placed.
pub table Rejection | reason: Str {
  horizon           | "at or above the horizon"
  outside_log       | "its time is outside the log"
  beyond_range      | "beyond the range limit"
  cut_off           | "cut off by the frame's edge"
}

pub type Outcome = placed(Place) | rejected(Rejection)

pub fn Survey.locate(self, detection: Detection) -> Outcome {
  spec pixel = detection.box.bottom_center()
  spec seen = @camera.project(pixel)
  spec logged = @track.chainage_at(detection.time)

  claim never panics
  claim if @camera.sight_line(pixel).y >= 0.0 { result == :rejected(:horizon) }
  claim if @camera.calibration.true_sight_line(pixel).y >= 0.0 { result == :rejected(:horizon) }
  claim (result is :rejected(:horizon)) == (seen is none)
  claim (result is :rejected(:outside_log)) == (seen is not none and logged is none)
  claim if seen is some(point) and logged is not none {
    if @max_range_mm is some(limit) and not (-limit <= point.ahead_mm <= limit) {
      result == :rejected(:beyond_range)
    } else if @sees_whole(detection.box) {
      result is :placed(_)
    } else {
      result == :rejected(:cut_off)
    }
  }

  // Every row and every sighting starts as a place from here.
  claim if result is :placed(_) { @sees_whole(detection.box) }

  claim if result is :placed(place) and seen is some(point) and logged is some(van) {
    place.ahead_mm == point.ahead_mm
      and place.chainage_mm - van == (if @facing is :increasing { 1 } else { -1 }) * point.ahead_mm
      and place.offset_mm == @camera_offset_mm + point.right_mm
      and place.lane == lanes.lane_at(@lane_widths, place.offset_mm)
  }

  point = @camera.project(detection.box.bottom_center()) else return :rejected(:horizon)
  camera_chainage = @track.chainage_at(detection.time) else return :rejected(:outside_log)
  if @max_range_mm is some(limit) and point.ahead_mm.abs() > limit {
    return :rejected(:beyond_range)
  }

  if @camera.calibration.frame_size_px is some(frame) and detection.box.is_cut_off(frame) {
    return :rejected(:cut_off)
  }

  chainage_mm = match @facing {
    :increasing => camera_chainage + point.ahead_mm
    :decreasing => camera_chainage - point.ahead_mm
  }

  offset_mm = @camera_offset_mm + point.right_mm
  lane = lanes.lane_at(@lane_widths, offset_mm)
  :placed(Place { chainage_mm, offset_mm, lane, ahead_mm: point.ahead_mm })
}

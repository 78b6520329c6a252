// Projects a pixel onto a flat road, through a pinhole camera.
//
// The axes are extra/space's: x is to the right, y is up, and the van drives toward -z.
import json { Json }
import vectors { Vec3, vec3 }
import extra/space

// From the top left of the frame. A box may stick out of the frame, so this can be negative.
pub type Coordinate = F64 where -1e9 <= it <= 1e9, "must be from -1e9 to 1e9"
pub data Pixel { x: Coordinate, y: Coordinate }

// These ranges are far beyond any dashcam. They keep every distance within an Int.
pub type Height = F64 where 0.0 < it <= 1e6, "must be above 0, and at most 1e6"
pub type FocalLength = F64 where 1.0 <= it <= 1e9, "must be from 1 to 1e9"
pub type Pitch = F64 where -90.0 <= it <= 90.0, "must be from -90 to 90"
pub type Roll = F64 where -180.0 <= it <= 180.0, "must be from -180 to 180"

pub data Calibration {
  height_mm: Height,
  pitch_down_deg: Pitch,
  roll_clockwise_deg: Roll,  // As seen from behind the camera.
  focal_length_px: FocalLength,
  principal_point_px: Pixel,
}

pub Calibration is Json

pub type Camera { calibration: Calibration, rotation: space.Quat<F64> }

pub fn Camera.new(calibration: Calibration) -> Camera {
  // The camera is pitched, and then rolled about its own line of sight. In extra/space, a positive
  // angle would tilt it up, and roll it counterclockwise.
  pitch = -calibration.pitch_down_deg.to_radians()
  roll = -calibration.roll_clockwise_deg.to_radians()
  Camera { calibration, rotation: space.Quat.from_euler(:yxz, 0.0, pitch, roll) }
}

// The direction in which a pixel looks, as a unit vector.
pub fn Camera.sight_line(self, pixel: Pixel) -> Vec3<F64> {
  center = @calibration.principal_point_px
  through_lens = vec3(pixel.x - center.x, center.y - pixel.y, -@calibration.focal_length_px)
  @rotation.rotate(through_lens).normalize() else panic("the focal length is at least 1")
}

// Rounding can tip a level sight line down by about 1e-16 radians, and it would then meet the road.
// So one that dips by no more than this counts as level. It's about a millionth of a pixel.
const level_tolerance = 1e-9

pub type Distance = Int where -2_000_000_000_000_000 <= it <= 2_000_000_000_000_000

// A point on the road, measured from the one that's under the camera.
pub data RoadPoint { ahead_mm: Distance, right_mm: Distance }

fn round_to_mm(distance: F64) -> Distance {
  distance.round().to_int(-2_000_000_000_000_000, 2_000_000_000_000_000)
    else panic("a distance is at most the height divided by level_tolerance")
}

// Returns none for a pixel at or above the horizon.
pub fn Camera.project(self, pixel: Pixel) -> RoadPoint? {
  claim if @sight_line(pixel).y >= 0.0 { result is none }
  claim if @sight_line(pixel).y < -1e-9 { result is not none }

  sight = @sight_line(pixel)
  if sight.y >= -level_tolerance { return none }

  reach = @calibration.height_mm / -sight.y
  RoadPoint { ahead_mm: round_to_mm(-sight.z * reach), right_mm: round_to_mm(sight.x * reach) }
}

// Projects a pixel onto a flat road, through a pinhole camera.
//
// The axes are extra/space's: x is to the right, y is up, and the van drives toward -z.
import json { Json }
import vectors { Vec3, vec3 }
import extra/space

// From the top left of the frame. A box may stick out of the frame, so this can be negative.
pub type Coordinate = F64 where -1e9 <= it <= 1e9, "must be from -1e9 to 1e9"
pub data Pixel { x: Coordinate, y: Coordinate }

// The least height keeps meters from passing for millimeters. Otherwise these ranges are far beyond
// any dashcam, and keep every distance within an Int.
pub type Height = F64 where 300.0 <= it <= 1e6, "must be from 300 to 1e6"
pub type FocalLength = F64 where 1.0 <= it <= 1e9, "must be from 1 to 1e9"
pub type Pitch = F64 where -90.0 <= it <= 90.0, "must be from -90 to 90"
pub type Roll = F64 where -180.0 <= it <= 180.0, "must be from -180 to 180"

pub type FrameSide = Int where 1 <= it <= 1_000_000, "must be from 1 to 1000000"
pub data FrameSize { width: FrameSide, height: FrameSide }

pub data Calibration {
  height_mm: Height,
  pitch_down_deg: Pitch,
  roll_clockwise_deg: Roll,  // As seen from behind the camera.
  focal_length_px: FocalLength,
  principal_point_px: Pixel,
  frame_size_px: FrameSize? = none,
}

// A script that couldn't find the frame's size may write null, and that shouldn't go unnoticed.
pub Calibration is Json { null_is_none = false }

// The road's directions, in the camera's own axes.
pub data RoadAxes { right: Vec3<F64>, up: Vec3<F64>, back: Vec3<F64> }

// What the pitch and the roll mean, by plain trigonometry. The rotation is judged by this, so don't
// build it from this.
pub fn Calibration.road_axes(self) -> RoadAxes {
  pitch = @pitch_down_deg.to_radians()
  roll = @roll_clockwise_deg.to_radians()
  RoadAxes {
    right: vec3(roll.cos(), roll.sin(), 0.0),
    up: vec3(-roll.sin() * pitch.cos(), roll.cos() * pitch.cos(), pitch.sin()),
    back: vec3(roll.sin() * pitch.sin(), -roll.cos() * pitch.sin(), pitch.cos()),
  }
}

// A direction that's given in the camera's axes, in the road's.
pub spec fn RoadAxes.resolve(self, direction: Vec3<F64>) -> Vec3<F64> {
  vec3(@right.dot(direction), @up.dot(direction), @back.dot(direction))
}

fn is_within(a: Vec3<F64>, b: Vec3<F64>, tolerance: F64) -> Bool {
  (a.x - b.x).abs() <= tolerance
    and (a.y - b.y).abs() <= tolerance
    and (a.z - b.z).abs() <= tolerance
}

fn is_small(v: Vec3<F64>, limit: F64) -> Bool {
  -limit <= v.x <= limit and -limit <= v.y <= limit and -limit <= v.z <= limit
}

// Whether the rotation takes each of the camera's axes where it should. The limits on size are what
// a proof about rounding starts from.
fn is_rotation_to(rotation: space.Quat<F64>, axes: RoadAxes) -> Bool {
  [x, y, z, w] = rotation.parts
  x.abs() <= 1.001
    and y.abs() <= 1.001
    and z.abs() <= 1.001
    and w.abs() <= 1.001
    and is_small(axes.right, 1.001)
    and is_small(axes.up, 1.001)
    and is_small(axes.back, 1.001)
    and is_within(
      rotation.rotate(vec3(1.0, 0.0, 0.0)),
      vec3(axes.right.x, axes.up.x, axes.back.x),
      1e-14,
    )
    and is_within(
      rotation.rotate(vec3(0.0, 1.0, 0.0)),
      vec3(axes.right.y, axes.up.y, axes.back.y),
      1e-14,
    )
    and is_within(
      rotation.rotate(vec3(0.0, 0.0, 1.0)),
      vec3(axes.right.z, axes.up.z, axes.back.z),
      1e-14,
    )
}

pub type Camera { pub readonly calibration: Calibration, rotation: space.Quat<F64> }
  claim is_rotation_to(@rotation, @calibration.road_axes())

pub fn Camera.new(calibration: Calibration) -> Camera {
  claim identical(result.calibration, calibration)

  // The camera is pitched, and then rolled about its own line of sight. In extra/space, a positive
  // angle would tilt it up, and roll it counterclockwise.
  pitch = -calibration.pitch_down_deg.to_radians()
  roll = -calibration.roll_clockwise_deg.to_radians()
  rotation = space.Quat.from_euler(:yxz, 0.0, pitch, roll)

  // The prover can't follow a sine, so this is checked here, once in a run.
  if not is_rotation_to(rotation, calibration.road_axes()) {
    panic("the rotation has the calibration's pitch and roll")
  }

  Camera { calibration, rotation }
}

// Where a pixel looks by plain trigonometry, without the rotation. The horizon is where y is 0.
pub spec fn Calibration.true_sight_line(self, pixel: Pixel) -> Vec3<F64> {
  ray = vec3(pixel.x - @principal_point_px.x, @principal_point_px.y - pixel.y, -@focal_length_px)
  @road_axes().resolve(ray / ray.length())
}

// The direction in which a pixel looks, as a unit vector.
pub fn Camera.sight_line(self, pixel: Pixel) -> Vec3<F64> {
  claim never panics
  claim is_within(result, @calibration.true_sight_line(pixel), 1e-12)
  claim is_small(result, 4.0)

  center = @calibration.principal_point_px
  through_lens = vec3(pixel.x - center.x, center.y - pixel.y, -@calibration.focal_length_px)
  direction = through_lens / through_lens.length()
  proof unit_vector_is_small(through_lens)
  proof rotation_follows_axes(@rotation, @calibration.road_axes(), direction)
  @rotation.rotate(direction)
}

// Rounding can tip a level sight line down by about 1e-16 radians, and it would then meet the road.
// So one that dips by no more than this counts as level. It's about a millionth of a pixel.
const level_tolerance = 1e-9

pub type Distance = Int where -5_000_000_000_000_000 <= it <= 5_000_000_000_000_000

// A point on the road, measured from the one that's under the camera.
pub data RoadPoint { ahead_mm: Distance, right_mm: Distance }

fn round_to_mm(distance: F64) -> Distance {
  require -4.5e15 <= distance <= 4.5e15
  claim never panics

  distance.round().to_int(-5_000_000_000_000_000, 5_000_000_000_000_000)
    else panic("a distance is at most the height divided by level_tolerance")
}

// Whether a distance is within half a millimeter of where a sight line meets the road, if the line
// goes `along` for each `dip` that it drops. The last term allows for the floats' own rounding.
pub spec fn is_at_road(distance: Distance, height: Height, along: F64, dip: F64) -> Bool {
  (F64(distance) * dip - height * along).abs() <= 0.5 * dip + 1e-13 * height
}

fn distance_to_road(height: Height, along: F64, dip: F64) -> Distance {
  require -4.0 <= along <= 4.0, level_tolerance < dip <= 4.0
  claim never panics
  claim is_at_road(result, height, along, dip)

  reach = height / dip
  prove 0.0 <= reach <= 1.1e15
  distance = along * reach
  prove -4.5e15 <= distance <= 4.5e15
  round_to_mm(distance)
}

// Returns none for a pixel at or above the horizon.
pub fn Camera.project(self, pixel: Pixel) -> RoadPoint? {
  spec truth = @calibration.true_sight_line(pixel)
  spec line = @sight_line(pixel)

  claim never panics
  claim if line.y >= 0.0 { result is none }
  claim if line.y < -1e-9 { result is not none }

  // That's the calibration's own horizon, and not just the rotation's.
  claim if truth.y >= 0.0 { result is none }
  claim if truth.y < -1.01e-9 { result is not none }

  claim if result is some(point) {
    is_at_road(point.ahead_mm, @calibration.height_mm, -line.z, -line.y)
      and is_at_road(point.right_mm, @calibration.height_mm, line.x, -line.y)
  }

  sight = @sight_line(pixel)
  proof horizon_survives_rounding(sight, truth)
  if sight.y >= -level_tolerance { return none }

  RoadPoint {
    ahead_mm: distance_to_road(@calibration.height_mm, -sight.z, -sight.y),
    right_mm: distance_to_road(@calibration.height_mm, sight.x, -sight.y),
  }
}

proof fn unit_vector_is_small(ray: Vec3<F64>) {
  require ray.x.abs() <= 2e9, ray.y.abs() <= 2e9, -1e9 <= ray.z <= -1.0
  claim is_small(ray / ray.length(), 1.001)
}

// A rotation that's right for each axis is right for every direction.
proof fn rotation_follows_axes(rotation: space.Quat<F64>, axes: RoadAxes, direction: Vec3<F64>) {
  require is_rotation_to(rotation, axes), is_small(direction, 1.001)
  claim is_within(rotation.rotate(direction), axes.resolve(direction), 1e-12)
  claim is_small(rotation.rotate(direction), 4.0)
}

// Rounding can't take a sight line across the tolerance.
proof fn horizon_survives_rounding(sight: Vec3<F64>, truth: Vec3<F64>) {
  require is_within(sight, truth, 1e-12), is_small(sight, 4.0)
  claim if truth.y >= 0.0 { sight.y >= -level_tolerance }
  claim if truth.y < -1.01e-9 { sight.y < -level_tolerance }
}

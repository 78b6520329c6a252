// A survey whose answers can be worked out by hand.
import ./camera { Calibration, Camera, Pixel }
import ./chainage { Fix, Track }
import ./survey { Detection, PixelBox, Survey }

// The camera is level, so a pixel that's 150 below the center is 10 m ahead, where a pixel is 10 mm
// wide. The van drives from chainage 1,000 m to 1,200 m in the first 10 seconds.
pub fn level_survey() -> Survey {
  var track = Track.new()
  track.add(Fix { time: 0, chainage: 1_000_000 })
  track.add(Fix { time: 10_000_000, chainage: 1_200_000 })
  camera = Camera.new(Calibration {
    height_mm: 1500.0,
    pitch_down_deg: 0.0,
    roll_clockwise_deg: 0.0,
    focal_length_px: 1000.0,
    principal_point_px: Pixel { x: 960.0, y: 540.0 },
  })

  Survey { camera, camera_offset_mm: 1800, track, facing: :increasing, lane_widths: [3600, 3000] }
}

// A detection whose box has its bottom center at (x, y).
pub fn pothole(frame: Str, seconds: Int, x: F64, y: F64) -> Detection {
  box = PixelBox { left: x - 30.0, top: y - 200.0, right: x + 30.0, bottom: y }
  Detection { frame, time: seconds * 1_000_000, box, label: "pothole" }
}

// Helpers that several modules' tests share, whose answers can be worked out by hand.
import ./camera { Calibration, Camera, Pixel }
import ./chainage { Fix, Track }
import ./pixel_box { PixelBox }
import ./survey { Detection, Survey }

// If it's level, a pixel that's 150 below the center is 10 m ahead, where a pixel is 10 mm wide.
pub fn dashcam(pitch: F64, roll: F64) -> Camera {
  Camera.new(Calibration {
    height_mm: 1500.0,
    pitch_down_deg: pitch,
    roll_clockwise_deg: roll,
    focal_length_px: 1000.0,
    principal_point_px: Pixel { x: 960.0, y: 540.0 },
  })
}

// The van drives from chainage 1,000 m to 1,200 m in the first 10 seconds.
pub fn level_survey() -> Survey {
  var track = Track.new()
  track.add(Fix { time: 0, chainage: 1_000_000 })
  track.add(Fix { time: 10_000_000, chainage: 1_200_000 })
  camera = dashcam(0.0, 0.0)
  Survey { camera, camera_offset_mm: 1800, track, facing: :increasing, lane_widths: [3600, 3000] }
}

// A detection whose box has its bottom center at (x, y).
pub fn pothole(frame: Str, seconds: Int, x: F64, y: F64) -> Detection {
  box = PixelBox { left: x - 30.0, top: y - 200.0, right: x + 30.0, bottom: y }
  Detection { frame, time: seconds * 1_000_000, box, label: "pothole" }
}

// Adds the frame's size to a calibration. Both are JSON.
pub fn with_frame_size(calibration: Str, size: Str = `{"width": 1920, "height": 1080}`) -> Text {
  calibration.replace(`"height_mm"`, "\"frame_size_px\": {size}, \"height_mm\"")
}

{
  "height_mm": 1400,
  "pitch_down_deg": 6,
  "roll_clockwise_deg": 1.5,
  "focal_length_px": 1100,
  "principal_point_px": {"x": 960, "y": 540},
  "frame_size_px": {"width": 1920, "height": 1080}
}

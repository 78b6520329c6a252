# Notes

## Open questions about the spec
None.

## Rules that must always hold
1. A pixel at or above the horizon is never placed on the road, and no size is measured from one.
2. Every detection is either counted in exactly one row, or rejected once with its frame and reason.
3. Chainage taken from the log between two timestamps lies between the chainages of those two
   timestamps, and none is made up for a time that the log doesn't cover.
4. A lateral offset is in exactly one lane, or on the shoulder, by the configured lane widths.
5. A defect is reported where the camera saw it, whichever way along the road the van was driving.
6. Wherever a valid log is cut off, the run is either refused, or every row that it prints has a
   chainage taken only from whole lines of that log.
7. No value that's given on the command line is silently dropped for another.
8. Two detections with the same frame are never merged.
9. No detection is merged into a row whose offset is more than `--merge` from its own, or whose
   chainage is farther from its own than `--merge` plus a tenth of its range, rounded down.
10. A merged row gives the place, lane, frame and size of its nearest sighting.
11. `--size` only adds its two columns. All the other cells, the order of the rows, and the rejections
    are just as they are without it.
12. A size is never negative.
13. When the frame's size is given, no row takes its place, its size or a sighting from a box that's
    cut off.
14. No chainage comes from a log that jumps from one row to the next, either way, by more than 100 m
    and at more than 100 m a second.
15. The case of a column's name never changes an answer.
16. A box whose bottom center is on the road isn't rejected for reaching the horizon. Its `length_mm`
    is empty if its top center is at or above the horizon, and its `width_mm` if either bottom corner
    is. The other cell is still filled in.

## Other rules that a user would notice
- A lane includes its left edge, so an offset on a boundary is in the lane to its right. The right
  edge of the last lane is on the shoulder.
- A line of sight that dips by 1e-9 radians or less counts as on the horizon, so that rounding can't
  put a horizon pixel on the road.
- A detection that's both above the horizon and outside the log is rejected for the horizon.
- Only the frame's time has to be within the log. The defect may be past the log's last chainage, and
  chainage may be negative.
- `--facing` always wins over the log, with no warning. If the log moves only the other way, the van
  was backing up, and a defect is still in front of the camera. A log can't tell backing up from driving
  the other way, so there's no warning either if a van only backs up and `--facing` isn't given.
- The roll is about the camera's own line of sight, after it's pitched.
- A jump makes the whole log invalid, even if no detection is near it in time. A row that's also no
  later than the one before is reported for its time.
- A gap in the log is interpolated across, however long it is.
- Times are rounded to microseconds, and distances to millimeters. The lane goes by the rounded offset.
- For a size, each end is rounded as a row's place is: from the camera, before the camera's offset is
  added. The difference is taken after that.
- Rejections keep the order of the detections, whatever their reasons. So do rows, without `--merge`.
- A detection that's beyond the range limit, and also above the horizon or outside the log, is rejected
  for the horizon or the log. One that's exactly at the limit is kept.
- Sightings are merged from the least range to the greatest, with equal ranges in the file's order. One
  that may join several defects joins the one whose differences in offset and chainage have the least
  sum, and in a tie the one that was started first.
- Merged rows at equal chainage come by rising offset, whichever way the camera faced, and then in the
  file's order of their starting sightings.
- Frames and labels are compared as text, so `7` and `07` are two frames, and `Crack` and `crack` are
  two labels. A frame's name is the same frame wherever it comes in the file, even at another time.
- A rejection is one line, and gives its frame as a JSON string. Control characters and direction marks
  are escaped there, so it reads back exactly.
- A box that sticks out of the frame is valid input, but one with `left > right` or `top > bottom`
  isn't. Nor is an empty `frame`, a CSV without its header, or a log without rows.
- One invalid row stops the run before anything is printed, and the message gives its line.
- A log's missing line ending is reported before any other fault in it, except text that isn't UTF-8.
  A last line of only spaces needs an ending too, and a CR alone isn't one.
- Unknown CSV columns are ignored, even if they share a name, but a column that's read may not come
  twice. An unknown name in the calibration is invalid.
- A `frame_size_px` of `null` is invalid, and so is a side that's written with a point, as in `1920.0`.
- Pitch is within ±90° and roll within ±180°. To keep the arithmetic in range, height is at most 1 km,
  focal length is from 1 to 1e9, pixels are within ±1e9, chainage and the camera's offset are within
  ±1e9 m, and times are within ±4e12 s.

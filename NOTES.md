# Notes

## Rules that must always hold
1. A pixel at or above the horizon is never placed on the road.
2. Every detection is either counted in exactly one row, or rejected once with its frame and reason.
3. Chainage taken from the log between two timestamps lies between the chainages of those two
   timestamps, and none is made up for a time that the log doesn't cover.
4. No chainage comes from a damaged log: neither from a line that was cut short, wherever the cut falls,
   nor from a log that jumps from one row to the next, either way, by more than 100 m and at more than
   100 m a second.
5. A lateral offset is in exactly one lane, or on the shoulder, by the configured lane widths.
6. A defect is reported where the camera saw it, whichever way along the road the van was driving.
7. A merged row gives the place, lane, frame and size of its nearest sighting. No two of its sightings
   have the same frame. Each one's offset is within `--merge` of the row's, and its chainage is within
   `--merge` plus a tenth of its own range, rounded down.
8. A size is never negative, and is never measured from a pixel at or above the horizon. `length_mm` is
   empty if the box's top center is there, and `width_mm` if either bottom corner is. The box keeps its
   row and its other cell, since `--size` changes no other cell, no row's order and no rejection.
9. When the frame's size is given, no row takes its place, its size or a sighting from a box that's
   cut off.
10. No value that's given on the command line is silently dropped for another.
11. The case of a column's name never changes an answer.

## Other rules that a user would notice
Placing a defect:
- A lane includes its left edge, so an offset on a boundary is in the lane to its right. The right
  edge of the last lane is on the shoulder.
- A line of sight that dips by 1e-9 radians or less counts as on the horizon, so that rounding can't
  put a horizon pixel on the road.
- The roll is about the camera's own line of sight, after it's pitched.
- Only the frame's time has to be within the log. The defect may be past the log's last chainage, and
  chainage may be negative.
- A distance from the camera is rounded to a millimeter before the camera's offset is added, for a place
  and for each end of a size. The lane goes by the rounded offset.

Merging:
- Sightings at equal ranges are taken in the file's order. The closest defect is the one whose
  differences in offset and chainage have the least sum, and in a tie the one that was started first.
- Rows at equal chainage come by rising offset, whichever way the camera faced, and then in the file's
  order of their starting sightings.

Reading and reporting:
- A box that sticks out of the frame is valid input, but one with `left > right` or `top > bottom`
  isn't. Nor is an empty `frame`, a CSV without its header, or a log without rows.
- Unknown CSV columns are ignored, even if they share a name. An unknown name in the calibration is
  invalid. So is a `frame_size_px` of `null`, or a side that's written with a point, as in `1920.0`.
- Pitch is within ±90° and roll within ±180°. To keep the arithmetic in range, height is at most 1 km,
  focal length is from 1 to 1e9, pixels are within ±1e9, chainage and the camera's offset are within
  ±1e9 m, and times are within ±4e12 s. Times are rounded to microseconds.
- One invalid row stops the run before anything is printed, even if no detection needs that row, and the
  message gives its line. A log's row that both jumps and is no later than the one before is reported
  for its time.
- A log's missing line ending is reported before any other fault in it, except text that isn't UTF-8.
  A last line of only spaces needs an ending too, and a CR alone isn't one.
- A rejection is one line, and gives its frame as a JSON string. Control characters and direction marks
  are escaped there, so it reads back exactly.

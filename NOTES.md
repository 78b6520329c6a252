# Notes

## Open questions about the spec
- **Which line is "the lane line", and where is the camera across the road?** The spec gives neither.
  It's the left edge of lane 1, lanes count up to the right, and the user gives the camera's offset
  from it. That offset holds for the whole run, so a lane change needs a run of its own.
- **Should a defect that's seen in several frames be one row?** Each detection gets its own row,
  since a row names one source frame, and the spec gives no rule for merging.
- **Is there a distance beyond which a detection is useless?** The spec only rejects the horizon, so
  a pixel just below it is placed, even kilometers ahead. Each row gives that distance.
- **Is everything outside the lanes "the shoulder"?** It is here, on both sides and however far out,
  since the spec has no third answer.

## Rules that must always hold
1. A pixel at or above the horizon is never placed on the road.
2. Every detection is accounted for: it gets one row, or one rejection with its frame and reason.
3. Chainage taken from the log between two timestamps lies between the chainages of those two
   timestamps, and none is made up for a time that the log doesn't cover.
4. A lateral offset is in exactly one lane, or on the shoulder, by the configured lane widths.
5. A defect is reported where the camera saw it, whichever way along the road the van was driving.

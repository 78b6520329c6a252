# Pavement Defect Locator

Turns the boxes that a detector draws on dashcam frames into places on the road. It projects the
bottom center of each box onto a flat road, and prints the defect's chainage, lateral offset and lane.

    $ stet build -o tmp/locate-defects
    $ tmp/locate-defects --camera sample/camera.json --log sample/log.csv \
      --lane 3650 --lane 3650 --camera-offset 1800 sample/detections.csv
    rejected: frame "57", pixel (730, 400): at or above the horizon
    chainage_m,offset_mm,lane,frame,ahead_m,label
    12013.567,1690,1,15,6.617,pothole
    12029.417,5357,2,42,9.837,crack
    12041.603,-940,shoulder,75,6.253,edge break

The rows go to standard output. A detection that's at or above the horizon, or whose time is outside the
log, goes to standard error.

`offset_mm` is measured to the right of the lane line, which is the left edge of lane 1 as the camera
sees it. Anything outside the lanes is `shoulder`, on either side and however far out. `ahead_m` is how
far the defect was in front of the camera, and the smaller it is, the more you can trust the row. Unless
you ask for a work list, each detection that's placed gets its own row, however far ahead it is, so a
defect that's seen in several frames has several rows. The road is taken to be straight and flat, with
the camera pointing along it, and the lens to have no distortion.

Frames and labels are written exactly as they were given, less any spaces around them, even if they
start with `=` or hold control characters. A spreadsheet would run one that starts with `=` as a
formula, so import those two columns as text.

## Give the frame's size
A defect that's leaving the picture gets a box that stops at the frame's edge, and so has the wrong
place and size. To have such boxes rejected, add `"frame_size_px": {"width": 1920, "height": 1080}` to
the calibration, as sample/camera.json does. Both are whole numbers from 1 to 1000000. If the hood hides
the road, give a smaller height, which ends where the hood starts, and leave the principal point as it is.

A detection is then rejected as `cut off by the frame's edge` if `left` is at most 1, `right` is at least
the width less 1, or `bottom` is at least the height less 1. That holds whatever the options, but the
horizon, the log and the range limit come first as reasons.

- Without the frame's size, no box counts as cut off. With `--merge`, a pothole then tends to come out
  too small, and a long defect gets several rows whose lengths overlap.
- With it, a defect that's never seen whole gets no row. Look for those among the rejections.
- The top doesn't count, so a box that runs off the top of the frame keeps its row, and is too short.

## A work list, with one row for each defect
Start with `--merge 1000 --max-range 10000`. This example also drops what was seen only once:

    $ tmp/locate-defects --camera sample/camera.json --log sample/log.csv \
      --lane 3650 --lane 3650 --camera-offset 1800 \
      --merge 1000 --max-range 10000 --min-sightings 2 sample/sightings.csv
    rejected: frame "3", pixel (951.5, 551): beyond the range limit
    rejected: frame "75", pixel (1067, 665): seen too few times
    chainage_m,offset_mm,lane,frame,ahead_m,label,sightings
    12013.596,1700,1,21,3.866,pothole,3
    12029.406,3551,1,51,5.566,crack,2

Its seven detections give two rows and two rejections.

A detection's range is its `ahead_m`, in millimeters and without any sign. A sighting is a detection
that's placed, within any range limit, and not cut off. MM and N are whole numbers from 1 to 1000000.

| Option | What it does |
|-|-|
| `--max-range MM` | Rejects a detection whose range is more than MM. It works with or without `--merge`. |
| `--merge MM` | Prints one row for each defect: the row of its nearest sighting, and how many it has. |
| `--min-sightings N` | Gives no row to a defect with fewer than N sightings, and rejects each of them. It needs `--merge`. |

Sightings are taken from the nearest to the farthest. Each joins the closest defect that it may, or else
starts one, whose place then never moves. It may join a defect that has the same label and nothing from
its frame yet, if their offsets differ by at most MM, and their chainages by at most MM plus a tenth of
its own range. Their lanes may differ. Rows come as a gang would reach them, driving the way the camera
faced, and rejections stay in the file's order.

Merging has its limits:
- Close defects that never share a frame may become one row.
- A defect whose label changes gets several rows. So does one that has two boxes in one frame.
- A defect that's seen only beyond the range limit gets no row.
- A sighting has to try each defect around it that shares its frame. Hundreds of boxes on one spot in
  every frame still take seconds, but tens of thousands under one frame's name are slow.

## Each defect's size
`--size` adds two columns at the end of the header and of each row, with or without `--merge`:

    $ tmp/locate-defects --camera sample/camera.json --log sample/log.csv \
      --lane 3650 --lane 3650 --camera-offset 1800 \
      --merge 1000 --max-range 10000 --min-sightings 2 --size sample/sightings.csv
    rejected: frame "3", pixel (951.5, 551): beyond the range limit
    rejected: frame "75", pixel (1067, 665): seen too few times
    chainage_m,offset_mm,lane,frame,ahead_m,label,sightings,length_mm,width_mm
    12013.596,1700,1,21,3.866,pothole,3,930,752
    12029.406,3551,1,51,5.566,crack,2,1283,719

The other cells, the order of the rows and the rejections stay as they were.

`length_mm` runs along the road, from the box's bottom center to its top center. `width_mm` runs across
it, from the bottom left corner to the bottom right. Each end is rounded to a millimeter first, and
neither has a sign. A merged row has the size of the sighting that gives its place, even if another was
larger. A defect that starts within `--max-range` and runs past it is measured in full.

This is the size of the box. A loose box overstates the defect, and one that the frame cuts off
understates it, so give the frame's size.

**An empty cell means that it couldn't be measured.** `length_mm` is empty if the box's top center is at
or above the horizon. `width_mm` is empty if a bottom corner is, which can happen with a rolled camera.
The row is still printed, so open its frame.

## What you supply
The files are UTF-8, and sample/ has an example of each. Pixels count from the top left of the frame.

| Argument | What it is |
|-|-|
| `--camera FILE` | JSON with `height_mm` (at least 300), `pitch_down_deg`, `roll_clockwise_deg` (seen from behind the camera), `focal_length_px`, `principal_point_px` (usually half the frame's width and height), and optionally `frame_size_px`. |
| `--log FILE` | A CSV with the columns `time_s` and `chainage_m`, which is the camera's own chainage. Each row is later than the one before. |
| `--lane MM` | A lane's width, at least 500. Give one for each lane, from left to right. |
| `--camera-offset MM` | How far the camera is to the right of the lane line. It holds for the whole run, so a lane change needs a run of its own. |
| `--facing increasing` or `decreasing` | How chainage runs in front of the camera. Without it, the van is taken to drive forward, so give it if the van was backing up, or if the log moves both ways or not at all. If the van turned around, split the log there instead. |
| `DETECTIONS` | A CSV with the columns `frame`, `time_s` (on the log's clock), `left`, `top`, `right`, `bottom`, and optionally `label`. `-` reads standard input. |

In both CSV files, a column's name matches whatever the case of its letters A to Z, so `label` beside
`Label` is a column that comes twice, which is invalid. Cells are compared exactly.

The least height and width are there to catch meters that were given for millimeters. Nothing catches
that in `--camera-offset`, `--merge` or `--max-range`.

Only `--lane` may be repeated. Any other option that's given twice is a wrong option, even with the same
value, and no file is read.

The log's last line has to have a line ending (LF or CRLF), even if it looks whole, since a logger that
stops in the middle of `3,12000` can leave `3,120`. Otherwise the log is invalid, and the message gives
the line: delete it, or end it if it's whole. Empty lines after the last row are fine. The calibration
and the detections need no final line ending.

A log is also invalid where chainage jumps from one row to the next, either way, by more than 100 m and
at more than 100 m a second, as when a logger writes `0,0` before it has a fix. That goes by the times
and chainages once they're rounded to microseconds and millimeters, and exactly 100 of either is fine.
The message gives the later row's line, though the earlier row may be the wrong one. `--facing` doesn't
excuse a jump. If the road's own chainage starts again there, split the log.

The exit code is 0 even if some detections were rejected. It's 1 for invalid input, 2 for a wrong
option or a file that can't be read, and 3 if output was lost. If the reader of the rows stops early, as
`head` does, it's 141.

## Limits that come with no warning
- **A cut-off file of detections isn't noticed,** unless what's left of its last row is invalid. A time
  that's cut from `2.9` to `2.` misplaces that defect, and a label that's cut short gives it another row.
- **`--facing` is obeyed even if the log contradicts it.** The wrong one puts every defect on the wrong
  side of the van along the road. Once it's given, a turn in the log isn't noticed either.
- **A gap in the log is bridged at a steady speed, however long it is.** A defect that was seen during
  the gap could really be anywhere along it. A wrong row isn't noticed unless it makes a jump.
- **Near the horizon, places and sizes have no cap,** and a pixel covers many meters. `--max-range`
  rejects a far place, but a near box whose top is just under the horizon can be kilometers long.
- **A frame is known only by its name.** If the numbers restart with each clip, `--merge` can give one
  defect several rows, so put the clip in the name too. If `frame` is only the video's name, none of that
  video's detections merge with each other.
- **Sizes need a camera that's roughly upright.** The more it's rolled, the less a box's height runs
  along the road. On its side, with a roll of 90, every length is 0.

## What's proved, and what's only tested
The proofs start from the camera, log, detections and settings that the program holds once it has read
them, and end where the text is handed to the system. That these match your files and options is only
tested.

Proved:
- A detection is located by one pixel, the bottom center of its box. If that's at or above the horizon,
  it's rejected, and never placed.
- A pixel below the horizon (by more than 1.01e-9 radians) is placed, if its time is in the log, it's
  within any range limit and its box isn't cut off. Otherwise it's rejected for the first of those that
  it fails.
- When the frame's size is given, no row takes its place, its size or a sighting from a box that's
  within a pixel of the frame's left, right or bottom edge, or past it.
- A defect is within half a millimeter of where the pixel's line of sight meets the road, both ahead and
  across, or a hair more near the horizon. That line is within 1e-12 of what plain trigonometry gives.
- Chainage taken from the log between two timestamps lies between their chainages, and is within half
  a millimeter of where a steady speed would put it. Every time that the log covers has a chainage, and
  no other time does.
- The log that chainage is taken from never jumps by more than 100 m and at more than 100 m a second.
  That a file with a jump is refused as a whole is only tested.
- An offset is in exactly one lane, by the lane widths, or else it's outside them all and is on the
  shoulder.
- A defect's chainage is the camera's, moved by the distance ahead in the direction that the camera
  faces. That's `--facing` if you give it, and otherwise the one way that the log moves. Its offset is
  the camera's plus the distance across, and its lane is the one that its offset is in.
- Without `--merge`, a run that succeeds prints each detection exactly once, in order: as a row with its
  own place, frame and label, or as a rejection with its own reason.
- With `--merge`, in a run that succeeds:
  - Each detection is either counted in exactly one row, or rejected once, in order, with its own
    reason. A row's `sightings` is the number that are counted in it.
  - No two of a row's sightings have the same frame. Each has the row's label, and is no farther from
    the row's place than `--merge` allows.
  - A row has the place, lane and frame of its nearest sighting, or of the first in the file if several
    are as near.
  - A sighting is rejected as seen too few times if, and only if, its defect was given fewer sightings
    than `--min-sightings`. That a defect is given all the sightings that it should have is only tested.
  - The rows are in driving order.
- With `--size`, the header and each row end in two more cells, and all of the above still holds:
  - They're the length and width of the row's own box, or with `--merge`, of the sighting that gives its
    place. Each is the difference between its two ends, which are projected and rounded as a place is.
  - A size is never negative, and is never measured from a pixel at or above the horizon. Its cell is
    empty if, and only if, one of its ends isn't on the road.
  - Without `--merge`, all else that's printed is the same as without `--size`.
- A frame's name can't break a rejection's line with a line feed or a carriage return.
- Locating a detection never crashes, and nor does measuring it.

Checked at run time:
- The camera's rotation agrees with the formulas that say what pitch and roll mean
  (`Calibration.road_axes` and `Calibration.true_sight_line`). Each run checks that once, and would stop
  before it printed anything. What's proved about the horizon, places and sizes rests on that check.
- The numbers that you supply are in range, as they're read.

Only tested:
- That those formulas are right and that check passes, by simulating pictures of known points and of
  the horizon with many cameras.
- Reading the files: that valid ones are accepted, that each row becomes one detection with the same
  values, and that an invalid row is named by its line.
- That the case of a column's name never changes an answer.
- That a log with a jump stops the run, and that its message gives the line.
- That wherever a log is cut off, the run is refused, or takes its chainages only from whole lines.
- Reading the options: that `--facing`, `--lane`, `--camera-offset` and `--max-range` are passed on as
  you gave them, that valid options are accepted, and that only `--lane` may be given twice.
- The exit codes.
- That a sighting joins a defect whenever it may, and joins the closest, by comparison with a slow model
  of the rules. So it isn't proved that a defect gets just one row, or that `--min-sightings` keeps every
  defect that it should.
- That merging doesn't crash, and that `--size` doesn't change which sightings are merged.
- That a rejection shows the right frame and pixel, and escapes other control characters and line
  separators too.
- That with the frame's size, potholes and long cracks on a simulated drive each get one row, with their
  true chainage and length.
- The examples above, as they're written here.
- The whole program, on a simulated ten-hour survey of a million detections. That takes about a second
  and 250 MB. Merging a million, with a ten-minute stop, takes about two seconds and 310 MB. If few of
  them merge, it's about four seconds and 450 MB. `--size` adds less than a second, and no memory.

# Pavement Defect Locator

This command is for road maintenance crews. A survey van films the road with a dashcam, and a detector
draws a box around each pothole or crack in the video's frames. The command turns those boxes into a
work list, which tells a repair gang where on the road each defect is.

A place is given by its chainage and its offset. **Chainage** is the distance along the road from a fixed
starting point, so chainage 12013.596 is just over 12 km from it. The **offset** is the distance across
the road, to the right of the lane line, which is the left edge of lane 1 as the camera sees it.

## Make a work list
You need three files, and sample/ has an example of each. The first is the camera's calibration, which
says how it's mounted on the van:

    $ cat sample/camera.json
    {
      "height_mm": 1400,
      "pitch_down_deg": 6,
      "roll_clockwise_deg": 1.5,
      "focal_length_px": 1100,
      "principal_point_px": {"x": 960, "y": 540},
      "frame_size_px": {"width": 1920, "height": 1080}
    }

The second is the van's log, which gives the camera's chainage in meters at each time in seconds:

    $ cat sample/log.csv
    time_s,chainage_m
    0,12000
    1,12013.9
    2,12028.1
    3,12042.6

The third has the detections. Each is one box in one frame, so a defect has several as the van nears it:

    $ cat sample/sightings.csv
    frame,time_s,left,top,right,bottom,label
    3,0.1,919,528,984,551,pothole
    9,0.3,907,558,992,587,pothole
    15,0.5,887,612,1007,654,pothole
    21,0.7,836,740,1043,813,pothole
    45,1.5,1160,567,1255,600,crack
    51,1.7,1231,638,1375,688,crack
    75,2.5,1003,620,1131,665,pothole

Build the command and run it. This road has two lanes of 3650 mm, and the camera is 1800 mm to the right
of the lane line. `--merge 1000` joins the detections of one defect, if they're within about a meter, and
`--max-range 10000` leaves out those that are more than 10 m away. Both are good values to start with.
This example also drops any defect that was seen only once.

    $ stet build -o tmp/locate-defects
    $ tmp/locate-defects --camera sample/camera.json --log sample/log.csv \
        --lane 3650 --lane 3650 --camera-offset 1800 \
        --merge 1000 --max-range 10000 --min-sightings 2 sample/sightings.csv
    rejected: frame "3", pixel (951.5, 551): beyond the range limit
    rejected: frame "75", pixel (1067, 665): seen too few times
    chainage_m,offset_mm,lane,frame,ahead_m,label,sightings
    12013.596,1700,1,21,3.866,pothole,3
    12029.406,3551,1,51,5.566,crack,2

The seven detections show one pothole and one crack, and two of them were rejected. The rows go to
standard output, in the order that a gang would reach them, driving the way the camera faced. The
rejections go to standard error, in the file's order.

| Column | What it says |
|-|-|
| `chainage_m`, `offset_mm` | Where the bottom center of the box is on the road. |
| `lane` | The lane's number, counted from the left, or `shoulder` for anything outside the lanes. |
| `frame`, `label` | The frame that saw the defect from nearest, and what the detector called it. |
| `ahead_m` | How far the defect was in front of the camera. The smaller it is, the more you can trust the row. |
| `sightings` | How many detections were merged into the row. |

A detection that isn't counted in a row is rejected, for the first of these reasons that applies:

| Reason | What it means |
|-|-|
| `at or above the horizon` | The bottom center of the box isn't on the road. |
| `its time is outside the log` | The log doesn't say where the van was. |
| `beyond the range limit` | Its range, which is `ahead_m` in millimeters and without any sign, is more than `--max-range`. |
| `cut off by the frame's edge` | The defect was leaving the picture, so the box has the wrong place and size. |
| `seen too few times` | Its defect has fewer sightings than `--min-sightings`. |

### How detections are merged
A sighting is a detection that none of the first four reasons rejects. Sightings are taken from the
nearest to the farthest. Each joins the closest defect that it may, or else starts one, whose place then
never moves. It may join a defect that has the same label and nothing from its frame yet, if their
offsets differ by at most `--merge`, and their chainages by at most `--merge` plus a tenth of its own
range. Their lanes may differ.

## Add each defect's size
`--size` adds two columns, with or without `--merge`, and changes nothing else:

    $ tmp/locate-defects --camera sample/camera.json --log sample/log.csv \
        --lane 3650 --lane 3650 --camera-offset 1800 \
        --merge 1000 --max-range 10000 --min-sightings 2 --size sample/sightings.csv
    rejected: frame "3", pixel (951.5, 551): beyond the range limit
    rejected: frame "75", pixel (1067, 665): seen too few times
    chainage_m,offset_mm,lane,frame,ahead_m,label,sightings,length_mm,width_mm
    12013.596,1700,1,21,3.866,pothole,3,930,752
    12029.406,3551,1,51,5.566,crack,2,1283,719

`length_mm` runs along the road, from the box's bottom center to its top center. `width_mm` runs across
it, from the bottom left corner to the bottom right. Each end is rounded to a millimeter first, and
neither has a sign. A merged row has the size of the sighting that gives its place, even if another was
larger. A defect that starts within `--max-range` and runs past it is measured in full.

**An empty cell means that it couldn't be measured.** `length_mm` is empty if the box's top center is at
or above the horizon. `width_mm` is empty if a bottom corner is, which can happen with a rolled camera.
The row is still printed, so open its frame.

## List every detection
Without `--merge`, each detection that's placed gets its own row, in the file's order, so a defect that's
seen in several frames has several rows. Without `--max-range`, it's placed however far ahead it is.

    $ tmp/locate-defects --camera sample/camera.json --log sample/log.csv \
        --lane 3650 --lane 3650 --camera-offset 1800 sample/detections.csv
    rejected: frame "57", pixel (730, 400): at or above the horizon
    chainage_m,offset_mm,lane,frame,ahead_m,label
    12013.567,1690,1,15,6.617,pothole
    12029.417,5357,2,42,9.837,crack
    12041.603,-940,shoulder,75,6.253,edge break

## Options
The first five are required.

| Argument | What it does |
|-|-|
| `DETECTIONS` | Names the file of detections, or is `-` to read them from standard input. |
| `--camera FILE` | Names the calibration. |
| `--log FILE` | Names the log. |
| `--lane MM` | Gives a lane's width, which is at least 500. Give one for each lane, from left to right. |
| `--camera-offset MM` | Says how far the camera is to the right of the lane line. |
| `--facing increasing` or `decreasing` | Says how chainage runs in front of the camera. Without it, the van is taken to drive forward, so give it if the van was backing up, or if the log moves both ways or not at all. |
| `--merge MM` | Prints a work list, in which each row stands for a defect's sightings. |
| `--max-range MM` | Rejects a detection whose range is more than MM. It works with or without `--merge`. |
| `--min-sightings N` | Gives no row to a defect with fewer than N sightings, and rejects each of them. It needs `--merge`. |
| `--size` | Adds each row's length and width. |

`--merge`, `--max-range` and `--min-sightings` take whole numbers from 1 to 1000000. Only `--lane` may be
repeated. Any other option that's given twice is a wrong option, even with the same value, and no file
is read.

The exit code is 0 even if some detections were rejected. It's 1 for invalid input, 2 for a wrong
option or a file that can't be read, and 3 if output was lost. If the reader of the rows stops early, as
`head` does, it's 141.

## What the files must hold
The files are UTF-8, and pixels count from the top left of the frame. In both CSV files, a column's name
matches whatever the case of its letters A to Z, so `label` beside `Label` is a column that comes twice,
which is invalid.

**The calibration** needs every name in the example except `frame_size_px`. The height is at least
300 mm, the roll is as seen from behind the camera, and the principal point is usually half the frame's
width and height.

Give `frame_size_px` too, as two whole numbers from 1 to 1000000, so that boxes that are cut off can be
rejected. Whatever the options, a box is then cut off if `left` is at most 1, `right` is at least the
width less 1, or `bottom` is at least the height less 1. If the hood hides the road, give a smaller
height, which ends where the hood starts, and leave the principal point as it is.

**The detections** need every column in the example except `label`. Their times are on the log's clock.

**The log** needs each row to be later than the one before. It's also invalid in two other cases:
- Its last line has no line ending (LF or CRLF), even if it looks whole, since a logger that stops in the
  middle of `3,12000` can leave `3,120`. The message gives the line: delete it, or end it if it's whole.
  Empty lines after the last row are fine, and the other two files need no final line ending.
- Its chainage jumps from one row to the next, either way, by more than 100 m and at more than 100 m a
  second, as when a logger writes `0,0` before it has a fix. That goes by the times and chainages once
  they're rounded to microseconds and millimeters, and exactly 100 of either is fine. The message gives
  the later row's line, though the earlier row may be the wrong one. `--facing` doesn't excuse a jump.

## Limits
Most of these come with no warning.

### The road and the drive
- The road is taken to be straight and flat, with the camera pointing along it, and the lens to have no
  distortion.
- Anything outside the lanes is `shoulder`, on either side and however far out.
- `--camera-offset` holds for the whole run, so a lane change needs a run of its own.
- Split the log where the van turns around. Split it too where the road's own chainage starts again,
  since that can count as a jump.
- `--facing` is obeyed even if the log contradicts it. The wrong one puts every defect on the wrong side
  of the van along the road, and so does leaving it out if the van only backed up. Once it's given, a
  turn in the log isn't noticed either.
- A gap in the log is bridged at a steady speed, however long it is. A defect that was seen during the
  gap could really be anywhere along it.

### Mistakes that aren't caught
- A wrong row in the log isn't noticed unless it makes a jump.
- A file of detections that was cut short isn't noticed, unless what's left of its last row is invalid. A
  time that's cut from `2.9` to `2.` misplaces that defect, and a label that's cut gives it another row.
- The least height and lane width catch meters that were given for millimeters. Nothing catches that in
  `--camera-offset`, `--merge` or `--max-range`.
- Frames and labels are written exactly as they were given, less any spaces around them, even if they
  start with `=` or hold control characters. A spreadsheet would run one that starts with `=` as a
  formula, so import those two columns as text.

### Boxes and sizes
- A size is that of the box. A loose box overstates the defect, and one that's cut off understates it.
- Without the frame's size, no box counts as cut off. With `--merge`, a pothole then tends to come out
  too small, and a long defect gets several rows whose lengths overlap.
- With the frame's size, a defect that's never seen whole gets no row. Look for those among the
  rejections.
- The frame's top doesn't count, so a box that runs off it keeps its row, and is too short.
- Near the horizon, places and sizes have no cap, and a pixel covers many meters. `--max-range` rejects a
  far place, but a near box whose top is just under the horizon can be kilometers long.
- Sizes need a camera that's roughly upright. The more it's rolled, the less a box's height runs along
  the road. On its side, with a roll of 90, every length is 0.

### Merging
- Close defects that never share a frame may become one row.
- A defect whose label changes gets several rows. So does one that has two boxes in one frame.
- A defect that's seen only beyond the range limit gets no row.
- Frames and labels are compared exactly, as text, so `7` and `07` are two frames, and `Crack` and
  `crack` are two labels.
- A frame is known only by its name, whatever its time. If the numbers restart with each clip, one defect
  can get several rows, so put the clip in the name too. If `frame` is only the video's name, none of
  that video's detections merge with each other.

### Speed
- A million detections take about a second and 250 MB. Merging them takes about two seconds and 310 MB,
  or four seconds and 450 MB if few of them merge. `--size` adds less than a second, and no memory.
- A sighting has to try each defect around it that shares its frame. Hundreds of boxes on one spot in
  every frame still take seconds, but tens of thousands under one frame's name are slow.

## What's proved, and what's only tested
Stet's compiler proves the claims in the code for every input, while a test only tries some inputs. The
proofs start once the program has read your files and options, and end where it hands over the text to
be printed. **That it reads them correctly is only tested.**

### Proved
- **No detection is lost or counted twice.** In a run that succeeds, each is counted in exactly one
  row, or is rejected once with its own reason. Without `--merge`, each row has its own detection's
  place, frame and label.
- **Nothing in the sky is put on the road.** No place or size comes from a pixel at or above the
  horizon. Nor is a good detection turned away: if the bottom center of its box is below the horizon by
  more than 1.01e-9 radians, it's placed, so long as it's in the log, in range and not cut off.
- **A defect is where the camera saw it,** at the bottom center of its box, on a flat road. Its
  distances ahead and across are right to half a millimeter, or a hair more near the horizon, for a
  line of sight that's within 1e-12 of what plain trigonometry gives. They're counted from the camera's
  own place, in the direction that `--facing` gives, or else the one way that the log moves.
- **Chainage isn't made up.** Between two rows of the log, the camera's chainage lies between theirs,
  and within half a millimeter of where a steady speed would put it. A time outside the log gets none,
  and the log that's used has no jump. That a file with a jump is refused as a whole is only tested.
- **A defect is in just one lane,** which is the one that its offset is in, or else it's on the
  shoulder.
- **A box that's cut off is never used,** for a place, a size or a sighting, if the frame's size is
  given.
- **Only sightings that could be one defect are merged.** Those in a row have one label, come from
  different frames, and are as close to the row's place as `--merge` demands. The row gives the nearest
  of them, or the first in the file if several are as near, and their true number. A defect is dropped
  just when it was given fewer than `--min-sightings`. That it's given all it should be is only tested.
- **The order is right.** A work list is in driving order. Other rows, and rejections, are in the
  file's.
- **A size is that of the row's own box,** measured as described above. It's never negative, and its
  cell is empty just when one of its ends isn't on the road. Without `--merge`, `--size` changes
  nothing else.
- **Placing and measuring a detection never crash.**

### Checked on every run
- The camera's rotation agrees with the formulas that say what pitch and roll mean
  (`Calibration.road_axes` and `Calibration.true_sight_line`). If it didn't, the run would stop before it
  printed anything. What's proved about the horizon, places and sizes rests on that check.
- The numbers that you supply are in range.

### Only tested
- **It isn't proved that a defect gets just one row,** or that `--min-sightings` keeps every defect that
  it should. A test compares merging with a slow model of the rules, to see that a sighting joins a defect
  whenever it may, and joins the closest. Tests also check that merging doesn't crash, and that `--size`
  doesn't change what's merged.
- The formulas for pitch and roll, and the check on them, are tested on simulated pictures of known
  points and of the horizon, from many cameras.
- Tests check that valid files are accepted, that each row is read with its own values, that the case of
  a column's name changes nothing, and that an invalid row is named by its line.
- Tests check that a log with a jump stops the run, and that wherever a log is cut short, the run is
  refused or takes its chainages only from whole lines.
- Tests check that options are accepted and passed on as you gave them, that only `--lane` may be given
  twice, and that the exit codes are right.
- Tests check that a rejection shows the right frame and pixel. It's proved that a frame's name can't
  put a line feed or a carriage return in it, but escaping other control characters is only tested.
- The whole program is run on simulated surveys: ten hours with a million detections, a million to merge
  with a ten-minute stop, and a drive past potholes and long cracks that the frame cuts off, each of
  which has to get one row with its true chainage and length.
- The examples on this page are run, and have to print what's shown.

To run all of that, use `stet prove --thorough` and then `stet test --thorough --scripts`. NOTES.md has
the rules that a change must keep, and the finer points that this page leaves out.

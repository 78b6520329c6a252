# Reviews

## 2027-01-07, of be6683c
**No bug found.**

What I tried, on the built program:
- 5,000 random surveys, with any pitch and roll and every mix of options, against a separate model of
  README.md and NOTES.md. All but 48 agreed exactly. Those had the camera pointing straight down and a
  distance of just half a millimeter over, which may round either way.
- About 130 odd files and command lines: byte-order marks, line endings, repeated and unknown columns,
  quotes, control characters, odd numbers, the limits, and options given twice. Also 825 cameras, most
  at awkward angles, none of which tripped the check on the rotation.
- Files cut short, the same content twice, a link, slow, closed and full pipes, a full disk, and piping
  the program into itself.
- Merging a million detections, driving and parked, with `--merge` from 1 to 1000000. Each took under
  5 s, except 900 boxes on one spot in every frame, which took 11 s.

### For the owner to decide
README.md or NOTES.md allows each of these, but each could hurt a user. All exit with 0 and give no
warning. They use the camera, log and lanes of README.md's first example, unless they say otherwise.

1. **A cut-off file of detections can misplace a defect.** With `time_s` as the last column, the row
   `15,880,600,1010,655,2.9` cut to `…,2.` gives chainage 12034.717 in place of 12047.767. A label
   that's cut to `poth` gives one pothole two rows under `--merge`. Should it be refused, as a log is?
2. **A `--facing` that contradicts the log is obeyed.** `--facing decreasing` moves frame 15's pothole
   from 12013.567 to 12000.333. And one 10 mm step back in a log makes `--facing` compulsory, after
   which a real turn goes unnoticed too. Should there be a warning?
3. **A gap in the log is bridged, however long.** With the rows `1,12014` and `3600,30000`, a frame at
   1800 s is placed at 21011.118, though it could be anywhere in those 18 km. Should there be a limit?
4. **A column named `Label` is ignored as unknown,** so every label is empty. With `--merge 1000`, a
   crack at `15,0.5,887,612,1007,654` and a pothole at `21,0.7,836,740,1043,813` then become one row,
   where `label` gives two. Should a name that differs only in case be refused?
5. **Near the horizon, sizes and places are absurd.** The box `930,425,990,655` is 6.6 m ahead, so no
   usual `--max-range` stops it, and its `length_mm` is 2373758. With its top at 420, the cell is empty.
   Without `--max-range`, the box `0,420,1000,440` is on the `shoulder`, 177 m to the left. Should
   there be a cap?
6. **Frame numbers that restart with each clip split a defect.** A van that's parked at one pothole for
   three clips, each with frames 0 to 1799, gets three identical rows under `--merge`. Should a frame be
   known by its name and its time? If `frame` holds only the video's name, nothing merges, and 50,000
   boxes on one spot take 23 s.

## 2027-01-07, of 2a8bf75
**No bug found.**

What I tried on the built program, looking where the review above didn't:
- Simulated drives past defects of known place and size, with each box cut off at the edges of a
  1920 x 1080 frame, as a detector's would be. That gave 7 and 8 below. With only whole boxes, each of
  2,400 potholes got one row, within 25 mm of its true chainage.
- About 110 more files and command lines: numbers in other notations, cells such as `NULL` and `#x`,
  repeated names in the calibration, repeated columns after a byte-order mark or with line breaks,
  shortened options, and values in the wrong unit.
- Closed and non-blocking streams, sockets, a limit on file size, signals while reading and printing,
  a file name that isn't UTF-8, and input and output that stall for two minutes. No run that was cut
  short exited with 0.
- Size and speed: 4.5 GB of detections, 100,000 columns, 50 MB cells, a log of 7 million rows, and
  merges near the horizon, at a crawl, and with a million labels. Each took under 8 s. A ten-minute stop
  with 300 boxes in every frame, which is 5.4 million, took 16 s.

### For the owner to decide
As above, each follows the rules as they're written, exits with 0 and gives no warning. Each uses the
camera, log and lanes of README.md's first example. 7 and 8 add `--merge 1000 --max-range 10000 --size`.

7. **A merged row tends to take its size from a box that the frame cuts off.** The nearest sighting is
   usually one of the last, when the defect is leaving the picture. README.md warns of cut-off boxes, but
   not that `--merge` picks them, so this happens on an ordinary survey with the suggested options.
   - A 600 x 600 mm pothole gives `15,0.5,1157,938,1488,1076` and then `16,0.533,1194,1033,1617,1080`.
     The first is whole and measures 621 x 695, but the row says 177 x 877.
   - One in lane 2 gives `9,0.3,1619,683,1832,718` and then `12,0.4,1838,769,1920,832`. The first
     measures 623 x 895, but the row says 616 x 253, and its offset moves from 5214 to 4772.
   - For 200 such potholes straight ahead, at 14 m/s and 30 frames a second, the median length was
     402 mm and the least was 166. With only whole boxes, all were from 626 to 640.

   Should the size come from the nearest box that's whole? The tool would need the frame's size.
8. **A long defect gets several rows, whose lengths overlap.** Once its near end is out of the frame,
   its box's bottom moves along with the van. A 2 m pothole gives `15,0.5,724,792,1227,1080` and then
   `18,0.6,416,974,1584,1080`, which are two rows, of 1858 x 1079 and 456 x 2503. A 10 m crack gave seven
   rows, whose lengths add up to 32 m. README.md's limits of merging don't name this. Should a box that
   touches the frame's bottom be treated differently?
9. **An impossible speed in the log is believed,** if it keeps the log's direction. With a first row of
   `0,0`, as from a logger that has no fix yet, frame 15's pothole moves from 12013.567 to 6013.567.
   That's 12 km in a second. Should there be a limit?
10. **Meters are accepted where millimeters are meant.** With `"height_mm": 1.4`, every defect is 10 mm
    or less ahead, and frame 42's crack moves from 12029.417 in lane 2 to 12019.590 in lane 1. With
    `--lane 4 --lane 4 --camera-offset 2`, every row is on the `shoulder`. Should there be a least height
    and width?
11. **A camera on its side gives every defect a length of 0.** With a roll of 90, the box
    `1100,300,1200,400` measures 0 x 217, since its top and bottom centers are equally far ahead. Should
    `--size` be refused beyond some roll?

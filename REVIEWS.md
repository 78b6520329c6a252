# Reviews

## 2027-01-07, of be6683c
**No bug found.**

What I tried, on the built program:
- 5,000 random surveys, with any pitch and roll and every mix of options, against a separate model of
  README.md and NOTES.md. All but 48 agreed exactly. Those had the camera pointing straight down and a
  distance of just half a millimeter over, which may round either way.
- About 130 odd files and command lines: byte-order marks, line endings, repeated and unknown columns,
  quotes, control characters, odd numbers, the limits, and options given twice. Also 825 cameras, most
  at awkward angles, none of which tripped the check on the rotation.
- Files cut short, the same content twice, a link, slow, closed and full pipes, a full disk, and piping
  the program into itself.
- Merging a million detections, driving and parked, with `--merge` from 1 to 1000000. Each took under
  5 s, except 900 boxes on one spot in every frame, which took 11 s.

### For the owner to decide
README.md or NOTES.md allows each of these, but each could hurt a user. All exit with 0 and give no
warning. They use the camera, log and lanes of README.md's first example, unless they say otherwise.

1. **A cut-off file of detections can misplace a defect.** With `time_s` as the last column, the row
   `15,880,600,1010,655,2.9` cut to `…,2.` gives chainage 12034.717 in place of 12047.767. A label
   that's cut to `poth` gives one pothole two rows under `--merge`. Should it be refused, as a log is?
2. **A `--facing` that contradicts the log is obeyed.** `--facing decreasing` moves frame 15's pothole
   from 12013.567 to 12000.333. And one 10 mm step back in a log makes `--facing` compulsory, after
   which a real turn goes unnoticed too. Should there be a warning?
3. **A gap in the log is bridged, however long.** With the rows `1,12014` and `3600,30000`, a frame at
   1800 s is placed at 21011.118, though it could be anywhere in those 18 km. Should there be a limit?
4. **A column named `Label` is ignored as unknown,** so every label is empty. With `--merge 1000`, a
   crack at `15,0.5,887,612,1007,654` and a pothole at `21,0.7,836,740,1043,813` then become one row,
   where `label` gives two. Should a name that differs only in case be refused?
5. **Near the horizon, sizes and places are absurd.** The box `930,425,990,655` is 6.6 m ahead, so no
   usual `--max-range` stops it, and its `length_mm` is 2373758. With its top at 420, the cell is empty.
   Without `--max-range`, the box `0,420,1000,440` is on the `shoulder`, 177 m to the left. Should
   there be a cap?
6. **Frame numbers that restart with each clip split a defect.** A van that's parked at one pothole for
   three clips, each with frames 0 to 1799, gets three identical rows under `--merge`. Should a frame be
   known by its name and its time? If `frame` holds only the video's name, nothing merges, and 50,000
   boxes on one spot take 23 s.

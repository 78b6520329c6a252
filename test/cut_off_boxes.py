#!/usr/bin/env python3
# Drives past potholes and long cracks, and cuts each box off where the picture ends, as a detector
# would. Checks that the built program, $PROGRAM, gives each defect one row, where it starts, with its
# true length and no less than its true width.
import collections
import csv
import math
import random

import harness

HEIGHT, PITCH, FOCAL_LENGTH, CAMERA_OFFSET = 1400, 6, 1100, 1800
FRAME_WIDTH, FRAME_HEIGHT = 1920, 1000  # The hood hides the last 80 of the 1080 rows.
DEFECTS, SPACING = 600, 40_000

Defect = collections.namedtuple("Defect", "chainage offset length width")
random.seed(1)
defects = [Defect(SPACING * (number + 1), random.randrange(-2000, 6000),
                  random.choice([600, 2000, 10_000]), random.randrange(100, 1000))
           for number in range(DEFECTS)]


def photograph(ahead, right):
    pitch = math.radians(PITCH)
    depth = ahead * math.cos(pitch) + HEIGHT * math.sin(pitch)
    drop = HEIGHT * math.cos(pitch) - ahead * math.sin(pitch)
    return 960 + FOCAL_LENGTH * right / depth, 540 + FOCAL_LENGTH * drop / depth


def visible_box(defect, van):
    """Returns the part of the defect's box that's in the picture, or None."""
    # What's less than a meter ahead is far below the frame.
    ends = [max(defect.chainage + along - van, 1000) for along in (0, defect.length)]
    sides = [defect.offset + sign * defect.width / 2 - CAMERA_OFFSET for sign in (-1, 1)]
    xs, ys = zip(*(photograph(ahead, right) for ahead in ends for right in sides))
    left, right = max(min(xs), 0), min(max(xs), FRAME_WIDTH)
    top, bottom = min(ys), min(max(ys), FRAME_HEIGHT)
    return (left, top, right, bottom) if left < right and top < bottom else None


harness.write_calibration(HEIGHT, PITCH, 0, FOCAL_LENGTH, frame_size=(FRAME_WIDTH, FRAME_HEIGHT))

frame = van = 0
with open("log.csv", "w") as log, open("found.csv", "w") as found:
    log.write("time_s,chainage_m\n")
    found.write("frame,time_s,left,top,right,bottom\n")
    for defect in defects:
        while van < defect.chainage + defect.length:
            log.write(f"{frame / 30},{van / 1000}\n")
            if box := visible_box(defect, van):
                found.write(f"{frame},{frame / 30},{','.join(map(str, box))}\n")
            frame, van = frame + 1, van + random.randrange(200, 700)

printed, _ = harness.locate([3650, 3650], CAMERA_OFFSET, "--merge 1000 --max-range 10000 --size")
rows = list(csv.DictReader(printed))
assert len(rows) == len(defects), f"{len(rows)} rows for {len(defects)} defects"
for row, defect in zip(rows, defects):
    assert row["chainage_m"] == f"{defect.chainage / 1000:.3f}", (row, defect)
    assert int(row["length_mm"]) == defect.length, (row, defect)

    # A box is square to the picture and a defect isn't, so the box can be wider. Each end is rounded.
    assert int(row["width_mm"]) >= defect.width - 1, (row, defect)

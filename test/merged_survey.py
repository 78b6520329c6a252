#!/usr/bin/env python3
# Drives past known defects until there are a million detections, with a ten-minute stop in front of a
# row of potholes. Checks that the built program, $PROGRAM, gives each defect its one row, in seconds,
# with and without its size.
import collections
import random

import harness

DETECTIONS = 1_000_000
STOP = range(50_000, 50_000 + 10 * 60 * 30)  # In frames, at 30 a second.
SPACING, MAX_RANGE, MIN_SIGHTINGS = 8000, 25_000, 3
HALF_WIDTH, BOX_HEIGHT = 16, 15  # In pixels. With these, no end of a box is at a tie in rounding.

harness.write_calibration(height=1500, pitch=0, roll=0, focal_length=1000)

Sighting = collections.namedtuple("Sighting", "ahead index frame chainage offset label")
sightings_of = collections.defaultdict(list)
rejections = []
random.seed(1)


def in_view(frame, van):
    """Yields the name, chainage, offset and label of each defect from 3 to 30 m ahead."""
    for number in range((van + 3000) // SPACING + 1, (van + 30_000) // SPACING + 1):
        yield number, number * SPACING, 3650, "pothole" if number % 3 else "crack"
    if frame in STOP:
        for number in range(12):
            yield ("stop", number), van + 5000, 150 * number, "pothole"
    # A shadow lasts two frames, but those at the stop all fall on one spot, and so add up.
    if frame % 1000 in (500, 501):
        yield ("shadow", "stop" if frame in STOP else frame // 1000), van + 9000, -2000, "pothole"


index = frame = van = 0
with open("log.csv", "w") as log, open("found.csv", "w") as found:
    log.write("time_s,chainage_m\n")
    found.write("frame,time_s,left,top,right,bottom,label\n")
    while index < DETECTIONS:
        van += 0 if frame in STOP else random.randrange(900)
        log.write(f"{frame / 30},{van / 1000}\n")

        # The van's rocking stretches all of a frame's distances alike.
        stretch = random.uniform(0.96, 1.04)
        for name, chainage, offset, label in in_view(frame, van):
            ahead, offset = round((chainage - van) * stretch), offset + random.randint(-30, 30)
            x, y = 960 + 1000 * (offset - 1800) / ahead, 540 + 1000 * 1500 / ahead
            found.write(f"{frame},{frame / 30},{x - HALF_WIDTH},{y - BOX_HEIGHT},{x + HALF_WIDTH},{y},"
                        f"{label}\n")
            if ahead > MAX_RANGE:
                rejections.append((index, frame, "beyond the range limit"))
            else:
                sightings_of[name].append(Sighting(ahead, index, frame, van + ahead, offset, label))
            index += 1
        frame += 1

defects = []
for sightings in sightings_of.values():
    if len(sightings) >= MIN_SIGHTINGS:
        defects.append((min(sightings), len(sightings)))
    else:
        rejections += [(each.index, each.frame, "seen too few times") for each in sightings]

defects.sort(key=lambda defect: (defect[0].chainage, defect[0].offset, defect[0].index))
rows = ["chainage_m,offset_mm,lane,frame,ahead_m,label,sightings"]
sizes = ["length_mm,width_mm"]
for nearest, count in defects:
    lane = "shoulder" if nearest.offset < 0 else nearest.offset // 3650 + 1
    rows.append(f"{nearest.chainage / 1000:.3f},{nearest.offset},{lane},{nearest.frame},"
                f"{nearest.ahead / 1000:.3f},{nearest.label},{count}")
    top_ahead = round(1000 * 1500 / (1000 * 1500 / nearest.ahead - BOX_HEIGHT))
    width = 2 * round(HALF_WIDTH * nearest.ahead / 1000)
    sizes.append(f"{top_ahead - nearest.ahead},{width}")

options = f"--merge 1000 --max-range {MAX_RANGE} --min-sightings {MIN_SIGHTINGS}"
in_file_order = [(frame, reason) for _, frame, reason in sorted(rejections)]
harness.check_with_and_without_size([3650, 3650], 1800, options, rows, sizes, in_file_order)

#!/usr/bin/env python3
# Drives a ten-hour survey, photographs known defects, and checks that the built program, $PROGRAM,
# puts each one back where it was. The log has a row for every frame, at 30 frames a second.
import json
import math
import os
import random
import subprocess

FRAMES = 10 * 3600 * 30
HEIGHT, PITCH, ROLL, FOCAL_LENGTH = 1420, 7.5, -2.25, 1150
CAMERA_OFFSET = 1700
START_TIME = 1_799_308_800


def photograph(ahead, right, drop):
    pitch, roll = math.radians(PITCH), math.radians(ROLL)
    depth = ahead * math.cos(pitch) + drop * math.sin(pitch)
    x = FOCAL_LENGTH * right / depth
    y = FOCAL_LENGTH * (drop * math.cos(pitch) - ahead * math.sin(pitch)) / depth
    return (955 + x * math.cos(roll) + y * math.sin(roll),
            545 - x * math.sin(roll) + y * math.cos(roll))


def lane(offset):
    if 0 <= offset < 3650:
        return "1"
    if 3650 <= offset < 6950:
        return "2"
    return "shoulder"


with open("camera.json", "w") as camera:
    json.dump({"height_mm": HEIGHT, "pitch_down_deg": PITCH, "roll_clockwise_deg": ROLL,
               "focal_length_px": FOCAL_LENGTH, "principal_point_px": {"x": 955, "y": 545}}, camera)

random.seed(1)
rows, rejected_frames = ["chainage_m,offset_mm,lane,frame,ahead_m,label"], []
chainage = 600_000_000  # In millimeters, and falling.
with open("log.csv", "w") as log, open("found.csv", "w") as found:
    log.write("time_s,chainage_m\n")
    found.write("frame,time_s,left,top,right,bottom\n")
    for frame in range(FRAMES):
        time = START_TIME + frame / 30
        chainage -= random.randrange(900)
        log.write(f"{time},{chainage / 1000}\n")

        # One in ten is level with the camera or above it.
        ahead, offset = random.randrange(3000, 60_000), random.randrange(-2000, 9000)
        drop = HEIGHT if frame % 10 else random.choice([0, -1, -3000])
        x, y = photograph(ahead, offset - CAMERA_OFFSET, drop)
        found.write(f"{frame},{time},{x - 20},{y - 15},{x + 20},{y}\n")
        if drop > 0:
            rows.append(f"{(chainage - ahead) / 1000:.3f},{offset},{lane(offset)},{frame},{ahead / 1000:.3f},")
        else:
            rejected_frames.append(str(frame))

run = subprocess.run(
    [os.environ["PROGRAM"], "--camera", "camera.json", "--log", "log.csv", "--lane", "3650",
     "--lane", "3300", "--camera-offset", str(CAMERA_OFFSET), "found.csv"],
    capture_output=True, text=True)
assert run.returncode == 0, run.stderr[-500:]

printed = run.stdout.splitlines()
assert len(printed) == len(rows), (len(printed), len(rows))
for got, expected in zip(printed, rows):
    assert got == expected, (got, expected)

rejections = run.stderr.splitlines()
assert [line.split('"')[1] for line in rejections] == rejected_frames
assert all(line.endswith("at or above the horizon") for line in rejections)

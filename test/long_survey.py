#!/usr/bin/env python3
# Drives a ten-hour survey, photographs known defects, and checks that the built program, $PROGRAM,
# puts each one back where it was, with and without its size. The log has a row for every frame, at
# 30 frames a second.
import math
import random

import harness

FRAMES = 10 * 3600 * 30
HEIGHT, PITCH, ROLL, FOCAL_LENGTH = 1420, 7.5, -2.25, 1150
CAMERA_OFFSET = 1700
START_TIME = 1_799_308_800


def photograph(ahead, right, drop):
    pitch, roll = math.radians(PITCH), math.radians(ROLL)
    depth = ahead * math.cos(pitch) + drop * math.sin(pitch)
    x = FOCAL_LENGTH * right / depth
    y = FOCAL_LENGTH * (drop * math.cos(pitch) - ahead * math.sin(pitch)) / depth
    return (955 + x * math.cos(roll) + y * math.sin(roll),
            545 - x * math.sin(roll) + y * math.cos(roll))


def on_road(x, y):
    """Returns how far ahead and to the right a pixel is, or None if it's in the sky."""
    pitch, roll = math.radians(PITCH), math.radians(ROLL)
    across = (x - 955) * math.cos(roll) - (y - 545) * math.sin(roll)
    down = (x - 955) * math.sin(roll) + (y - 545) * math.cos(roll)
    dip = down * math.cos(pitch) + FOCAL_LENGTH * math.sin(pitch)
    forward = FOCAL_LENGTH * math.cos(pitch) - down * math.sin(pitch)
    return (round(HEIGHT * forward / dip), round(HEIGHT * across / dip)) if dip > 0 else None


def size(left, top, right, bottom):
    far, near = on_road((left + right) / 2, top), on_road((left + right) / 2, bottom)
    one_side, other_side = on_road(left, bottom), on_road(right, bottom)
    length = abs(far[0] - near[0]) if far else ""
    width = abs(one_side[1] - other_side[1]) if one_side and other_side else ""
    return f"{length},{width}"


def lane(offset):
    if 0 <= offset < 3650:
        return "1"
    if 3650 <= offset < 6950:
        return "2"
    return "shoulder"


harness.write_calibration(HEIGHT, PITCH, ROLL, FOCAL_LENGTH, center=(955, 545))

random.seed(1)
rows, rejections = ["chainage_m,offset_mm,lane,frame,ahead_m,label"], []
sizes = ["length_mm,width_mm"]
chainage = 600_000_000  # In millimeters, and falling.
with open("log.csv", "w") as log, open("found.csv", "w") as found:
    log.write("time_s,chainage_m\n")
    found.write("frame,time_s,left,top,right,bottom\n")
    for frame in range(FRAMES):
        time = START_TIME + frame / 30
        chainage -= random.randrange(900)
        log.write(f"{time},{chainage / 1000}\n")

        # One in ten is level with the camera or above it.
        ahead, offset = random.randrange(3000, 60_000), random.randrange(-2000, 9000)
        drop = HEIGHT if frame % 10 else random.choice([0, -1, -3000])
        x, y = photograph(ahead, offset - CAMERA_OFFSET, drop)

        # Some boxes are so tall, or so wide, that they reach the sky.
        height, half_width = 15 if frame % 7 else 2000, 20 if frame % 11 else 30_000
        left, top, right = x - half_width, y - height, x + half_width
        found.write(f"{frame},{time},{left},{top},{right},{y}\n")
        if drop > 0:
            rows.append(f"{(chainage - ahead) / 1000:.3f},{offset},{lane(offset)},{frame},{ahead / 1000:.3f},")
            sizes.append(size(left, top, right, y))
        else:
            rejections.append((frame, "at or above the horizon"))

harness.check_with_and_without_size([3650, 3300], CAMERA_OFFSET, "", rows, sizes, rejections)

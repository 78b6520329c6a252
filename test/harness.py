# What the simulated surveys share. Each writes camera.json, log.csv and found.csv in the empty folder
# that it starts in, and then runs the built program, $PROGRAM, on them.
import json
import os
import resource
import subprocess

# A limit on processor time, which a busy machine doesn't add to. The longest run takes about 2 seconds.
MAX_SECONDS = 20


def write_calibration(height, pitch, roll, focal_length, center=(960, 540), frame_size=None):
    """The height is in millimeters, the angles in degrees, and the rest in pixels."""
    calibration = {"height_mm": height, "pitch_down_deg": pitch, "roll_clockwise_deg": roll,
                   "focal_length_px": focal_length,
                   "principal_point_px": {"x": center[0], "y": center[1]}}
    if frame_size:
        calibration["frame_size_px"] = {"width": frame_size[0], "height": frame_size[1]}
    with open("camera.json", "w") as file:
        json.dump(calibration, file)


def locate(lanes, camera_offset, options):
    """Runs the program, which has to succeed in time, and returns its rows and its rejections as lines."""
    command = [os.environ["PROGRAM"], "--camera", "camera.json", "--log", "log.csv"]
    for width in lanes:
        command += ["--lane", str(width)]
    command += ["--camera-offset", str(camera_offset), *options.split(), "found.csv"]

    seconds_before = resource.getrusage(resource.RUSAGE_CHILDREN).ru_utime
    run = subprocess.run(command, capture_output=True, text=True)
    seconds = resource.getrusage(resource.RUSAGE_CHILDREN).ru_utime - seconds_before
    assert run.returncode == 0, run.stderr[-500:]
    assert seconds < MAX_SECONDS, seconds
    return run.stdout.splitlines(), run.stderr.splitlines()


def expect_same(got, expected):
    """Compares two long lists, and shows just the first difference."""
    assert len(got) == len(expected), (len(got), len(expected))
    for one, other in zip(got, expected):
        assert one == other, (one, other)


def check_with_and_without_size(lanes, camera_offset, options, rows, sizes, rejections):
    """`rows` begins with the header, and `sizes` has what --size adds to each of them. `rejections`
    has each one's frame number and reason."""
    printed, rejected = locate(lanes, camera_offset, options)
    expect_same(printed, rows)
    expect_same([(int(line.split('"')[1]), line.split("): ")[1]) for line in rejected], rejections)

    printed, rejected_with_size = locate(lanes, camera_offset, f"{options} --size")
    expect_same(printed, [f"{row},{cells}" for row, cells in zip(rows, sizes, strict=True)])
    expect_same(rejected_with_size, rejected)

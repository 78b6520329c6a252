#!/usr/bin/env python3
# Runs the examples in README.md on sample/, and checks that they print just what README.md shows.
import os
import pathlib
import shutil
import subprocess
import textwrap

project = pathlib.Path(__file__).resolve().parent.parent
paragraphs = (project / "README.md").read_text().split("\n\n")
blocks = [textwrap.dedent(text) + "\n" for text in paragraphs if text.startswith("    ")]
commands, rows, rejections, merge, merged_rows, merged_rejections, size, sized_rows = blocks

# The program is built already, so put it where the first command would.
build, locate = commands.split("\n", 1)
assert build == "stet build -o tmp/locate-defects", build
os.makedirs("tmp", exist_ok=True)
os.symlink(os.environ["PROGRAM"], "tmp/locate-defects")
shutil.copytree(project / "sample", "sample")

run = subprocess.run(["sh", "-c", locate], capture_output=True, text=True)
assert (run.returncode, run.stdout, run.stderr) == (0, rows, rejections), run

run = subprocess.run(["sh", "-c", merge], capture_output=True, text=True)
assert (run.returncode, run.stdout, run.stderr) == (0, merged_rows, merged_rejections), run

run = subprocess.run(["sh", "-c", size], capture_output=True, text=True)
assert (run.returncode, run.stdout, run.stderr) == (0, sized_rows, merged_rejections), run

#!/usr/bin/env python3
# Runs each example in README.md on sample/, and checks that it prints just what README.md shows. An
# example is an indented block, in which each command starts with "$ " and is followed by its output.
import os
import pathlib
import re
import shutil
import subprocess
import textwrap

BUILD = "stet build -o tmp/locate-defects"
project = pathlib.Path(__file__).resolve().parent.parent


def examples(readme):
    """Yields each command, with what's shown below it. A backslash continues a command."""
    for paragraph in readme.split("\n\n"):
        if not paragraph.startswith("    "):
            continue
        before, *steps = re.split(r"^\$ ", textwrap.dedent(paragraph) + "\n", flags=re.MULTILINE)
        assert not before, f'This block in README.md has to start with "$ " and a command:\n{paragraph}'
        for step in steps:
            yield re.split(r"(?<!\\)\n", step, maxsplit=1)


def check(command, shown):
    run = subprocess.run(["sh", "-c", command], capture_output=True, text=True)
    report = (f"README.md shows:\n$ {command}\n{shown}\nIt exited with {run.returncode}.\n"
              f"Standard error:\n{run.stderr}Standard output:\n{run.stdout}")
    assert run.returncode == 0 and run.stderr + run.stdout == shown, report

    # A terminal shows both streams, and only the rejections belong on standard error.
    rejections = [line for line in shown.splitlines() if line.startswith("rejected: ")]
    assert run.stderr.splitlines() == rejections, report


shutil.copytree(project / "sample", "sample")
runs = 0
for command, shown in examples((project / "README.md").read_text()):
    if command == BUILD:
        # The program is built already, so put it where this command would.
        os.makedirs("tmp", exist_ok=True)
        os.symlink(os.environ["PROGRAM"], "tmp/locate-defects")
    else:
        check(command, shown)
        runs += command.startswith("tmp/locate-defects")

assert runs > 0, "README.md has no example that runs the program"

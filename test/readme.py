#!/usr/bin/env python3
"""Runs each command that README.md shows after a $, and compares what it prints."""
import os
import re
import shutil
import subprocess
from pathlib import Path

PROJECT = Path(__file__).resolve().parent.parent

shutil.copytree(PROJECT / "example", "example")
os.mkdir("tmp")
os.symlink(os.environ["PROGRAM"], "tmp/dumpbridge")

blocks = re.findall(r"(?m)^    \$ .*\n(?:\n?    .*\n)*", (PROJECT / "README.md").read_text("utf-8"))
steps = re.split(r"(?m)^\$ ", re.sub(r"(?m)^    ", "", "".join(blocks)))[1:]
assert steps
for step in steps:
    command, shown = step.split("\n", 1)
    run = subprocess.run(command, shell=True, capture_output=True, text=True)
    assert (run.stdout, run.stderr) == (shown, ""), run

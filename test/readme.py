#!/usr/bin/env python3
"""Runs each command that README.md shows after a `$`, and checks that it prints what's shown."""

import pathlib
import re
import subprocess

project = pathlib.Path(__file__).resolve().parent.parent

# What a command prints is indented below it, up to the next command or the next paragraph.
sample = r"^    \$ (.*)\n((?:    (?!\$ ).*\n|\n)*)"
samples = re.findall(sample, (project / "README.md").read_text(), re.MULTILINE)
assert samples

for command, shown in samples:
    script = command.replace("tmp/main", '"$PROGRAM"')
    done = subprocess.run(script, shell=True, cwd=project, capture_output=True, text=True)
    printed = done.stdout + done.stderr
    expected = re.sub(r"^    ", "", shown, flags=re.MULTILINE)
    assert printed.rstrip() == expected.rstrip(), f"{command} printed:\n{printed}"

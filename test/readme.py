#!/usr/bin/env python3
"""Runs README.md's first example as it's shown, and checks each output that it shows."""
import os
import re
import subprocess
from pathlib import Path

from program import PROGRAM

readme = (Path(__file__).resolve().parent.parent / "README.md").read_text()
steps = re.findall(r"```sh\n(.*?)```.*?```text\n(.*?)```", readme, re.DOTALL)
assert len(steps) == 3, steps

os.symlink(PROGRAM, "tiered")
for commands, shown in steps:
    done = subprocess.run(["sh", "-ec", commands], capture_output=True, text=True)
    assert (done.returncode, done.stdout, done.stderr) == (0, shown, ""), done

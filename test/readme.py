#!/usr/bin/env python3
"""Runs README.md's example on the built program, and compares what it prints with what's shown."""
import os
import re
import subprocess
from pathlib import Path

readme = (Path(__file__).resolve().parent.parent / "README.md").read_text()
steps = re.findall(r"```sh\n(.*?)```\n(?:\n```text\n(.*?)```\n)?", readme, re.DOTALL)
assert steps, "README.md has no example"

Path("out").mkdir()
Path("out/resume-import").symlink_to(os.environ["PROGRAM"])
for commands, shown in steps:
    run = subprocess.run(["sh", "-c", commands], stdout=subprocess.PIPE, stderr=subprocess.STDOUT)
    printed = run.stdout.decode()
    assert printed == shown, f"{commands}printed:\n{printed}but README.md shows:\n{shown}"

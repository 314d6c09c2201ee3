#!/usr/bin/env python3
# Runs each command that README.md shows after a `$`, on a copy of demo/, and compares what it prints.
# A line of three dots there stands for any lines.
import os
import pathlib
import re
import shutil
import subprocess
import textwrap

project = pathlib.Path(__file__).resolve().parent.parent
shutil.copytree(project / "demo", "demo", ignore=shutil.ignore_patterns("out"))
os.symlink(os.environ["PROGRAM"], "portfolios")

readme = (project / "README.md").read_text()
examples = re.findall(r"^    \$ (.*)\n((?:(?:    (?!\$).*)?\n)*)", readme, re.MULTILINE)
assert examples
for command, shown in examples:
    printed = subprocess.run(command, shell=True, check=True, capture_output=True, text=True).stdout
    lines = textwrap.dedent(shown).rstrip("\n").split("\n")
    pattern = "".join(r"(?:.*\n)*" if line == "..." else re.escape(line) + "\n" for line in lines)
    assert re.fullmatch(pattern, printed), (command, printed)

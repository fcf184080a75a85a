#!/usr/bin/env python3
# Runs each command that README.md shows after a `$`, and checks that it prints what's shown.
import os
import re
import subprocess
from pathlib import Path

os.mkdir("out")
os.symlink(os.environ["PROGRAM"], "out/savings")

readme = (Path(__file__).parent.parent / "README.md").read_text()
examples = re.findall(r"^    \$ (.*)\n((?:    (?!\$ ).*\n|\n)*)", readme, re.MULTILINE)
assert any("--need" in command for command, _ in examples), examples
for command, shown in examples:
    printed = subprocess.run(command, shell=True, capture_output=True, text=True, check=True).stdout
    assert printed.rstrip() == re.sub(r"(?m)^    ", "", shown).rstrip(), (command, printed)

#!/usr/bin/env python3
"""Runs each of README.md's examples, and expects its output, apart from where that's cut."""
import os
import re
import subprocess
import textwrap
from pathlib import Path

top = Path(__file__).resolve().parent.parent
examples = re.findall(r"^    \$ (.*)\n((?:    .*\n|\n)*)", (top / "README.md").read_text(), re.M)
assert examples

for command, shown in examples:
    words = [os.environ["PROGRAM"] if word == "tmp/main" else word for word in command.split()]
    output = subprocess.run(words, cwd=top, capture_output=True, text=True).stdout
    pieces = (textwrap.dedent(shown).rstrip() + "\n").split("[...]\n")
    assert re.fullmatch(".+".join(map(re.escape, pieces)), output, re.S), f"{command}:\n{output}"

#!/usr/bin/env python3
"""Runs README.md's examples with the built program, $PROGRAM, and checks what they print."""
import re
import shutil
import subprocess
import textwrap
from pathlib import Path

PROJECT = Path(__file__).resolve().parent.parent

# An example is an indented command after a `$`, and the indented lines below it.
EXAMPLE = re.compile(r"^    \$ (.*)\n((?:    [^$\n].*\n)*)", re.MULTILINE)

shutil.copytree(PROJECT / "examples", "examples")
Path("tmp").mkdir()

examples = EXAMPLE.findall((PROJECT / "README.md").read_text(encoding="utf-8"))
assert examples
for command, shown in examples:
    printed = subprocess.check_output(
        command.replace("tmp/main", '"$PROGRAM"'), shell=True, stderr=subprocess.STDOUT, text=True)
    assert printed == textwrap.dedent(shown), f"{command} printed:\n{printed}"

#!/usr/bin/env python3
"""Runs README.md's first example, and checks that it does just what the page says."""
import os
import re
import subprocess
import textwrap
from pathlib import Path

page = (Path(__file__).resolve().parent.parent / "README.md").read_text()
section = page.split("\n## ")[1]
blocks = re.findall(r"(?:^    .*\n+)+", section, re.MULTILINE)
build, record, split, listed, takes = (textwrap.dedent(block).strip() + "\n" for block in blocks)

# The program is already built, so this only puts it where the page's command would.
program = Path(build.split()[-1])
program.parent.mkdir()
program.symlink_to(os.environ["PROGRAM"])

printed = subprocess.check_output(["sh", "-ec", record + split], stderr=subprocess.STDOUT, text=True)
assert printed == listed, printed
saved = Path("tmp/clips/takes.txt").read_text()
assert saved == takes, saved

#!/usr/bin/env python3
"""Runs the example in README.md with the built program, $PROGRAM, and expects the report there."""
import os
import pathlib
import re
import subprocess
import textwrap

readme = (pathlib.Path(__file__).parent.parent / "README.md").read_text()
section = readme.split("## Try it\n")[1].split("\n## ")[0]
commands, report = map(textwrap.dedent, re.findall(r"^    .*\n(?:\n?    .*\n)*", section, re.M))

# The program is built already, so it's put where the first command would put it.
build, commands = commands.split("\n", 1)
assert build == "stet release -o out/aircheck", build
os.mkdir("out")
os.symlink(os.environ["PROGRAM"], "out/aircheck")

outcome = subprocess.run(["sh", "-ec", commands], capture_output=True, text=True)
assert (outcome.returncode, outcome.stdout, outcome.stderr) == (1, report, ""), outcome

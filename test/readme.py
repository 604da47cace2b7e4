#!/usr/bin/env python3
"""Runs README.md's examples with the built program, and has it read each ladder that's shown."""
import os
import re
import subprocess
from pathlib import Path
from textwrap import dedent

PROJECT = Path(__file__).resolve().parent.parent


def run(command):
    return subprocess.run(command, shell=True, input="", capture_output=True, text=True)


Path("tmp").mkdir()
Path("tmp/ago").symlink_to(os.environ["PROGRAM"])
Path("ladders").symlink_to(PROJECT / "ladders")

blocks = re.findall(r"\n\n((?:    .*\n|\n(?=    ))+)", (PROJECT / "README.md").read_text())
examples = [dedent(block) for block in blocks if block.startswith("    $ ")]
ladders = [dedent(block) for block in blocks if "    when " in block and "$ " not in block]
assert examples and ladders

for example in examples:
    command, output = example.removeprefix("$ ").split("\n", 1)
    done = run(command)
    assert (done.stdout, done.stderr) == (output, ""), f"{command}\n{done.stdout}{done.stderr}"

for ladder in ladders:
    Path("a.ladder").write_text(ladder)
    done = run("tmp/ago label a.ladder --zone UTC")
    assert done.returncode == 0, f"{ladder}\n{done.stderr}"

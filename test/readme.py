#!/usr/bin/env python3
"""Runs README.md's examples in order, and expects each command to print just what's shown."""
import os
import pathlib
import re
import subprocess
import textwrap

readme = (pathlib.Path(__file__).resolve().parent.parent / "README.md").read_text(encoding="utf-8")
examples = re.findall(r"^    \$ (.*)\n((?:    (?!\$ ).*\n|\n)*)", readme, re.MULTILINE)
assert len(examples) == readme.count("    $ ") > 0

os.symlink(os.environ["PROGRAM"], "answerkey")
os.environ["PATH"] = os.getcwd() + os.pathsep + os.environ["PATH"]
for command, shown in examples:
    done = subprocess.run(command, shell=True, capture_output=True, text=True)
    assert (done.stdout.rstrip(), done.stderr) == (textwrap.dedent(shown).rstrip(), ""), done

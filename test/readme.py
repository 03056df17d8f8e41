#!/usr/bin/env python3
# Runs the example in README.md with the built program, $PROGRAM. A command has to print what its
# comment or the text below its block shows, and otherwise nothing.
import os
import pathlib
import re
import subprocess

from program import PROGRAM

readme = (pathlib.Path(__file__).parent.parent / "README.md").read_text()
example = readme.split("\n## An example\n")[1].split("\n## ")[0]
blocks = re.findall(r"```sh\n(.*?)```(?:\n```text\n(.*?)```)?", example, re.DOTALL)
assert blocks, "there's no example"

os.mkdir("path")
os.symlink(PROGRAM, "path/scrf")
os.environ["PATH"] = os.path.abspath("path") + os.pathsep + os.environ["PATH"]
os.mkdir("empty")

for block, shown in blocks:
    lines = block.splitlines()
    answers = [line.partition("# prints ")[2] for line in lines]
    if shown:
        answers[-1] = shown.removesuffix("\n")
    for line, answer in zip(lines, answers):
        printed = subprocess.check_output(line, shell=True, cwd="empty", text=True)
        assert printed.removesuffix("\n") == answer, f"{line!r} printed {printed!r}"

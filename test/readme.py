#!/usr/bin/env python3
"""Runs each command that README.md shows after a $, and checks that it prints what's shown."""
import os
import pathlib
import re
import subprocess

PROJECT = pathlib.Path(__file__).resolve().parent.parent

# A command, and the lines that follow it up to the next command or the end of its block.
EXAMPLE = re.compile(r"^    \$ (.*)\n((?:\n|    (?!\$).*\n)*)", re.MULTILINE)


def main():
    os.mkdir("tmp")
    os.symlink(os.environ["PROGRAM"], "tmp/main")
    os.symlink(PROJECT / "examples", "examples")
    examples = EXAMPLE.findall((PROJECT / "README.md").read_text(encoding="utf-8"))
    assert examples
    for command, shown in examples:
        run = subprocess.run(command, shell=True, stdout=subprocess.PIPE, check=True, text=True)
        expected = [line[4:] for line in shown.rstrip().splitlines()]
        assert run.stdout.splitlines() == expected, f"{command} printed:\n{run.stdout}"


main()

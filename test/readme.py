#!/usr/bin/env python3
# Runs each command that README.md shows after a `$`, and compares what it prints with the lines below it.
import os
import pathlib
import re
import shutil
import subprocess
import textwrap

PROJECT = pathlib.Path(__file__).parent.parent

# What a command prints goes on until the next command, or the end of the indented block.
COMMAND = re.compile(r"^    \$ (.*)\n((?:\n*    (?!\$ ).*\n)*)", re.MULTILINE)

shutil.copytree(PROJECT / "examples", "examples")
os.mkdir("tmp")
os.symlink(os.environ["PROGRAM"], "tmp/main")

commands = COMMAND.findall((PROJECT / "README.md").read_text(encoding="utf-8"))
assert commands, "README.md shows no command"
for command, shown in commands:
    printed = subprocess.check_output(command, shell=True, encoding="utf-8")
    assert textwrap.indent(printed, "    ") == shown, f"`{command}` printed:\n{printed}"

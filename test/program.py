# Runs the built program, $PROGRAM, on the source in the file `in`.
import os
import subprocess
import types


def write_source(source):
    with open("in", "w", encoding="utf-8") as file:
        file.write(source)


def serentak(*arguments):
    """Runs a command on the source that was written last, and returns what it printed."""
    return subprocess.check_output([os.environ["PROGRAM"], *arguments, "in"], encoding="utf-8")


def load_module(python):
    module = types.ModuleType("loaded")
    exec(python, vars(module))
    return module


def compile_source(source):
    """Writes the source, and returns the module that's emitted for it."""
    write_source(source)
    return load_module(serentak("compile"))

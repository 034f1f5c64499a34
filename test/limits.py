#!/usr/bin/env python3
"""Nests each kind of expression to either side of Python's limits, and has Python itself judge.

A recording that Python compiles has to give a script that it compiles. Any other is invalid.
"""
import os
import subprocess
import sys
from pathlib import Path

# Each is what goes before and after a value, once for each level.
NESTINGS = [("(", ")"), ("[", "]"), ("{1: ", "}"), ("f(')', ", ")"), ("~", ""), ("", " + y"), ("y if y else ", "")]


def compiles(name):
    """A new interpreter has the usual limit on recursion, and none of it used up."""
    command = [sys.executable, "-S", "-c", f"compile(open({name!r}).read(), '', 'exec')"]
    return subprocess.run(command, capture_output=True).returncode == 0


def write_recording(before, after, depth):
    """Three calls whose values need a table, or a counter with brackets of its own."""
    values = ["[]", "[0]", "[0, 0]"] if before == "[" else ["1.1", "1.2", "1.3"]
    Path("recording.py").write_text("".join(
        f"canvas.{'a' * 200}({at}, {at * at}, {before * depth}{value}{after * depth})\n"
        for at, value in enumerate(values)
    ))


def deepest(before, after):
    low, high = 1, 4096
    while high - low > 1:
        middle = (low + high) // 2
        write_recording(before, after, middle)
        low, high = (middle, high) if compiles("recording.py") else (low, middle)
    return low


def exit_code():
    return subprocess.run([os.environ["PROGRAM"], "recording.py", "-o", "script.py"], capture_output=True).returncode


for before, after in NESTINGS:
    limit = deepest(before, after)
    for depth in [98, limit]:
        write_recording(before, after, depth)
        assert exit_code() == 0, f"{depth} levels of {before}{after} were refused"
        assert compiles("script.py"), f"{depth} levels of {before}{after} gave a script that Python refuses"
    write_recording(before, after, 3 * limit)
    assert exit_code() == 1, f"{3 * limit} levels of {before}{after} weren't called invalid"

#!/usr/bin/env python3
"""Nests each kind of expression to either side of Python's limits, and has Python itself judge.

A recording that Python compiles has to give a script that it compiles. Any other is invalid.
"""
import subprocess
import sys
from pathlib import Path

from helpers.program import run

# Each is what goes before and after a value, once for each level.
NESTINGS = [("(", ")"), ("[", "]"), ("{1: ", "}"), ("f(')', ", ")"), ("~", ""), ("", " + y"), ("y if y else ", "")]


def compiles(text):
    """A new interpreter has the usual limit on recursion, and none of it used up."""
    command = [sys.executable, "-S", "-c", "compile(open(0).read(), '', 'exec')"]
    return subprocess.run(command, input=text.encode(), capture_output=True).returncode == 0


def nested(before, after, depth):
    """Three calls whose values need a table, or a counter with brackets of its own."""
    values = ["[]", "[0]", "[0, 0]"] if before == "[" else ["1.1", "1.2", "1.3"]
    return "".join(
        f"canvas.{'a' * 200}({at}, {at * at}, {before * depth}{value}{after * depth})\n"
        for at, value in enumerate(values)
    )


def deepest(before, after):
    low, high = 1, 4096
    while high - low > 1:
        middle = (low + high) // 2
        low, high = (middle, high) if compiles(nested(before, after, middle)) else (low, middle)
    return low


def exit_code(recording):
    return run(recording, "-o", "script.py").returncode


for before, after in NESTINGS:
    limit = deepest(before, after)
    for depth in [98, limit]:
        assert exit_code(nested(before, after, depth)) == 0, f"{depth} levels of {before}{after} were refused"
        script = Path("script.py").read_text()
        assert compiles(script), f"{depth} levels of {before}{after} gave a script that Python refuses"
    depth = 3 * limit
    assert exit_code(nested(before, after, depth)) == 1, f"{depth} levels of {before}{after} weren't called invalid"

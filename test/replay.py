#!/usr/bin/env python3
"""Folds random recordings, and has Python run both versions against a tool that logs its calls."""
import os
import random
import subprocess
import sys
from pathlib import Path

# Each ? is a value.
STATEMENTS = [
    "tool.dab(?, ?)",
    "tool.dab(?, ?, size=?)  # soft",
    "tool.set_color(?)",
    "tool.set_range(?); tool.set_for(?)",
    "tool.undo(i, a, _, size)",
    "tool.path([(?, ?), (?, 7)], closed=[])",
    "# Brush\ntool.do('Brush', {\n    'Size': ?,  # pixels\n    'Tip': (?, 'é'),\n})",
    "tool.scale(Unit() * ?, Unit() ** ?, Unit() - ?)",
    "tool.opacity = ?",
    "tool.later(lambda: (i, 3), ?)",
]
ODD_VALUES = [
    "0", "1", "1.0", "True", "None", "-0.0", "0.0", "0x10", "1_000", "1e300", "5e-324", "2j", str(2**70),
    "0.30000000000000004", "'a'", '"a"', "b'#'", "'a' 'b'", "[]", "[1, 2]", "(1,)", "(0, [1])", "{1: [2]}",
]
PRELUDE = "i, a, _, size = 'i', 'a', '_', 'size'\n"


class Unit:
    def __mul__(self, other):
        return ("*", other)

    def __pow__(self, other):
        return ("**", other)

    def __sub__(self, other):
        return ("-", other)


def spoil(value):
    """Changes every list in an argument, so that one which is passed twice shows in the log."""
    if isinstance(value, dict):
        value = tuple(value.values())
    if isinstance(value, list | tuple):
        for item in value:
            spoil(item)
    if isinstance(value, list):
        value.append("used")


def calls_of(script):
    log, callbacks = [], []

    class Tool:
        def __getattr__(self, name):
            return lambda *arguments, **keywords: setattr(self, name, (arguments, keywords))

        def __setattr__(self, name, value):
            log.append(repr((name, value)))
            spoil(value)
            log.append(repr(value))

        def later(self, callback, value):
            callbacks.append(callback)
            self.waiting = value

    exec(script, {"tool": Tool(), "Unit": Unit})
    return log + [callback() for callback in callbacks]


def random_value(rng, depth):
    """A function from the rounds of the loops around a value to its text."""
    start, steps = rng.randint(-20, 20), [rng.choice([0, 1, -1, 5, 25]) for _ in range(depth)]
    table, level = rng.choices(ODD_VALUES, k=12), rng.randrange(depth)

    def steady(rounds):
        return start + sum(step * at for step, at in zip(steps, rounds))

    return rng.choice([
        lambda rounds: table[0],
        lambda rounds: table[rounds[level]],
        lambda rounds: rng.choice(table),
        lambda rounds: repr(steady(rounds)),
        lambda rounds: repr(steady(rounds) * rounds[level]),
        lambda rounds: repr(steady(rounds) / 100),
        lambda rounds: repr(steady(rounds) * 0.1),
        lambda rounds: repr(steady(rounds) + (rng.random() < 0.1)),
    ])


def random_macro(rng, depth):
    """A function from the rounds of the loops around a macro to its lines."""
    if depth == 4 or rng.random() < 0.2 * depth:
        first, *pieces = rng.choice(STATEMENTS).split("?")
        values = [random_value(rng, depth) for _ in pieces]
        return lambda rounds: [first + "".join(value(rounds) + piece for value, piece in zip(values, pieces))]

    body = [random_macro(rng, depth + 1) for _ in range(rng.randint(1, 2))]
    count, growth = rng.randint(1, 5), rng.choice([0, 0, 1])
    return lambda rounds: [
        line for at in range(count + growth * (rounds[-1] % 4)) for macro in body for line in macro([*rounds, at])
    ]


def random_recording(rng):
    text = "\n".join(line for _ in range(6) for line in random_macro(rng, 1)([0]))
    if rng.random() < 0.3:
        text = "def macro():" + ("\n" + text).replace("\n", "\n" + rng.choice(["  ", "\t"])) + "\nmacro()"
    return (PRELUDE + text + "\n").replace("\n", rng.choice(["\n", "\r\n"]))


def main(count=60):
    recorded_size = folded_size = 0
    for seed in range(count):
        recording = random_recording(random.Random(seed)).encode()
        Path("recording.py").write_bytes(recording)
        result = subprocess.run([os.environ["PROGRAM"], "recording.py"], capture_output=True)
        assert result.returncode == 0, f"seed {seed}: {result.stderr}"
        assert calls_of(result.stdout) == calls_of(recording), f"seed {seed}: the calls differ"
        assert len(result.stdout) <= len(recording), f"seed {seed}: the script grew"
        recorded_size += len(recording)
        folded_size += len(result.stdout)
    assert folded_size < recorded_size / 2, f"{recorded_size} bytes only shrank to {folded_size}"


main(*map(int, sys.argv[1:]))

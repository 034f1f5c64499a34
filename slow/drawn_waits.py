#!/usr/bin/env python3
"""Draws dashed lines and dragged shapes, and times each by the clock. Run it on a quiet machine:

    PROGRAM=$PWD/tmp/main slow/drawn_waits.py [COUNT]
"""
import os
import random
import sys
import tempfile
from pathlib import Path

sys.path.append(str(Path(__file__).resolve().parent.parent / "test"))

from helpers.waits import MAX_SECONDS, as_path, as_polygon, check, dashed_lines, dragged, ring


def slope(rng):
    return rng.choice([rng.uniform(0, 2), round(rng.uniform(0, 2), 2), rng.randint(1, 9) / rng.randint(2, 12)])


def dashes(rng):
    period = rng.choice([rng.randint(2, 12), rng.randint(13, 40), rng.uniform(2, 12)])
    drawn, count = rng.uniform(1, period - 1), rng.choice([1, 2, 4, 4, 8])
    return dashed_lines([slope(rng) for _ in range(count)], 4000 // count, lambda at: at % period < drawn)


def shape(rng):
    count = rng.choice([3, 10, 40, 100, 100])
    return rng.choice([ring(count), [(rng.uniform(0, 300), rng.uniform(0, 300)) for _ in range(count)]])


def main(count=10):
    for seed in range(count):
        rng = random.Random(seed)
        for name, recording, *options in [
            ("dashes", dashes(rng)),
            ("a polygon", dragged(shape(rng), slope(rng), slope(rng), as_polygon)),
            ("a path", dragged(shape(rng), slope(rng), slope(rng), as_path), "--names"),
        ]:
            wait = check(f"seed {seed}, {name}", recording, 0.9 * len(recording), *options)
            assert wait < MAX_SECONDS, f"seed {seed}: {name} took {wait:.0f} s"


with tempfile.TemporaryDirectory() as folder:
    os.chdir(folder)
    main(*map(int, sys.argv[1:]))

#!/usr/bin/env python3
"""Folds random recordings with --names, and has Python run both versions against a tool that logs its calls."""
import random
import re
import sys

from helpers.named_macros import calls_of, random_recording
from helpers.program import folded


def main(count=60, first=0):
    plain_size = named_size = 0
    for seed in range(first, first + count):
        recording, kept = random_recording(random.Random(seed))
        plain = folded(recording, label=f"seed {seed}")
        script = folded(recording, "--names", label=f"seed {seed}")
        assert calls_of(script) == calls_of(recording), f"seed {seed}: the calls differ"
        assert len(script) <= len(plain), f"seed {seed}: the option lengthened the script"
        for name in kept:
            assert len(re.findall(rf"\b{name}\b", script.decode())) >= 2, f"seed {seed}: {name} was renamed"
        plain_size += len(plain)
        named_size += len(script)
    assert named_size < 0.75 * plain_size, f"{plain_size} bytes only shrank to {named_size}"


main(*map(int, sys.argv[1:]))

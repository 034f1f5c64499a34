#!/usr/bin/env python3
"""Draws recordings as any_python.py does, with names in them. Each has to be accepted and folded with --names."""
import re
import sys

from helpers.grammar import NAMES, Recorder, check_drawn

# These take the place of some of the grammar's values. Each ? is a digit.
NAMED_VALUES = [
    "A", "m.B", "(m) . C?", "(m  # c\n.D)", "-É", "[A, 'y?']", "'y?'", "'y0?'", "'{?}\\{'", "R'\\?\\''", '"""?"?"""',
    "'\\ud800?'",
]


class NamingRecorder(Recorder):
    """Most of its runs have a numbered variable for each round, in place of x, and values that only --names sees."""

    def run(self, indent):
        self.stem, self.value = self.rng.choice(["", "x", "x", *NAMES]), self.rng.choice(NAMED_VALUES)
        return super().run(indent)

    def written(self, lines, indent, gap):
        if self.stem:
            name = f"{self.stem}{self.rng.randrange(10**4)}"
            lines = [re.sub(r"\bx\b", name, line) for line in ["x = f()", *lines]]
        text = super().written(lines, indent, gap)
        return re.sub("None|'#'|0o7|1_0|0b11|0XfF", lambda _: self.value.replace("?", str(self.rng.randrange(10))), text)


def main(count=20):
    for seed in range(count):
        check_drawn(seed, NamingRecorder, "--names")


main(*map(int, sys.argv[1:]))

#!/usr/bin/env python3
"""Folds random methods with --names, whose private names have either spelling, and has Python run both versions."""
import random
import re
import sys

from helpers.named_macros import calls_of
from helpers.program import folded

# Each ? is the recorded code. The prefix is what Python puts before a private name there.
PLACES = [
    ("class A:\n def run():\n  ?\nA.run()", "_A"),
    ("class _Big_:\n def run():\n  ?\n_Big_.run()", "_Big_"),
    ("class B:\n class A:\n  def run():\n   ?\nB.A.run()", "_A"),
    ("class A:\n def run():\n  def inner():\n   ?\n  inner()\nA.run()", "_A"),
]

# Each # is a round's number. Each @ is the prefix, and each ~ may be.
ROUNDS = [
    ["~__l# = tool.add(#)", "~__l#.count('a layer')"],
    ["~__l# = tool.add(#)", "~__l#0 = tool.add()", "tool.link(~__l#, ~__l#0)"],
    ["~__l__# = tool.add(#)", "tool.show_everywhere(~__l__#)"],
    ["tool.set_the_blending_mode(Mode.~__M#, #)"],
    ["Mode.~__M3 = tool.add()", "tool.set_the_blending_mode(Mode.~__M#, #)"],
    ["setattr(Mode, '@__M3', tool.add())", "tool.set_the_blending_mode(Mode.~__M#, #)"],
]

# A line for before the rounds, and one for after them. Each ! is a variable of some round.
OTHERS = [
    ("pass", "pass"), ("pass", "tool.show(!)"), ("pass", "tool.show([! for _ in 'a'])"), ("later.append(lambda: !)", "pass"),
    ("pass", "tool.show(f'{!}')"), ("~__l = tool.add()", "tool.show(~__l)"), ("~__l_2 = tool.add()", "tool.show(~__l_2)"),
]


def random_recording(rng):
    (place, prefix), form, (before, after) = rng.choice(PLACES), rng.choice(ROUNDS), rng.choice(OTHERS)

    def spelled(line):
        first, *pieces = line.split("~")
        return first + "".join(rng.choice(["", prefix]) + piece for piece in pieces)

    # As a rule, all rounds are spelled alike.
    usual = [spelled(line) for line in form]
    rounds = [line.replace("#", str(at)) for at in range(1, 7) for line in (form if rng.random() < 0.1 else usual)]
    variable = form[0].split()[0].replace("#", str(rng.randint(1, 6))) if form[0][0] == "~" else "NORMAL"
    indent = place[place.rindex("\n", 0, place.index("?")) : place.index("?")]
    body = indent.join(spelled(line.replace("!", variable).replace("@", prefix)) for line in [before, *rounds, after])
    constants = f"for n in range(7): setattr(Mode, f'{prefix}__M{{n}}', n)\n"
    return constants + place.replace("?", body) + "\n"


def main(count=100):
    merge_count = 0
    for seed in range(count):
        recording = random_recording(random.Random(seed))
        script = folded(recording, "--names", label=f"seed {seed}")
        assert calls_of(script) == calls_of(recording), f"seed {seed}: the calls differ"
        merge_count += bool(re.search(rb"__l_*(_2)? = tool.add\(. \+ i", script))
    assert merge_count > count / 10, f"only {merge_count} scripts merged their variables"


main(*map(int, sys.argv[1:]))

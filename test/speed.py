#!/usr/bin/env python3
"""A stroke's pixels repeat at every scale. Each of these should fold in a second or two, as should names."""
import math
import random
import re

from helpers.program import timed

LINES, MAX_SECONDS = 2000, 20

rng, strokes = random.Random(1), {}
for _ in range(4):
    angle, spacing = rng.uniform(0, math.tau), rng.uniform(1, 5)
    across, down = spacing * math.cos(angle), spacing * math.sin(angle)
    strokes[f"a stroke at {angle:.2f} radians"] = [(across * at, down * at) for at in range(LINES)]
strokes["a circle"] = [(300 * math.cos(at / 300), 300 * math.sin(at / 300)) for at in range(LINES)]
strokes["a diagonal stroke"] = [(at, 0.618034 * at) for at in range(LINES)]

for name, points in strokes.items():
    recording = "".join(f"canvas.dab({round(x)}, {round(y)})\n" for x, y in points)
    seconds = timed(recording, "-o", "script.py").seconds
    assert seconds < MAX_SECONDS, f"{name} took {seconds:.0f} s"

# Each # is a round's number, and each ? is any number.
ROUNDS = [
    "doc.setCurrentTime(#)\ndoc.exportImage('frame_#.png', info)\n",
    "desc#0 = Action()\ndesc#1 = Action()\ndesc#1.put(cid('Opct'), ?)\ndesc#0.put(desc#1)\nrun(desc#0, Dialog.NO)\n",
    "canvas.stamp('tip_?.png', ?, Blend.MODE_?)\n",
    "layer# = doc.add_layer('Cloud #')\nlayer?.move(#, ?)\n",
]
for form in ROUNDS:
    rounds = (form.replace("#", str(at)) for at in range(LINES // form.count("\n")))
    recording = re.sub(r"\?", lambda _: str(rng.randrange(99)), "".join(rounds))
    seconds = timed(recording, "-o", "script.py", "--names").seconds
    assert seconds < MAX_SECONDS / 4, f"{form!r} took {seconds:.0f} s"

#!/usr/bin/env python3
"""A stroke's pixels repeat at every scale. Each of these should fold in a second or two."""
import math
import os
import random
import resource
import subprocess
from pathlib import Path

LINES, MAX_SECONDS = 2000, 20


def seconds_for(points):
    """This is time on a processor, so other work on the machine hardly counts."""
    Path("recording.py").write_text("".join(f"canvas.dab({round(x)}, {round(y)})\n" for x, y in points))
    before = resource.getrusage(resource.RUSAGE_CHILDREN).ru_utime
    subprocess.run([os.environ["PROGRAM"], "recording.py", "-o", "script.py"], check=True)
    return resource.getrusage(resource.RUSAGE_CHILDREN).ru_utime - before


rng, strokes = random.Random(1), {}
for _ in range(4):
    angle, spacing = rng.uniform(0, math.tau), rng.uniform(1, 5)
    across, down = spacing * math.cos(angle), spacing * math.sin(angle)
    strokes[f"a stroke at {angle:.2f} radians"] = [(across * at, down * at) for at in range(LINES)]
strokes["a circle"] = [(300 * math.cos(at / 300), 300 * math.sin(at / 300)) for at in range(LINES)]
strokes["a diagonal stroke"] = [(at, 0.618034 * at) for at in range(LINES)]

for name, points in strokes.items():
    seconds = seconds_for(points)
    assert seconds < MAX_SECONDS, f"{name} took {seconds:.0f} s"

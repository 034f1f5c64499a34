#!/usr/bin/env python3
"""A stroke's pixels repeat at every scale. Each of these should fold in a second or two."""
import os
import resource
import subprocess
from pathlib import Path

LINES, MAX_SECONDS = 2000, 20


def seconds_for(points):
    """This is time on a processor, so other work on the machine hardly counts."""
    Path("recording.py").write_text("".join(f"canvas.dab({round(x)}, {round(y)})\n" for x, y in points))
    before = resource.getrusage(resource.RUSAGE_CHILDREN).ru_utime
    subprocess.run([os.environ["PROGRAM"], "recording.py", "-o", "script.py"], check=True)
    return resource.getrusage(resource.RUSAGE_CHILDREN).ru_utime - before


strokes = {"a diagonal stroke": [(at, 0.618034 * at) for at in range(LINES)]}
for name, points in strokes.items():
    seconds = seconds_for(points)
    assert seconds < MAX_SECONDS, f"{name} took {seconds:.0f} s"

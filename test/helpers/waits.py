"""Dashed lines and dragged shapes, which repeat at every scale, and the half minute that each may take."""
import math

from .program import timed

MAX_SECONDS = 30


def dashed_lines(slopes, length, is_drawn):
    return "".join(
        f"canvas.{'pixel' if is_drawn(at) else 'erase'}({at}, {round(at * slope)})\n"
        for slope in slopes
        for at in range(length)
    )


def ring(count):
    angles = (math.tau * at / count for at in range(count))
    return [(100 + 90 * math.cos(angle), 100 + 90 * math.sin(angle)) for angle in angles]


def as_polygon(points):
    return f"canvas.polygon({points})\n"


def as_path(points):
    return 'layer.add_path("M ' + " L ".join(f"{x},{y}" for x, y in points) + ' Z")\n'


def dragged(shape, across, down, written):
    return "".join(written([(round(x + across * at), round(y + down * at)) for x, y in shape]) for at in range(1000))


def check(name, recording, max_size, *options):
    """Limits the search's time on a processor, and the script's size. Returns the whole wait."""
    script, seconds, wait = timed(recording, *options, timeout=5 * MAX_SECONDS)
    print(f"{name}: {len(recording)} bytes became {len(script)} in {wait:.1f} s", flush=True)
    assert seconds < MAX_SECONDS, f"{name} took {seconds:.0f} s"
    assert len(script) <= max_size, f"{name} came to {len(script)} bytes"
    return wait

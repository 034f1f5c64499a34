#!/usr/bin/env python3
"""Draws the nests that known_loops.py seldom does. Compares each script's size with its loops'."""
import random
import sys

from helpers.known import check_sizes

# The search is a heuristic. These are the nests that it's known to miss, and by how many bytes.
KNOWN_MISSES = {"cycles 19": 103}


def loop(header, body):
    return [f"for {header}:", *("    " + line for line in body)]


def with_counts(rng, body):
    """An outer loop whose rounds differ in length."""
    return loop(f"i, count in enumerate({rng.choices(range(3, 9), k=rng.randint(3, 5))})", body)


def grids(rng):
    """A grid of buildings, each with a grid of windows. One of the inner counts may vary."""
    call, more = rng.choice(["rect", "draw_window"]), rng.choice(["", ", 30, 50"])
    x, y = f"{rng.randint(170, 250)} * j", f"{rng.randint(300, 500)} * i"
    counts, varied = [rng.randint(3, 4) for _ in range(4)], rng.randrange(4)
    counts[varied] = "count" if varied else counts[0]
    window = f"tool.{call}({x} + {rng.randint(5, 20)} * i2, {y} + {rng.randint(5, 35)} * k{more})"
    building = loop(f"k in range({counts[2]})", loop(f"i2 in range({counts[3]})", [window]))
    street = loop(f"j in range({counts[1]})", rng.choice([[], [f"tool.outline({x}, {y})"]]) + building)
    return with_counts(rng, street) if varied else loop(f"i in range({counts[0]})", street)


def towers(rng):
    """Each floor and each tower ends with the same call, or else begins with it."""
    call, shared = rng.choice(["dab", "stroke"]), [f"tool.{rng.choice(['merge_down', 'smooth'])}()"]
    x, y = f"{rng.randint(100, 250)} * i", f"{rng.randint(10, 60)} * j"
    floor = rng.choice([[], [f"tool.move({y})"], [f"tool.{call}({x}, {y}, length=40)"]])
    floor += loop(f"k in range({rng.randint(3, 7)})", [f"tool.{call}({x} + {rng.randint(5, 30)} * k, {y}, length=6)"])
    ending = rng.choice([shared, shared * 2, loop(f"_ in range({rng.randint(4, 60)})", shared)])
    tower = rng.choice([
        loop("j in range(count)", floor + shared) + ending,
        ending + loop("j in range(count)", shared + floor),
    ])
    return with_counts(rng, rng.choice([[], ["tool.new_layer()"], ["tool.add_layer(i)"]]) + tower)


def cycles(rng):
    """A cycle of sizes, of which one grows with each layer."""
    sizes = [str(size) for size in rng.sample(range(1, 60), rng.randint(3, 7))]
    sizes.insert(rng.choice([0, 2, len(sizes)]), f"{rng.randint(2, 40)} * i")
    cycle = loop(f"size in [{', '.join(sizes)}]", ["tool.set_size(size)", *rng.choice([[], ["tool.stamp()"]])])
    cycle = loop(f"_ in range({rng.choice([3, 5, 7, 'count'])})", cycle)
    dabs = loop("j in range(count)", [f"tool.dab({rng.randint(2, 39)} * i + 40 * j)"])
    start = rng.choice([[], ["tool.add_layer(22 * i)"], ["tool.dab(22 * i)"]])
    return with_counts(rng, start + rng.choice([cycle + dabs, dabs + cycle]))


def main(count=25):
    nests = {
        f"{draw.__name__} {seed}": "".join(line + "\n" for line in draw(random.Random(seed)))
        for draw in (grids, towers, cycles)
        for seed in range(count)
    }
    check_sizes(nests, KNOWN_MISSES)


main(*map(int, sys.argv[1:]))

#!/usr/bin/env python3
"""Draws loops with f-strings, constants and variables, records them, and compares the --names script's size."""
import ast
import itertools
import random
import re
import sys

from helpers.program import folded

# The search is a heuristic. These are the seeds that it's known to miss, and by how many bytes.
KNOWN_MISSES = {}

# Each ? is a value, and each ` is a variable of this round or of an outer one.
CALLS = ["`.move(?, ?)", "`.label(?)", "doc.link(`, `)", "doc.export(?)", "doc.refresh()", "`.hide()"]
STRINGS = ["Thumb {}", "shot/frame_{:04d}.png", "take {:02d}"]
MODES = ["Blend.ADD", "Blend.SCREEN", "NORMAL_MODE", "Blend.BURN"]


class Loop:
    """A loop that's written as the program would write it. Each line of its body is a Loop or a list of pieces."""

    def __init__(self, rng, outer):
        self.rng, self.nest, depth = rng, [*outer, self], len(outer)
        self.counter, self.column, self.variable = "ijk"[depth], "abc"[depth], ["group", "layer", "mask"][depth]
        self.count, self.has_counter, self.table = rng.randint(3, [9, 6, 4][depth]), False, None
        self.body = [self.line(f"${self.variable} = doc.add_{rng.choice([self.variable, 'node'])}(?)")]
        for _ in range(rng.randint(0, 3)):
            is_loop = depth < 2 and rng.random() < 0.35
            self.body.append(Loop(rng, self.nest) if is_loop else self.line(rng.choice(CALLS)))

    def line(self, form):
        """Returns a function that writes it, in the loop if it's given no rounds, and otherwise as recorded."""
        first, *pieces = re.sub("`", lambda _: "$" + self.rng.choice(self.nest).variable, form).split("?")
        values = [self.value() for _ in pieces]
        return lambda rounds: first + "".join(value(rounds) + piece for value, piece in zip(values, pieces))

    def value(self):
        rng, loop = self.rng, self.rng.choice(self.nest)
        kind = rng.choice(["number", "text", "text", "listed text", "mode"])
        if kind in ("listed text", "mode") and loop.table is None:
            loop.table = rng.choices(MODES if kind == "mode" else range(200), k=loop.count)
            code, at = loop.column, lambda rounds: loop.table[rounds[loop]]
        else:
            steps = {each: rng.randint(2, 30) for each in self.nest if each is loop or rng.random() < 0.5}
            start, kind = rng.randint(1, 20), "number" if kind == "mode" else kind
            for each in steps:
                each.has_counter = True
            code = " + ".join([str(start), *(f"{step} * {each.counter}" for each, step in steps.items())])
            at = lambda rounds: start + sum(step * rounds[each] for each, step in steps.items())
        if "text" not in kind:
            return lambda rounds: str(at(rounds)) if rounds else code
        string = rng.choice(STRINGS)
        return lambda rounds: repr(string.format(at(rounds))) if rounds else "f" + repr(string.replace("{", "{" + code))

    def written(self):
        if self.table is None:
            header = f"{self.counter if self.has_counter else '_' * len(self.nest)} in range({self.count})"
        else:
            table = f"[{', '.join(map(str, self.table))}]"
            header = f"{self.counter}, {self.column} in enumerate({table})" if self.has_counter else f"{self.column} in {table}"
        body = [row for line in self.body for row in (line.written() if isinstance(line, Loop) else [line({})])]
        return [f"for {header}:", *("    " + row.replace("$", "") for row in body)]

    def recorded(self, rounds, numbers):
        rows = []
        for at in range(self.count):
            inner, name = rounds | {self: at}, f"{self.variable}{next(numbers)}"
            for line in self.body:
                written = line.recorded(inner, numbers) if isinstance(line, Loop) else [line(inner)]
                rows += [row.replace("$" + self.variable, name) for row in written]
        return rows


def size_of(script):
    """This leaves out how tables are wrapped."""
    return len(ast.unparse(ast.parse(script)))


def main(count=60):
    misses = {}
    for seed in [*range(count), 384]:  # In the last, only the finished nest shows that its innermost loop pays.
        loop = Loop(random.Random(seed), [])
        recording = "".join(row + "\n" for row in loop.recorded({}, itertools.count(1)))
        script = folded(recording, "--names", label=f"seed {seed}").decode()
        assert not re.search(r"\b(group|layer|mask)[0-9]", script), f"seed {seed}: a round was left out"
        if (excess := size_of(script) - size_of("\n".join(loop.written()))) > 0:
            misses[seed] = excess
    assert misses == KNOWN_MISSES, f"{len(misses)} loops came back longer, by so many bytes: {misses}"


main(*map(int, sys.argv[1:]))

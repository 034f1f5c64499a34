#!/usr/bin/env python3
"""Draws loops, records their calls, and compares the folded script's size with the loops'."""
import random
import sys

from helpers.known import check_sizes

# Each ? is a value.
CALLS = [
    "tool.dab(?)", "tool.dab(?, ?)", "tool.dab(?, ?)", "tool.undo()", "tool.set_color(?)",
    "tool.stroke(?, ?, length=?, pressure=?)",
]
COLORS = ["red", "tan", "blue", "#6b4f2a", "#8a6a3b"]

# The search is a heuristic. These are the seeds that it's known to miss, and by how many bytes.
KNOWN_MISSES = {1: 1, 17: 1, 126: 1, 129: 36}


class Loop:
    """A loop that's written as the program would write it."""

    def __init__(self, rng, outer, names):
        self.rng, self.outer, self.names = rng, outer, names
        self.counter, self.has_counter, self.columns = "ijk"[len(outer)], False, {}
        self.count = rng.randint(3, [12, 8, 5][len(outer)])
        self.body = []
        for _ in range(rng.choice([1, 1, 2, 3])):
            if len(outer) < 2 and rng.random() < 0.35:
                self.body += Loop(rng, [*outer, self], names).lines()
            else:
                first, *pieces = rng.choice(CALLS).split("?")
                for piece in pieces:
                    first += self.value(first) + piece
                self.body.append(first)

    def column(self, stem, values):
        """Adds a column to the table, and returns its name."""
        stems = [stem] if stem else "abcdefgh"
        names = (f"{each}{number}" for number in ["", *range(2, 99)] for each in stems)
        name = next(name for name in names if name not in self.names)
        self.names.add(name)
        self.columns[name] = values
        return name

    def value(self, before):
        rng, loops = self.rng, [*self.outer, self]
        kind = rng.choice(["constant", "counter", "counter", "column"])
        if kind == "constant":
            return str(rng.randint(0, 300))
        if kind == "column":
            loop = rng.choice(loops)
            stem = before.split()[-1][:-1] if before.endswith("=") else "color" * ("color" in before)
            return loop.column(stem, rng.choices(COLORS if stem == "color" else range(500), k=loop.count))

        terms = [str(rng.randint(1, 300))] * rng.randint(0, 1)
        counted = rng.sample(loops, rng.randint(1, len(loops)))
        for loop in filter(counted.__contains__, loops):
            loop.has_counter = True
            terms.append(f"{rng.randint(2, 40)} * {loop.counter}")
        return f"({' + '.join(terms)}) / 100" if before.endswith("pressure=") else " + ".join(terms)

    def header(self):
        if not self.columns:
            count = self.count
            if self.outer and self.rng.random() < 0.2:  # The rounds of the outer loop differ in length.
                count = self.outer[-1].column("count", self.rng.choices(range(3, 9), k=self.outer[-1].count))
            return [f"for {self.counter if self.has_counter else '_'} in range({count}):"]

        names = ", ".join(self.columns)
        rows = [repr(row if len(row) > 1 else row[0]) for row in zip(*self.columns.values())]
        first, last = f"for {names} in [", "]:"
        if self.has_counter:
            names = f"({names})" if len(self.columns) > 1 else names
            first, last = f"for {self.counter}, {names} in enumerate([", "]):"
        width = 88 - 4 * len(self.outer)
        if len(f"{first}{', '.join(rows)}]):") <= width:
            return [first + ", ".join(rows) + last]
        lines = ["   "]
        for row in rows:
            if len(f"{lines[-1]} {row},") > width:
                lines.append("   ")
            lines[-1] += f" {row},"
        return [first, *lines, last]

    def lines(self):
        return self.header() + ["    " + line for line in self.body]


def random_script(rng):
    return "".join(line + "\n" for _ in range(rng.randint(1, 2)) for line in Loop(rng, [], set()).lines())


def main(count=150):
    check_sizes({seed: random_script(random.Random(seed)) for seed in range(count)}, KNOWN_MISSES)


main(*map(int, sys.argv[1:]))

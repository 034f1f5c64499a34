#!/usr/bin/env python3
"""Folds random recordings, and has Python run both versions against a tool that logs its calls.

Comments are logged as if they were calls, and the rows outside the loops are compared as bytes.
"""
import ast
import io
import random
import re
import sys
import tokenize
import types

from helpers.program import folded

# Each ? is a value.
STATEMENTS = [
    "tool.dab(?, ?)",
    "tool.dab(?, ?, size=?)  # soft",
    "tool.set_color(?)",
    "tool.set_range(?); tool.set_for(?)",
    "tool.undo(i, a, _, size)",
    "tool.path([(?, ?), (?, 7)], closed=[])",
    "# Brush\ntool.do('Brush', {\n    'Size': ?,  # pixels\n    'Tip': (?, 'é'),\n})",
    "tool.scale(Unit() * ?, Unit() ** ?, Unit() - ?)",
    "tool.opacity = ?",
    "tool.later(lambda: (i, 3), ?)",
    "tool.blur(?)\n# Blurred",
    "tool.fill(?)  # at ?",
]

# Each ? is a number that comes only once, so these can't fold, and have to stay as they are.
ASIDES = [
    "# Note ?  ",
    "#?\n\n\n# and ?",
    "      # Indented ?",
    "tool . once_? ( 0X1f,\"a\" ,1.50 ) ;",
    "tool.once_?(\n\n  1,  # one\n     )\t# é",
    "if ?: tool.dab( 1,2 )",
]
ODD_VALUES = [
    "0", "1", "1.0", "True", "None", "-0.0", "0.0", "0x10", "1_000", "1e300", "5e-324", "2j", str(2**70),
    "0.30000000000000004", "'a'", '"a"', "b'#'", "'a' 'b'", "[]", "[1, 2]", "(1,)", "(0, [1])", "{1: [2]}",
]
PRELUDE = "i, a, _, size = 'i', 'a', '_', 'size'\n"

# Lines for before and after a recording, which reach names that its text doesn't show.
SURROUNDINGS = [
    ("from host import *", "tool.show(j, b)"),
    ("exec('j = k = b = c = color = 77')", "tool.show(eval('j, k, b, c, color'))"),
    ("globals().update(j=1, b=2)", "tool.show(globals()['j'], globals()['b'])"),
    ("look = locals", "tool.show(sorted(look()))"),
    ("", "tool.show(sorted(vars()))"),
    ("", "tool.show(dir())"),
]

# With either of the last two, loops can't rely on a new import.
STAR_IMPORTS = [
    "from host import *",
    "from host import *; tool.show(\n    j)  # both",
    "from host import *\ndef later():\n" + "    tool.undo()\n" * 9 + "later()",
    "if tool: from host import *",
    "from host import *\ntool.show(range)",
]
sys.modules["host"] = types.SimpleNamespace(j=1, b=2, range=None, enumerate=None)


class Unit:
    def __mul__(self, other):
        return ("*", other)

    def __pow__(self, other):
        return ("**", other)

    def __sub__(self, other):
        return ("-", other)


def spoil(value):
    """Changes every list in an argument, so that one which is passed twice shows in the log."""
    if isinstance(value, dict):
        value = tuple(value.values())
    if isinstance(value, list | tuple):
        for item in value:
            spoil(item)
    if isinstance(value, list):
        value.append("used")


def calls_of(script):
    log, callbacks = [], []

    class Tool:
        def __getattr__(self, name):
            return lambda *arguments, **keywords: setattr(self, name, (arguments, keywords))

        def __setattr__(self, name, value):
            log.append(repr((name, value)))
            spoil(value)
            log.append(repr(value))

        def later(self, callback, value):
            callbacks.append(callback)
            self.waiting = value

    exec(script, {"tool": Tool(), "Unit": Unit})
    return log + [callback() for callback in callbacks]


def with_comments_as_calls(script):
    """Puts a call after each line for every comment in it, so that they're counted and ordered too."""
    rows, calls = script.decode().splitlines(), []
    for token in tokenize.tokenize(io.BytesIO(script).readline):
        row, column = token.start[0] - 1, token.start[1]
        # No call could stand where that aside does. It's looked for in the text.
        if token.type == tokenize.COMMENT and not token.string.startswith("# Indented"):
            rows[row] = rows[row][:column]
            calls.append(f"tool.comment({token.string!r})")
            if not rows[row].strip():
                rows[row] += calls.pop()
        elif token.type == tokenize.NEWLINE:
            rows[row], calls = "; ".join([rows[row].rstrip(" \t;"), *calls]), []
    return "\n".join(rows)


def keeps_unfolded_text(script, recording):
    """Whether the recording is the script with something else in place of each loop."""
    # A loop is its header, the bracket that closes its table, and whatever is indented further.
    first, *rest = re.split(rb"(?m)^([ \t]*)for .*\n(?:\1[ \t\])].*\n)*", script)[::2]
    if not rest:
        return script == recording
    at = len(first)
    for piece in rest[:-1]:
        at = recording.find(b"\n" + piece, at)
        if at < 0:
            return False
        at += 1 + len(piece)
    return recording.startswith(first) and recording[at:].endswith(b"\n" + rest[-1])


def wasteful_loops(script):
    """Yields each loop, at any depth, whose rounds would take no more text if they were written out."""
    rows = script.splitlines(keepends=True)
    for node in ast.walk(ast.parse(script)):
        match node:
            case ast.For(ast.Name(name), ast.Call(ast.Name("range"), [ast.Constant(count)])):
                values = [b"%d" % at for at in range(count)]
            case ast.For(ast.Name(name), ast.List(cells)) if all(cell.lineno == cell.end_lineno for cell in cells):
                values = [rows[cell.lineno - 1][cell.col_offset : cell.end_col_offset] for cell in cells]
            case _:
                continue
        indent, end = rows[node.body[0].lineno - 1][: node.body[0].col_offset], node.end_lineno
        while end < len(rows) and rows[end].startswith(indent + b"#"):
            end += 1
        body = b"".join(row[len(indent) - node.col_offset :] for row in rows[node.iter.end_lineno : end])
        pieces = re.split(rb"(?<![\w.'\"])%b(?![\w='])" % name.encode(), body)
        folded = b"".join(rows[node.lineno - 1 : end])
        if sum(len(value.join(pieces)) for value in values) <= len(folded):
            yield folded


def random_value(rng, depth):
    """A function from the rounds of the loops around a value to its text."""
    start, steps = rng.randint(-20, 20), [rng.choice([0, 1, -1, 5, 25]) for _ in range(depth)]
    table, level = rng.choices(ODD_VALUES, k=12), rng.randrange(depth)

    def steady(rounds):
        return start + sum(step * at for step, at in zip(steps, rounds))

    return rng.choice([
        lambda rounds: table[0],
        lambda rounds: table[rounds[level]],
        lambda rounds: rng.choice(table),
        lambda rounds: repr(steady(rounds)),
        lambda rounds: repr(steady(rounds) * rounds[level]),
        lambda rounds: repr(steady(rounds) / 100),
        lambda rounds: repr(steady(rounds) * 0.1),
        lambda rounds: repr(steady(rounds) + (rng.random() < 0.1)),
    ])


def random_macro(rng, depth):
    """A function from the rounds of the loops around a macro to its lines."""
    if depth == 4 or rng.random() < 0.2 * depth:
        first, *pieces = rng.choice(STATEMENTS).split("?")
        values = [random_value(rng, depth) for _ in pieces]
        return lambda rounds: [first + "".join(value(rounds) + piece for value, piece in zip(values, pieces))]

    body = [random_macro(rng, depth + 1) for _ in range(rng.randint(1, 2))]
    count, growth = rng.randint(1, 5), rng.choice([0, 0, 1])
    return lambda rounds: [
        line for at in range(count + growth * (rounds[-1] % 4)) for macro in body for line in macro([*rounds, at])
    ]


def random_washes(rng):
    """Short runs of a long value, whose loops pay only until an outer table takes the value."""
    lines, repeats = [], rng.randint(2, 3)
    for _ in range(rng.randint(0, 4)):
        lines += [f"tool.a('textures/watercolor/paper/{rng.randrange(999)}.png')"] * repeats
        lines += [f"tool.dab({at}, 0)" for at in range(rng.randint(5, 9))]
    return lines


def random_recording(rng):
    """Returns a recording, and the asides that it has."""
    lines = [line for _ in range(6) for line in random_macro(rng, 1)([0])] + random_washes(rng)
    indent = rng.choice(["  ", "\t"]) if rng.random() < 0.3 else ""
    line_break = rng.choice(["\n", "\r\n"])
    asides = [rng.choice(ASIDES).replace("?", str(number)) for number in range(rng.randint(0, 8))]
    for aside in asides:
        lines.insert(rng.randint(0, len(lines)), aside)

    def written(text, indent=""):
        return "".join(indent + row + line_break for row in text.splitlines()).encode()

    body = written("\n".join(lines), indent)
    if indent:
        body = written("def macro():") + body + written("macro()")
    return written(PRELUDE) + body, [b"\n" + written(aside, indent) for aside in asides]


def check_hidden_names(count):
    for seed in range(count):
        before, after = SURROUNDINGS[seed % len(SURROUNDINGS)]
        recording = b"%b\n%b%b\n" % (before.encode(), random_recording(random.Random(seed))[0], after.encode())
        script = folded(recording, label=f"seed {seed}")
        assert calls_of(script) == calls_of(recording), f"seed {seed}: a hidden name changed a call"


def check_star_imports(count):
    """Puts imports that spoil `range` and `enumerate` between recordings, and runs them all twice over."""
    for seed in range(count):
        rng = random.Random(seed)
        imports = rng.choices(STAR_IMPORTS, weights=[8, 4, 4, 1, 1], k=rng.randint(1, 3))
        pieces = [*imports, *("\n".join(random_macro(rng, 1)([0]) + random_washes(rng)) for _ in range(3))]
        rng.shuffle(pieces)
        recording = (PRELUDE + "\n".join(pieces) + "\n").encode()
        script = folded(recording, label=f"seed {seed}")
        assert calls_of(script * 2) == calls_of(recording * 2), f"seed {seed}: an import * changed a call"
        assert len(script) < len(recording) or script == recording, f"seed {seed}: the script grew"
        if set(imports) <= set(STAR_IMPORTS[:3]):
            below = script.rpartition(b"import *")[2]
            names = b", ".join(name for name in (b"enumerate", b"range") if b" in %b(" % name in below)
            assert b"__import__" not in below, f"seed {seed}: a loop is clumsier than it need be"
            assert re.findall(b"from builtins import (.*)", script) == [names] * bool(names), f"seed {seed}"


def main(count=60):
    check_hidden_names(count // 5)
    check_star_imports(count // 2)
    recorded_size = folded_size = 0
    for seed in range(count):
        recording, asides = random_recording(random.Random(seed))
        script = folded(recording, label=f"seed {seed}")
        assert calls_of(script) == calls_of(recording), f"seed {seed}: the calls differ"
        assert calls_of(with_comments_as_calls(script)) == calls_of(with_comments_as_calls(recording)), (
            f"seed {seed}: the comments differ"
        )
        assert keeps_unfolded_text(script, recording), f"seed {seed}: unfolded text changed"
        assert all(script.count(aside) == 1 for aside in asides), f"seed {seed}: an aside changed"
        assert len(script) <= len(recording), f"seed {seed}: the script grew"
        assert not (loops := list(wasteful_loops(script))), f"seed {seed}: these loops save nothing: {loops}"
        recorded_size += len(recording)
        folded_size += len(script)
    assert folded_size < recorded_size / 2, f"{recorded_size} bytes only shrank to {folded_size}"


if __name__ == "__main__":
    main(*map(int, sys.argv[1:]))

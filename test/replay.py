#!/usr/bin/env python3
"""Folds random recordings, and has Python run both versions against a tool that logs its calls.

Comments are logged as if they were calls, and the rows outside the loops are compared as bytes.
"""
import ast
import random
import re
import sys
import types

from helpers.macros import PRELUDE, calls_of, random_macro, random_recording, random_washes, with_comments_as_calls
from helpers.program import folded

# Lines for before and after a recording, which reach names that its text doesn't show.
SURROUNDINGS = [
    ("from host import *", "tool.show(j, b)"),
    ("exec('j = k = b = c = color = 77')", "tool.show(eval('j, k, b, c, color'))"),
    ("globals().update(j=1, b=2)", "tool.show(globals()['j'], globals()['b'])"),
    ("look = locals", "tool.show(sorted(look()))"),
    ("", "tool.show(sorted(vars()))"),
    ("", "tool.show(dir())"),
]

# With either of the last two, loops can't rely on a new import.
STAR_IMPORTS = [
    "from host import *",
    "from host import *; tool.show(\n    j)  # both",
    "from host import *\ndef later():\n" + "    tool.undo()\n" * 9 + "later()",
    "if tool: from host import *",
    "from host import *\ntool.show(range)",
]
sys.modules["host"] = types.SimpleNamespace(j=1, b=2, range=None, enumerate=None)


def keeps_unfolded_text(script, recording):
    """Whether the recording is the script with something else in place of each loop."""
    # A loop is its header, the bracket that closes its table, and whatever is indented further.
    first, *rest = re.split(rb"(?m)^([ \t]*)for .*\n(?:\1[ \t\])].*\n)*", script)[::2]
    if not rest:
        return script == recording
    at = len(first)
    for piece in rest[:-1]:
        at = recording.find(b"\n" + piece, at)
        if at < 0:
            return False
        at += 1 + len(piece)
    return recording.startswith(first) and recording[at:].endswith(b"\n" + rest[-1])


def wasteful_loops(script):
    """Yields each loop, at any depth, whose rounds would take no more text if they were written out."""
    rows = script.splitlines(keepends=True)
    for node in ast.walk(ast.parse(script)):
        match node:
            case ast.For(ast.Name(name), ast.Call(ast.Name("range"), [ast.Constant(count)])):
                values = [b"%d" % at for at in range(count)]
            case ast.For(ast.Name(name), ast.List(cells)) if all(cell.lineno == cell.end_lineno for cell in cells):
                values = [rows[cell.lineno - 1][cell.col_offset : cell.end_col_offset] for cell in cells]
            case _:
                continue
        indent, end = rows[node.body[0].lineno - 1][: node.body[0].col_offset], node.end_lineno
        while end < len(rows) and rows[end].startswith(indent + b"#"):
            end += 1
        body = b"".join(row[len(indent) - node.col_offset :] for row in rows[node.iter.end_lineno : end])
        pieces = re.split(rb"(?<![\w.'\"])%b(?![\w='])" % name.encode(), body)
        folded = b"".join(rows[node.lineno - 1 : end])
        if sum(len(value.join(pieces)) for value in values) <= len(folded):
            yield folded


def check_hidden_names(count):
    for seed in range(count):
        before, after = SURROUNDINGS[seed % len(SURROUNDINGS)]
        recording = b"%b\n%b%b\n" % (before.encode(), random_recording(random.Random(seed))[0], after.encode())
        script = folded(recording, label=f"seed {seed}")
        assert calls_of(script) == calls_of(recording), f"seed {seed}: a hidden name changed a call"


def check_star_imports(count):
    """Puts imports that spoil `range` and `enumerate` between recordings, and runs them all twice over."""
    for seed in range(count):
        rng = random.Random(seed)
        imports = rng.choices(STAR_IMPORTS, weights=[8, 4, 4, 1, 1], k=rng.randint(1, 3))
        pieces = [*imports, *("\n".join(random_macro(rng, 1)([0]) + random_washes(rng)) for _ in range(3))]
        rng.shuffle(pieces)
        recording = (PRELUDE + "\n".join(pieces) + "\n").encode()
        script = folded(recording, label=f"seed {seed}")
        assert calls_of(script * 2) == calls_of(recording * 2), f"seed {seed}: an import * changed a call"
        assert len(script) < len(recording) or script == recording, f"seed {seed}: the script grew"
        if set(imports) <= set(STAR_IMPORTS[:3]):
            below = script.rpartition(b"import *")[2]
            names = b", ".join(name for name in (b"enumerate", b"range") if b" in %b(" % name in below)
            assert b"__import__" not in below, f"seed {seed}: a loop is clumsier than it need be"
            assert re.findall(b"from builtins import (.*)", script) == [names] * bool(names), f"seed {seed}"


def main(count=60):
    check_hidden_names(count // 5)
    check_star_imports(count // 2)
    recorded_size = folded_size = 0
    for seed in range(count):
        recording, asides = random_recording(random.Random(seed))
        script = folded(recording, label=f"seed {seed}")
        assert calls_of(script) == calls_of(recording), f"seed {seed}: the calls differ"
        assert calls_of(with_comments_as_calls(script)) == calls_of(with_comments_as_calls(recording)), (
            f"seed {seed}: the comments differ"
        )
        assert keeps_unfolded_text(script, recording), f"seed {seed}: unfolded text changed"
        assert all(script.count(aside) == 1 for aside in asides), f"seed {seed}: an aside changed"
        assert len(script) <= len(recording), f"seed {seed}: the script grew"
        assert not (loops := list(wasteful_loops(script))), f"seed {seed}: these loops save nothing: {loops}"
        recorded_size += len(recording)
        folded_size += len(script)
    assert folded_size < recorded_size / 2, f"{recorded_size} bytes only shrank to {folded_size}"


main(*map(int, sys.argv[1:]))

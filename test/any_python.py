#!/usr/bin/env python3
"""Draws recordings from most of Python's grammar, in odd layouts. Each has to be accepted, and folded.

They can't be run, so it's the program's own final check that compares the calls.
A steady number also has to become a counter, in each place where the grammar has one.
"""
import ast
import random
import re
import sys

from helpers.grammar import EXPRESSIONS, STATEMENTS, WITNESS, Recorder, check_drawn, is_python, random_rounds
from helpers.program import folded

ACTIONS = (ast.Expr, ast.Assign, ast.AugAssign, ast.AnnAssign, ast.Delete)


def is_fixed(node):
    """Whether this reads the number 777 late, uses it as an object, as `(777).real` does, or is just that."""
    match node:
        case ast.Lambda() | ast.GeneratorExp() | ast.ListComp() | ast.SetComp() | ast.DictComp():
            return "777" in ast.unparse(node)
        case ast.Attribute() | ast.Subscript() | ast.Starred() | ast.Expr():
            return ast.unparse(node.value) in ("777", "-777")
    return False


def can_count(statement):
    """Whether a loop can hold this, with a name in place of its ?."""
    text = in_function([statement.replace("?", "777")])
    if re.search(r"\w\?|\?\w", statement) or not is_python(text):
        return False
    function = ast.parse(text).body[0]
    return all(isinstance(line, ACTIONS) for line in function.body) and not any(map(is_fixed, ast.walk(function)))


def in_function(lines):
    return "async def m():\n" + "".join(f" {line}\n" for line in lines)


def check_counters():
    """Tries each ? of each statement, and of each expression inside each other one."""
    forms = STATEMENTS + EXPRESSIONS + [outer.replace("$", inner) for outer in EXPRESSIONS for inner in EXPRESSIONS]
    forms = {form.replace("$", "x").replace("`", "y") for form in forms if "\\" not in form}
    statements = sorted(filter(can_count, (
        form[:at].replace("?", "1") + "?" + form[at + 1 :].replace("?", "1")
        for form in forms for at in range(len(form)) if form[at] == "?"
    )))
    runs = [[statement.replace("?", str(number)) for number in range(7001, 7009)] for statement in statements]
    scripts = folded("".join(map(in_function, runs))).decode().split("async def")[1:]
    missed = [statement for statement, script in zip(statements, scripts, strict=True) if "7008" in script]
    assert not missed, f"{len(missed)} of {len(statements)} numbers didn't become counters, as in {missed[::50]}"


def check_neighbors():
    """Puts each statement, ended in each way, right above a run that begins with a comment or a call."""
    rng, rounds = random.Random(0), [f"# c\n{WITNESS}\n" * 9, f"{WITNESS}\n# c\n" * 9]
    lines = [random_rounds(rng, form, 1)[0] + end for form in STATEMENTS for end in ["", ";", " \\", "; \\"]]
    pieces = list(filter(is_python, (f"{line}\n{run}pass\n" for line in lines for run in rounds)))
    assert folded("".join(pieces)).count(WITNESS.encode()) <= 2 * len(pieces), "a run below some statement wasn't folded"


def main(count=100):
    check_counters()
    check_neighbors()
    for seed in range(count):
        check_drawn(seed, Recorder)


main(*map(int, sys.argv[1:]))

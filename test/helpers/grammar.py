"""Draws recordings from most of Python's grammar, in odd layouts."""
import random
import re
import warnings

from .program import folded

warnings.simplefilter("ignore")

# In these, $ is an expression, ? is a value that may change from round to round, and ` is a name.
EXPRESSIONS = [
    "f(?)", "f(?, ?)", "f($, ?)", "f(`=?)", "f(*$, **$)", "f(k=?, *[?])", "`.set_`(?)", "($).`", "($)[?]", "x[?, ?]",
    "x[?:?:$]", "x[..., ?:]", "x[*$]", "(?, $)", "[?, *$]", "{?, $}", "{?: ?, **$}", "{'`': ?}", "((?))", "(-?)",
    "(~$)", "(not ?)", "(? + $)", "(? - ?)", "(? * ?)", "(? / ?)", "(x // ?)", "(? ** x)", "(x ** ?)", "(x @ ?)",
    "(x % ? >> ? | ? ^ ? & ?)", "(? < $ is not x)", "(? and $ or ?)", "(? if $ else ?)", "(lambda a=?, *b: $)",
    "[? for ` in $ if ?]", "{? for x in $}", "{x: ? for x in $}", "f(? for x in $)", "f'{x!r:>{`}} #'", "`",
    "f(\n?,  # it's\n\n\t?\n)", "f([?,  # \"\n# b\n ?])", "f(?, \\\n ?)", "f(  ?  ,?,)", "f(?\f)",
    "(?if x else?)", "(x in?)", "(not?)", "(x or?)",
]
STATEMENTS = [
    "$", "$", "$", "` = ?", "x = y[?] = ?, $", "x, *` = ?", "[] = ?", "x.` += ?", "x[?] //= ?, ?", "?, ?", "?", "x: $ = ?",
    "$; $", "$ ;", "$  # c", "$#\\", "$; \\\n$", "x = \\\n?", "$ \\\n ;", "\\\n$", "del x[?]", "assert $, ?", "raise $ from $",
    "pass", "return ?", "yield ?", "x = yield from $", "await f(?)", "f(` := ?)", "break", "continue", "global g1",
    "import `.b", "import m as `", "from . import `", "$; pass", "# c", "#", "# é\u2028\x0b\x85 ", "# type: int",
    "[], x = ?",
]
# Each of these lines is followed by a block.
HEADERS = [
    "if $:", "if $:|elif $:|else:", "for ` in $:", "for x.y in range(3):|else:", "for [] in [[]]:", "while $:|else:",
    "try:|except E as `:|else:|finally:", "try:|except* E:", "with $ as `, $:", "def `(`, /, *p, q=?, **r):",
    "async def m():", "async for x in $:", "async with $:", "class `($):", "match $:",
]
CASES = "case [1, *`]:|case {1: _, **`} if $:|case C(x=`) as y:"
NAMES = ["i", "j", "a", "_", "size", "count", "rows", "range", "enumerate", "match", "print", "__import__", "é", "ｉ"]
VALUES = [
    "0", "-1", "+1", "- 1", "-(1)", "00", "0b11", "0o7", "0XfF", "1_0", str(10**18), "9" * 18, "9" * 400, "1.", ".5", "-0.0",
    "1e-7", "1E22", "1e308", "1e999", "-1e999", "5e-324", "1j", "-1j", "True", "-True", "+False", "None", "...", "''",
    "'#'", "u'a'", "r'\\d'", "'\\d'", "b'\\0'", "'\\ud800'", "'😀'", "'a' \"b\"", "('a'\n'b')", "'''a\n # b'''", "'a\\\nb'",
    "(-\n1)", "(-  # c\n1)", "()", "[]", "{}", "{1}", "(1,)", "[[]]", "{1: [2]}", "(1,  # c\n2)", "[\n1,\n]",
]

# This run goes wherever a loop may stand, and has to be gone from the script.
WITNESS = "canvas.witness_that_folding_still_happens()"


def random_template(rng, form, depth=0):
    def expand(found):
        if found[0] == "`":
            return rng.choice(NAMES)
        return random_template(rng, rng.choice(EXPRESSIONS if depth < 2 else ["x", "f(?)"]), depth + 1)

    return re.sub(r"[$`]", expand, form)


def random_rounds(rng, form, count):
    """The same statement several times, with values that stay, count or vary."""
    first, *pieces = random_template(rng, form).split("?")
    lines = [first] * count
    for piece in pieces:
        start, step = rng.randint(-9, 9), rng.choice([1, -3, 0.5, 1e-9, 10**17])
        column = rng.choice([
            [rng.choice(VALUES)] * count,
            rng.choices(VALUES, k=count),
            [value for value in rng.choices(VALUES, k=count) for _ in range(4)],
            [repr(start + step * at) for at in range(count)],
        ])
        lines = [line + value + piece for line, value in zip(lines, column)]
    return lines


def is_python(text):
    try:
        compile(text.encode(), "recording", "exec")
    except SyntaxError:
        return False
    return True


class Recorder:
    def __init__(self, rng):
        self.rng, self.step = rng, rng.choice([" ", "    ", "\t"])

    def block(self, context, indent, is_in_class=False):
        """`context` has the headers around the block. What Python doesn't allow there is drawn again."""
        parts = [f"{indent}{'pass' if is_in_class else WITNESS}\n" * 9 + f"{indent}pass\n"]
        while len(parts) < (4 if indent else 12):
            is_compound = self.rng.random() < 0.4 / (1 + len(indent) / len(self.step)) ** 2
            part = self.compound(context, indent, is_in_class) if is_compound else self.run(indent)
            if is_python(f"{context}{indent}pass\n{part}"):
                parts.insert(self.rng.randint(0, len(parts)), part)
        return "".join(parts)

    def run(self, indent):
        count, gap = self.rng.randint(2, 12), self.rng.choice(["", "", "", "\n", " \t\n", "\f\n"])
        indent = self.rng.choice([""] * 9 + ["\f"]) + indent
        body = [random_rounds(self.rng, form, count) for form in self.rng.choices(STATEMENTS, k=self.rng.randint(1, 3))]
        return "".join(self.written(lines, indent, gap) for lines in zip(*body))

    def written(self, lines, indent, gap):
        return "".join(f"{indent}{line}\n{gap}" for line in lines)

    def compound(self, context, indent, is_in_class):
        form, text = self.rng.choice(HEADERS), ""
        if form.startswith(("class", "def", "async def")):
            is_in_class = form.startswith("class")
        if form.startswith("match"):
            form, text, indent = CASES, f"{indent}match x:\n", indent + self.step
        context += text
        for clause in form.split("|"):
            header = indent + random_rounds(self.rng, clause, 1)[0] + "\n"
            opening = header if clause.startswith(("class", "def", "async def", "case")) else f"{indent}while x:\n"
            if not is_python(f"{context}{opening}{indent}{self.step}pass\n"):
                return ""
            text += header + self.block(context + opening, indent + self.step, is_in_class)
        return text


def random_recording(rng, recorder=Recorder):
    text = recorder(rng).block("", "")
    breaks = rng.choice([["\n"], ["\r\n"], ["\r"], ["\n", "\r\n"]])
    text = re.sub("\n", lambda _: rng.choice(breaks), text)
    return rng.choice(["", "\ufeff", "# coding: utf-8\n", "from __future__ import annotations\n"]) + text


def check_drawn(seed, recorder, *options):
    recording = random_recording(random.Random(seed), recorder)
    assert is_python(recording), f"seed {seed}: this test drew something that isn't Python"
    script = folded(recording, *options, label=f"seed {seed}").decode()
    assert is_python(script), f"seed {seed} {options}: the script isn't Python"
    assert script.count(WITNESS) * 9 == recording.count(WITNESS), f"seed {seed} {options}: a plain run wasn't folded"

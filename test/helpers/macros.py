"""Draws recordings of nested macros, and has Python run a script against a tool that logs its calls."""
import io
import tokenize

# Each ? is a value.
STATEMENTS = [
    "tool.dab(?, ?)",
    "tool.dab(?, ?, size=?)  # soft",
    "tool.set_color(?)",
    "tool.set_range(?); tool.set_for(?)",
    "tool.undo(i, a, _, size)",
    "tool.path([(?, ?), (?, 7)], closed=[])",
    "# Brush\ntool.do('Brush', {\n    'Size': ?,  # pixels\n    'Tip': (?, 'é'),\n})",
    "tool.scale(Unit() * ?, Unit() ** ?, Unit() - ?)",
    "tool.opacity = ?",
    "tool.later(lambda: (i, 3), ?)",
    "tool.blur(?)\n# Blurred",
    "tool.fill(?)  # at ?",
]

# Each ? is a number that comes only once, so these can't fold, and have to stay as they are.
ASIDES = [
    "# Note ?  ",
    "#?\n\n\n# and ?",
    "      # Indented ?",
    "tool . once_? ( 0X1f,\"a\" ,1.50 ) ;",
    "tool.once_?(\n\n  1,  # one\n     )\t# é",
    "if ?: tool.dab( 1,2 )",
]
ODD_VALUES = [
    "0", "1", "1.0", "True", "None", "-0.0", "0.0", "0x10", "1_000", "1e300", "5e-324", "2j", str(2**70),
    "0.30000000000000004", "'a'", '"a"', "b'#'", "'a' 'b'", "[]", "[1, 2]", "(1,)", "(0, [1])", "{1: [2]}",
]
PRELUDE = "i, a, _, size = 'i', 'a', '_', 'size'\n"


def random_value(rng, depth):
    """A function from the rounds of the loops around a value to its text."""
    start, steps = rng.randint(-20, 20), [rng.choice([0, 1, -1, 5, 25]) for _ in range(depth)]
    table, level = rng.choices(ODD_VALUES, k=12), rng.randrange(depth)

    def steady(rounds):
        return start + sum(step * at for step, at in zip(steps, rounds))

    return rng.choice([
        lambda rounds: table[0],
        lambda rounds: table[rounds[level]],
        lambda rounds: rng.choice(table),
        lambda rounds: repr(steady(rounds)),
        lambda rounds: repr(steady(rounds) * rounds[level]),
        lambda rounds: repr(steady(rounds) / 100),
        lambda rounds: repr(steady(rounds) * 0.1),
        lambda rounds: repr(steady(rounds) + (rng.random() < 0.1)),
    ])


def random_macro(rng, depth):
    """A function from the rounds of the loops around a macro to its lines."""
    if depth == 4 or rng.random() < 0.2 * depth:
        first, *pieces = rng.choice(STATEMENTS).split("?")
        values = [random_value(rng, depth) for _ in pieces]
        return lambda rounds: [first + "".join(value(rounds) + piece for value, piece in zip(values, pieces))]

    body = [random_macro(rng, depth + 1) for _ in range(rng.randint(1, 2))]
    count, growth = rng.randint(1, 5), rng.choice([0, 0, 1])
    return lambda rounds: [
        line for at in range(count + growth * (rounds[-1] % 4)) for macro in body for line in macro([*rounds, at])
    ]


def random_washes(rng):
    """Short runs of a long value, whose loops pay only until an outer table takes the value."""
    lines, repeats = [], rng.randint(2, 3)
    for _ in range(rng.randint(0, 4)):
        lines += [f"tool.a('textures/watercolor/paper/{rng.randrange(999)}.png')"] * repeats
        lines += [f"tool.dab({at}, 0)" for at in range(rng.randint(5, 9))]
    return lines


def random_recording(rng):
    """Returns a recording, and the asides that it has."""
    lines = [line for _ in range(6) for line in random_macro(rng, 1)([0])] + random_washes(rng)
    indent = rng.choice(["  ", "\t"]) if rng.random() < 0.3 else ""
    line_break = rng.choice(["\n", "\r\n"])
    asides = [rng.choice(ASIDES).replace("?", str(number)) for number in range(rng.randint(0, 8))]
    for aside in asides:
        lines.insert(rng.randint(0, len(lines)), aside)

    def written(text, indent=""):
        return "".join(indent + row + line_break for row in text.splitlines()).encode()

    body = written("\n".join(lines), indent)
    if indent:
        body = written("def macro():") + body + written("macro()")
    return written(PRELUDE) + body, [b"\n" + written(aside, indent) for aside in asides]


class Unit:
    def __mul__(self, other):
        return ("*", other)

    def __pow__(self, other):
        return ("**", other)

    def __sub__(self, other):
        return ("-", other)


def spoil(value):
    """Changes every list in an argument, so that one which is passed twice shows in the log."""
    if isinstance(value, dict):
        value = tuple(value.values())
    if isinstance(value, list | tuple):
        for item in value:
            spoil(item)
    if isinstance(value, list):
        value.append("used")


def calls_of(script):
    log, callbacks = [], []

    class Tool:
        def __getattr__(self, name):
            return lambda *arguments, **keywords: setattr(self, name, (arguments, keywords))

        def __setattr__(self, name, value):
            log.append(repr((name, value)))
            spoil(value)
            log.append(repr(value))

        def later(self, callback, value):
            callbacks.append(callback)
            self.waiting = value

    exec(script, {"tool": Tool(), "Unit": Unit})
    return log + [callback() for callback in callbacks]


def with_comments_as_calls(script):
    """Puts a call after each line for every comment in it, so that they're counted and ordered too."""
    rows, calls = script.decode().splitlines(), []
    for token in tokenize.tokenize(io.BytesIO(script).readline):
        row, column = token.start[0] - 1, token.start[1]
        # No call could stand where that aside does. It's looked for in the text.
        if token.type == tokenize.COMMENT and not token.string.startswith("# Indented"):
            rows[row] = rows[row][:column]
            calls.append(f"tool.comment({token.string!r})")
            if not rows[row].strip():
                rows[row] += calls.pop()
        elif token.type == tokenize.NEWLINE:
            rows[row], calls = "; ".join([rows[row].rstrip(" \t;"), *calls]), []
    return "\n".join(rows)

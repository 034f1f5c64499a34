"""Draws recordings for --names, and has Python run a script against a tool that logs its calls.

Each call returns a new object, so a variable that holds the wrong one shows in the log.
"""
import itertools
import re
import warnings

warnings.simplefilter("ignore")

# Each ? is a value, each $ is a new variable, and each ` is an earlier one.
STATEMENTS = [
    "$ = tool.add(?)", "$ = tool.add(?)", "$ = tool.copy(`, ?)", "$, *$ = tool.pair(?), `", "$ = $ = tool.add()",
    "tool.link(`, `)", "tool.link(`, size=?)  # both", "tool.export(?, ?)", "tool.set_mode(?)", "tool.path([?, (?, 7)])",
    "tool.do({'Name': ?,\n    'Of': `})", "$ = ?", "` = tool.again(`)", "tool.each([(p, `) for p in 'ab'])",
]
RARE_STATEMENTS = [
    "later.append(lambda: `)", "later.append((` for _ in 'a').__next__)", "tool.show(f'{`=}')", "$ = tool.add(); del `",
    "Mode.SHIFTY = tool.add()", "LEVEL = tool.add()", "setattr(Mode, 'SLY', tool.add())",
]
STEMS = ["layer", "layer", "desc", "desc_", "i", "a", "_", "size", "max", "in", "P", "é"]

# Each ? is a number.
STRINGS = [
    "'Thumb ?'", '"shot_?/f_?.png"', "'?'", "'-?.?'", r"r'C:\?\{x}\N{?}'", r"'\x4?\\?{?}\{'", r"'\1?\N{DIGIT ONE}?'",
    r"'\?'", "'''it's \"?\"'''", "'#00ff?'", "b'?'", "u'?'", "f'{{?}}'", "'a?' 'b'", "'٣?é'", "'" + "9" * 18 + "?'",
]
OTHER_VALUES = ["Mode.ADD", "Mode.Of.BURN", "NORMAL", "-NORMAL", "Mode.SHIFTY", "Mode.SLY", "LEVEL", "Mode.lower", "[NORMAL]", "5"]


class Mode:
    class Of:
        BURN = "burn"


def calls_of(script):
    log, later = [], []

    class Tool:
        def __getattr__(self, name):
            return lambda *arguments, **keywords: log.append(repr((name, arguments, keywords))) or f"<{len(log)}>"

    mode = type("Mode", (Mode,), {name: name for name in ("ADD", "SHIFTY", "SLY", "lower")})
    exec(script, {"tool": Tool(), "later": later, "Mode": mode, "NORMAL": 3, "LEVEL": 4})
    return log + [callback() for callback in later]


def random_value(rng, depth):
    """A function from the rounds of the loops around a value to its text."""
    start, steps = rng.choice([0, 1, 8, 97]), [rng.choice([0, 1, 1, 5]) for _ in range(depth)]
    string, width, level = rng.choice(STRINGS[: rng.choice([3, 99])]), rng.choice([0, 0, 2, 3]), rng.randrange(depth)
    table, numbers = rng.choices(OTHER_VALUES, k=12), rng.choices(range(120), k=12)

    def steady(rounds):
        return start + sum(step * at for step, at in zip(steps, rounds))

    def text(*runs):
        each = itertools.cycle(runs)
        return re.sub(r"\?", lambda _: f"{next(each):0{rng.choice([width] * 30 + [0, 4])}d}", string)

    return rng.choice([
        lambda rounds: str(steady(rounds)),
        lambda rounds: table[rounds[level]],
        lambda rounds: text(steady(rounds), rounds[level]),
        lambda rounds: text(numbers[rounds[level]], start),
        lambda rounds: text(rng.randrange(120), steady(rounds)),
    ])


class Recorder:
    def __init__(self, rng):
        self.rng, self.count, self.assigned = rng, 0, ["first0"]

    def statement(self, depth):
        rng = self.rng
        form = rng.choice(RARE_STATEMENTS if rng.random() < 0.08 else STATEMENTS)
        holes = [(random_value(rng, depth), rng.choice(STEMS), rng.randrange(3)) for _ in re.findall("[?$`]", form)]

        def write(rounds, visible):
            each, new = iter(holes), []

            def fill(found):
                value, stem, back = next(each)
                if found[0] == "?":
                    return value(rounds)
                if found[0] == "`" and "del" in form:
                    return new.pop()
                if found[0] == "`":  # Now and then it's another round's.
                    return rng.choice(self.assigned[-6:]) if rng.random() < 0.02 else visible[-1 - back % len(visible)]
                self.count += rng.randint(1, 2)
                new.append(f"{stem}{self.count}")
                return new[-1]

            line = re.sub("[?$`]", fill, form)
            visible += new
            self.assigned += new
            return [line]

        return write

    def macro(self, depth):
        """A function from the rounds of the loops around a macro, and their variables, to its lines."""
        rng = self.rng
        if depth == 4 or (depth > 1 and rng.random() < 0.25 * depth):
            return self.statement(depth)

        body = [self.macro(depth + 1) for _ in range(rng.randint(1, 3))]
        count, growth = rng.randint(2, 5), rng.choice([0, 0, 1])

        def write(rounds, visible):
            lines = []
            for at in range(count + growth * (rounds[-1] % 3)):
                own = list(visible)
                lines += [line for macro in body for line in macro([*rounds, at], own)]
            return lines

        return write


def random_recording(rng):
    """Returns a recording, and the variables that it reads at its end."""
    recorder = Recorder(rng)
    lines = ["first0 = tool.add()", *(line for _ in range(2) for line in recorder.macro(1)([0], ["first0"]))]
    kept = rng.choices(recorder.assigned, k=rng.randint(0, 2))
    text = "\n".join([*lines, *(f"if tool: tool.show({name})" for name in kept)]) + "\n"
    if rng.random() < 0.3:
        text = "def macro():\n global LEVEL\n" + re.sub("(?m)^(?=.)", " ", text) + "macro()\n"
    return text, kept

"""The Python side of unroller.stet. It compares syntax trees and then lines, and runs neither script."""
import ast
import builtins
import gc
import operator
import re
import sys
import tokenize
import warnings
from functools import lru_cache

from stet import Verdict

# A path such as "C:\Work" makes the parser warn, which is no concern of this tool.
warnings.simplefilter("ignore")

# Python runs chains of calls that are some 3,000 nodes deep, and each node takes a few frames here.
sys.setrecursionlimit(15_000)

# A long recording has millions of objects and no garbage, so looking for any wastes time.
gc.set_threshold(1_000_000)

BYTE_ORDER_MARK = "\ufeff"

# The sandbox's Python lacks those that the module `site` adds.
BUILTINS = vars(builtins).keys() | {"copyright", "credits", "exit", "help", "license", "quit"}

ARITHMETIC = {
    ast.Add: operator.add,
    ast.Sub: operator.sub,
    ast.Mult: operator.mul,
    ast.Div: operator.truediv,
    ast.UAdd: operator.pos,
    ast.USub: operator.neg,
}

# A round runs these once and at once, unlike the body of a `def` or a `while`.
ACTIONS = (ast.Expr, ast.Assign, ast.AugAssign, ast.AnnAssign, ast.Delete)

# These may read a variable many times, or after its round is over.
CLOSURES = (ast.Lambda, ast.GeneratorExp, ast.ListComp, ast.SetComp, ast.DictComp)

DEFINITIONS = (ast.ClassDef, ast.FunctionDef, ast.AsyncFunctionDef)

# Where a node has the names of variables or attributes.
NAME_FIELDS = {"id", "attr", "arg", "name", "names", "asname", "rest"}


class UnsafeLoop(Exception):
    """Running a loop might not do the same as writing its values in place of its variables."""


def compare(script, recording, with_names, with_marks):
    try:
        folded = tree_of(script)
    except SyntaxError:
        return Verdict.calls_differ

    if how_to_run(script) != how_to_run(recording):
        return Verdict.calls_differ

    # The parser accepts more nested loops than the compiler does.
    if not compiles(script) and compiles(recording):
        return Verdict.calls_differ

    recorded = tree_of(recording)
    unroller = Unroller(recorded, with_names)
    if new_import := unroller.accept_import(folded):
        script = without_line(script, new_import, recording)
        if script is None:
            return Verdict.text_differs
        folded = tree_of(script)

    new_layout, old_layout = Layout(script), Layout(recording)
    try:
        if not are_identical(unroller.unroll(folded, new_layout), unroller.unroll(recorded, old_layout)):
            return Verdict.calls_differ
        if unroller.mentions and not are_safely_merged(unroller.mentions, names_in(nodes_in(folded))[0]):
            return Verdict.calls_differ
    except UnsafeLoop:
        return Verdict.calls_differ
    return Verdict.same if keeps_text(new_layout, old_layout, with_marks) else Verdict.text_differs


class PrivateName(str):
    """A name such as `_A__x`, as Python reads it, which is `written` as `__x` in `class A`."""


def as_written(name):
    return getattr(name, "written", name)


def tree_of(source):
    """The syntax tree, in which two names are equal just if Python takes them to be."""
    tree = ast.parse(source.removeprefix(BYTE_ORDER_MARK))
    if "class" in source:
        resolve_private_names(tree, "")
    return tree


def resolve_private_names(node, owner):
    """`owner` is the name of the class that the node is in, without its first underscores."""

    def resolved(name):
        if not (owner and isinstance(name, str) and name[:2] == "__" and name.partition(".")[0][-2:] != "__"):
            return name
        private = PrivateName(f"_{owner}{name}")
        private.written = name
        return private

    for field, value in ast.iter_fields(node):
        is_class_body = isinstance(node, ast.ClassDef) and field == "body"
        for child in value if isinstance(value, list) else [value]:
            if isinstance(child, ast.AST):
                resolve_private_names(child, as_written(node.name).lstrip("_") if is_class_body else owner)
        if field in NAME_FIELDS:
            setattr(node, field, list(map(resolved, value)) if isinstance(value, list) else resolved(value))


def without_line(script, node, recording):
    """Returns None unless the statement has a row to itself, which ends as the recording's first does."""
    rows, row = script.encode().splitlines(keepends=True), node.lineno - 1
    line_break = re.search(r"\r\n|\r|\n|$", recording)[0]
    line = (ast.unparse(node) + line_break).encode()
    if not rows[row].startswith(line):
        return None
    return b"".join([*rows[:row], rows[row][len(line) :], *rows[row + 1 :]]).decode()


def how_to_run(source):
    """The interpreter and the encoding that a script asks for. Its syntax tree shows neither."""
    interpreter = re.match(r"#![^\r\n]*", source)

    # This is PEP 263. Python's own detect_encoding refuses those of other systems, such as mbcs.
    declaration = r"(?:[ \t\f]*(?:#[^\r\n]*)?(?:\r\n|\r|\n))??[ \t\f]*#[^\r\n]*?coding[:=][ \t]*([-\w.]+)"
    encoding = re.match(declaration, source, re.ASCII)
    return interpreter and interpreter[0], encoding and encoding[1]


def compiles(source):
    try:
        compile(source.encode(), "script", "exec")
    except SyntaxError:
        return False
    return True


def variables_in(tree):
    return {node.id for node in ast.walk(tree) if isinstance(node, ast.Name)}


def name_defined_by(node):
    match node:
        case ast.Name(name, ast.Store()) | ast.arg(name) | ast.alias(asname=str(name)) | ast.MatchMapping(rest=name):
            return name
        case ast.alias(module):
            return module.partition(".")[0]
    return getattr(node, "name", None)


def nodes_in(tree):
    """Leaves out the literals, which are most of a recording and have no names."""
    return [node for node in ast.walk(tree) if type(node) not in (ast.Constant, ast.Tuple, ast.List, ast.Load)]


def names_in(nodes):
    """Returns all of their names, and those that they define."""
    names, defined = set(), set()
    for node in nodes:
        defined.add(name_defined_by(node))
        if isinstance(node, ast.Name):
            names.add(node.id)
        elif isinstance(node, ast.Global | ast.Nonlocal):
            names.update(node.names)
    return names | defined, defined


def names_changed_in(nodes):
    """Returns the variables and the attributes that anything but an import sets or deletes."""
    variables, attributes = set(), set()
    for node in nodes:
        match node:
            case ast.Attribute(_, name, ast.Store() | ast.Del()):
                attributes.add(name)
            case ast.Call(ast.Name("setattr" | "delattr"), [_, ast.Constant(name), *_]):
                attributes.add(name)
            case ast.Name(name, ast.Del()):
                variables.add(name)
            case _ if not isinstance(node, ast.alias):
                variables.add(name_defined_by(node))
    return variables, attributes


def sees_every_variable(node):
    match node:
        case ast.Name("eval" | "exec" | "globals" | "locals") | ast.Call(ast.Name("vars" | "dir"), []):
            return True
    return False


def are_identical(a, b):
    """Unlike ==, this tells 1 from 1.0 and True, and 0.0 from -0.0. It notes what each Mention stands for."""
    if isinstance(a, Mention):
        return a.stand_for(b)
    if type(a) is not type(b):
        return False
    if isinstance(a, tuple | list):
        return len(a) == len(b) and all(map(are_identical, a, b))
    return a.hex() == b.hex() if isinstance(a, float) else a == b


class Mention:
    """One use of a merged variable, in one round. `rounds` has that of each loop around it, from the outermost."""

    def __init__(self, node, statement, statement_number, rounds):
        self.name, self.statement_number, self.rounds = node.id, statement_number, rounds
        self.context = type(node.ctx)
        self.is_assigned = isinstance(statement, ast.Assign) and node in targets_in(statement.targets)
        self.recorded_name = None

    def stand_for(self, recorded):
        match recorded:
            case (ast.Name, name, (self.context,)):
                self.recorded_name = name
                stem = as_written(name).rstrip("0123456789")
                is_numbered = stem != as_written(name)
                return is_numbered and bool(re.fullmatch(f"{re.escape(stem)}(_[0-9]+)?", as_written(self.name)))
        return False


def targets_in(nodes):
    """Yields what an assignment sets, however it's unpacked."""
    for node in nodes:
        match node:
            case ast.Tuple(items) | ast.List(items):
                yield from targets_in(items)
            case ast.Starred(item):
                yield from targets_in([item])
            case _:
                yield node


def are_safely_merged(mentions, script_names):
    """Whether each renamed variable is set first, stays in its round, and has its new name to itself there."""
    by_recorded_name = {}
    for mention in mentions:
        by_recorded_name.setdefault(mention.recorded_name, []).append(mention)

    owners, busy_until = set(), {}
    for recorded_name, uses in by_recorded_name.items():
        first, last = uses[0], uses[-1]
        own_round = tuple(round for round in first.rounds if round in last.rounds)
        if (
            recorded_name in script_names
            or any(use.name != first.name for use in uses)
            or not all(use.is_assigned for use in uses if use.statement_number == first.statement_number)
            or not own_round
            or (own_round, first.name) in owners
            or first.statement_number <= busy_until.get(first.name, 0)
        ):
            return False
        owners.add((own_round, first.name))
        busy_until[first.name] = last.statement_number
    return True


class Unroller:
    """Turns syntax into plain data. A number is itself, and any other node is a tuple of its type and fields."""

    def __init__(self, recorded, with_names):
        self.with_names, nodes = with_names, nodes_in(recorded)
        self.changed_variables, self.changed_attributes = names_changed_in(nodes) if with_names else ((), ())
        self.recorded_names, self.redefined = names_in(nodes)
        if "*" in self.redefined:
            self.redefined |= {"range", "enumerate"}
        self.restored_from = {}  # The line from which a new import makes each of those Python's again.
        self.sees_every_variable = any(map(sees_every_variable, nodes))
        self.is_in_class = False

        # These are by id. They hold their values, so that no id is used again.
        self.tables, self.handed_out = {}, {}

        self.merged_names = set()  # Those of the nest that's being unrolled.
        self.mentions, self.statement, self.statement_count, self.rounds = [], None, 0, ()

    def accept_import(self, script):
        """Finds a new import of `range` or `enumerate` that no `import *` can undo, and notes what it restores."""
        if "*" not in self.redefined:
            return None
        last_star = max((node.lineno for node in ast.walk(script) if name_defined_by(node) == "*"), default=0)
        for node in script.body:
            match node:
                case ast.ImportFrom("builtins", aliases, 0) if node.lineno > last_star:
                    names = set(map(ast.unparse, aliases))
                    if names <= {"range", "enumerate"} - self.recorded_names:
                        self.restored_from = dict.fromkeys(names, node.lineno)
                        return node

    def unroll(self, tree, layout):
        """Also notes in `layout` where the actions and the new loops are."""
        self.layout = layout
        return self.block(tree.body, {})

    def is_new_loop(self, node):
        if not isinstance(node, ast.For) or node.orelse:
            return False
        variables = variables_in(node.target)
        return bool(variables) and variables.isdisjoint(self.recorded_names)

    def block(self, nodes, values):
        unrolled = []
        for node in nodes:
            if isinstance(node, ACTIONS):
                self.layout.action_ends[node.lineno - 1] = node.end_lineno
                self.statement, self.statement_count = node, self.statement_count + 1
            if self.is_new_loop(node):
                unrolled += self.loop(node, values)
            else:
                unrolled.append(self.data(node, values))
        return unrolled

    def loop(self, node, values):
        if self.is_in_class or self.sees_every_variable:
            raise UnsafeLoop
        if not BUILTINS.isdisjoint(variables_in(node.target)):
            raise UnsafeLoop
        if not all(isinstance(line, ACTIONS) or self.is_new_loop(line) for line in node.body):
            raise UnsafeLoop
        rows = self.rows(node.iter, values)
        self.layout.loops.setdefault(node.lineno - 1, Loop(node)).counts.append(len(rows))
        unrolled, outer_rounds, outer_names = [], self.rounds, self.merged_names
        if self.with_names and not outer_rounds:
            counted = (variables_in(inner.target) for inner in ast.walk(node) if isinstance(inner, ast.For))
            self.merged_names = variables_in(node).difference(self.recorded_names, BUILTINS, *counted)
        for row in rows:
            self.rounds = (*outer_rounds, object())
            unrolled += self.block(node.body, values | bind(node.target, row))
        self.rounds, self.merged_names = outer_rounds, outer_names
        return unrolled

    def is_builtin(self, function, name):
        written = ast.unparse(function)
        if written == name and name in self.restored_from:
            return function.lineno >= self.restored_from[name]  # The import's own line is gone by now.
        first_names = {
            name: name,
            f"__import__('builtins').{name}": "__import__",
            f"__build_class__.__self__.{name}": "__build_class__",
        }
        return written in first_names and first_names[written] not in self.redefined

    def rows(self, source, values):
        match source:
            case ast.Call(function, [count], []) if self.is_builtin(function, "range"):
                return range(self.data(count, values))
            case ast.Call(function, [table], []) if self.is_builtin(function, "enumerate"):
                return [(ast.Tuple, [at, row]) for at, row in enumerate(self.rows(table, values))]
        table = self.data(source, values, is_table=True)
        rows = items_of(table)
        if not self.is_literal(table) or id(table) in self.handed_out:
            raise UnsafeLoop
        self.tables[id(table)] = table
        return rows

    def is_literal(self, data):
        if (contents := contents_of(data)) is not None:
            return all(map(self.is_literal, contents))
        return is_number(data) or (isinstance(data, tuple) and data[0] is ast.Constant) or self.is_constant(data)

    def is_constant(self, data):
        """Whether this is a name that --names allows to be read early."""
        words = words_of(data)
        return (
            self.with_names
            and bool(words)
            and as_written(words[-1]).isupper()
            and words[0] in self.recorded_names
            and self.changed_variables.isdisjoint(words)
            and self.changed_attributes.isdisjoint([*words[1:], words[-1]])
        )

    def hand_out(self, value):
        """Notes that a statement gets a variable's value, and may change any list, set or dict in it."""
        if isinstance(value, tuple) and value[0] in (ast.List, ast.Set, ast.Dict):
            if id(value) in self.handed_out or id(value) in self.tables:
                raise UnsafeLoop
            self.handed_out[id(value)] = value
        for item in contents_of(value) or []:
            self.hand_out(item)

    def data(self, node, values, is_table=False):
        match node:
            case ast.Constant(value) if is_number(value):
                return value
            case ast.expr_context():
                return (type(node),)
            case list() if is_table:
                return [self.data(item, values, is_table) for item in node]
            case list():
                return self.block(node, values)
            case ast.Name(name) if name in values:
                if not is_table:
                    self.hand_out(values[name])
                return values[name]
            case ast.Name(name) if name in self.merged_names:
                self.mentions.append(Mention(node, self.statement, self.statement_count, self.rounds))
                return self.mentions[-1]
            case ast.BinOp(left, operation, right):
                return calculate(type(operation), self.data(left, values), self.data(right, values))
            case ast.UnaryOp(operation, operand):
                return calculate(type(operation), self.data(operand, values))
            case ast.JoinedStr(parts) if self.with_names and not variables_in(node).isdisjoint(values):
                return (ast.Constant, "".join(self.text_of(part, values) for part in parts), None)
            case ast.AnnAssign(target, annotation, value, simple):
                # An annotation may be kept as text, so a variable stays a name there.
                self.refuse_merged_names(annotation)
                return (ast.AnnAssign, self.data([target, value], values), self.data(annotation, {}), simple)
            case ast.AST():
                kind, was_in_class = type(node), self.is_in_class
                if kind in (ast.Lambda, ast.GeneratorExp, ast.JoinedStr):
                    self.refuse_merged_names(node)
                if kind in CLOSURES:
                    values = {}  # A variable stays a name there, which nothing in the recording matches.
                elif kind in DEFINITIONS:
                    self.is_in_class = kind is ast.ClassDef
                fields = [self.data(getattr(node, field), values, is_table) for field in node._fields]
                self.is_in_class = was_in_class
                return (kind, *fields)
        return node

    def refuse_merged_names(self, node):
        if self.merged_names and not self.merged_names.isdisjoint(variables_in(node)):
            raise UnsafeLoop

    def text_of(self, part, values):
        """Works out a part of a new f-string, which may only show an int, with or without zeros before it."""
        match part:
            case ast.Constant(text):
                return text
            case ast.FormattedValue(value, -1, None):
                layout = ""
            case ast.FormattedValue(value, -1, ast.JoinedStr([ast.Constant(layout)])) if re.fullmatch("0[0-9]+d", layout):
                pass
            case _:
                raise UnsafeLoop
        number = self.data(value, values)
        if type(number) is not int:
            raise UnsafeLoop
        return format(number, layout)


def is_number(value):
    return type(value) in (int, float)


def calculate(operation, *operands):
    """Works out arithmetic on plain numbers as Python would, and leaves anything else as data."""
    if operation in ARITHMETIC and all(map(is_number, operands)):
        try:
            return ARITHMETIC[operation](*operands)
        except ArithmeticError:
            pass  # The recording has something like 1 / 0, which the script has to repeat.
    return (operation, *operands)


def contents_of(data):
    """What a container holds, or None for anything else."""
    match data:
        case (ast.List | ast.Tuple | ast.Set, items, *_):
            return items
        case (ast.Dict, keys, items):
            return keys + items


def words_of(data):
    """The parts of a name or a dotted name, or None for anything else."""
    match data:
        case (ast.Name, word, _):
            return [word]
        case (ast.Attribute, owner, word, _) if words := words_of(owner):
            return [*words, word]


def items_of(data):
    match data:
        case (ast.List | ast.Tuple, items, *_):
            return items
    raise ValueError("a new loop has something other than a table")


def bind(target, value):
    if isinstance(target, ast.Name):
        return {target.id: value}
    values = {}
    for part, item in zip(target.elts, items_of(value), strict=True):
        values |= bind(part, item)
    return values


class Loop:
    """Where a new loop is. It may go on past `end`, with comments."""

    def __init__(self, node):
        self.start, self.body_start, self.end = node.lineno - 1, node.iter.end_lineno, node.end_lineno
        self.counts = []  # Its number of rounds, each time that it's reached.


class Layout:
    """A script's rows, counted from 0. A line is a comment, or the rows of actions that semicolons join."""

    def __init__(self, source):
        self.has_byte_order_mark = source.startswith(BYTE_ORDER_MARK)
        self.rows = source.removeprefix(BYTE_ORDER_MARK).encode().splitlines(keepends=True)
        self.action_ends, self.loops = {}, {}  # These are by their first rows.

    def indent(self, row):
        return len(self.rows[row]) - len(self.rows[row].lstrip())

    def is_comment(self, row):
        return row < len(self.rows) and self.rows[row].lstrip().startswith(b"#")

    def line_break(self, row):
        return self.rows[row][len(self.rows[row].rstrip(b"\r\n")) :]

    def line_end(self, row):
        end = row + 1
        while self.action_ends.get(end - 1, end) > end:
            end = self.action_ends[end - 1]
        return end

    def comments(self, start, end):
        text = b"".join(self.rows[start:end])
        return comments_in(text) if b"#" in text else ()

    def comment_for(self, loop, run_start, run_end):
        """The row that --mark has to put above a loop that replaces these recorded rows."""
        indent = self.rows[loop.start][: self.indent(loop.start)]
        line_break = self.line_break(loop.body_start - 1)  # An earlier row may end inside a recorded value.
        return b"%b# Recorded lines %d-%d%b" % (indent, run_start + 1, run_end, line_break)

    def unrolled(self, loop, end, counts):
        """Yields the first row of each line that the loop goes through, and returns the row after it."""
        for _ in range(next(counts[loop])):
            row = loop.body_start
            while row < end and self.indent(row) > self.indent(loop.start):
                if row in self.loops:
                    row = yield from self.unrolled(self.loops[row], end, counts)
                else:
                    yield row
                    row = self.line_end(row)
        return row


@lru_cache(maxsize=1024)
def comments_in(line):
    rows = (row.decode() + "\n" for row in line.lstrip().splitlines())
    tokens = tokenize.generate_tokens(rows.__next__)
    return tuple(token.string.rstrip() for token in tokens if token.type == tokenize.COMMENT)


def keeps_text(script, recording, with_marks):
    """Whether each row outside the new loops is as recorded, and the loops have their runs' comments."""
    row = recorded_row = 0
    while row < len(script.rows):
        if loop := script.loops.get(row + 1 if with_marks else row):
            ends = match_loop(script, loop, recording, recorded_row)
            if ends is None or (with_marks and script.rows[row] != script.comment_for(loop, recorded_row, ends[1])):
                return False
            row, recorded_row = ends
        elif row not in script.loops and recording.rows[recorded_row : recorded_row + 1] == [script.rows[row]]:
            row, recorded_row = row + 1, recorded_row + 1
        else:
            return False
    return recorded_row == len(recording.rows) and script.has_byte_order_mark == recording.has_byte_order_mark


def match_loop(script, loop, recording, run_start):
    """Returns the rows where an outermost loop and its run end, or None if their text differs."""
    nest = [script.loops[row] for row in range(loop.start, loop.end) if row in script.loops]
    if any(count < 1 for inner in nest for count in inner.counts):
        return None

    # A comment inside a value goes into the table with it.
    in_tables = {comment for inner in nest for comment in script.comments(inner.start, inner.body_start)}

    # A comment after the last statement may be part of each round, or may have followed the run.
    end = loop.end
    while True:
        rows = script.unrolled(loop, end, {inner: iter(inner.counts) for inner in nest})
        run_end = match_lines(script, rows, in_tables, recording, run_start)
        if run_end is not None and script.line_break(end - 1) == recording.line_break(run_end - 1):
            return end, run_end
        if not script.is_comment(end):
            return None
        end += 1


def match_lines(script, rows, in_tables, recording, recorded_row):
    """Returns the row after the recorded lines that have the same comments as these, or None."""

    def comments(layout, row):
        found = layout.comments(row, layout.line_end(row))
        return found if layout.is_comment(row) else tuple(comment for comment in found if comment not in in_tables)

    for at, row in enumerate(rows):
        while at > 0 and recorded_row < len(recording.rows) and not recording.rows[recorded_row].strip():
            recorded_row += 1
        if (
            recorded_row == len(recording.rows)
            or script.is_comment(row) != recording.is_comment(recorded_row)
            or comments(script, row) != comments(recording, recorded_row)
        ):
            return None
        recorded_row = recording.line_end(recorded_row)
    return recorded_row

"""The Python side of recording.stet: finds the lines that a loop could hold, and their literals."""
import ast
import codecs
import gc
import math
import re
import sys
import warnings
from collections import namedtuple
from decimal import Decimal
from itertools import accumulate, chain

from parsing import codings, limits, loop_builtins, names
from parsing.limits import MAX_BLOCKS, blocks_in, has_room_for_brackets
from parsing.names import names_at, names_bound_by
from stet import Hole, Line, Literal, Number, Recording, Section, Span, Template, Variable, Wording

# A path such as "C:\Work" makes the parser warn, which is no concern of this tool.
warnings.simplefilter("ignore")

# Python runs chains of calls that are some 3,000 nodes deep, and each node takes a few frames here.
sys.setrecursionlimit(15_000)

# A long recording has millions of objects and no garbage, so looking for any wastes time.
gc.set_threshold(1_000_000)

UNITS_LIMIT = 10**18  # The range of Units in recording.stet.
STATEMENT_TAIL = re.compile(rb"\s*;?\s*(#.*)?")
LONE_STRING = re.compile(r"""[rR]?('{3}|"{3}|'|")(?:\\.|(?!\1)[^\\])*\1""")
COLOR = re.compile("#[0-9a-fA-F]+")
# These find a string's digits and braces, and pass over any that are in an escape.
RAW_TOKEN = re.compile("(?P<digits>[0-9]+)|(?P<brace>[{}])")
TOKEN = re.compile(r"\\(?:N\{.*?\}|x..|u.{4}|U.{8}|[0-7]{1,3}|[^{}])|" + RAW_TOKEN.pattern)
DIGITS = "0123456789"
MAX_DIGITS = 4300  # Python reads no longer int.
UNNAMED = Hole(None, False)


def parse(source, with_names):
    codings.refuse_if_misleading(source)
    tree, levels = limits.parse_within_limits(source)

    # Literals are most of a recording, and have no names.
    nodes = [node for node in chain(*levels) if type(node) not in (ast.Constant, ast.Tuple, ast.List, ast.Load)]
    read, bound = names.names_in(nodes)
    private = names.PrivateNames(nodes)

    text = Source(source.encode(), chain(*levels))
    can_fold = limits.has_room_for_levels(levels) and not any(map(names.reaches_any_name, nodes))
    stretches = stretches_in(text, tree) if can_fold else []
    needs_names = with_names and stretches and any(map(may_matter_to_names, chain(*levels)))
    plain_reader = LineReader(text)
    named_reader = NamedLineReader(text, tree, nodes, private) if needs_names else None
    return Recording(
        sections=[section_of(stretch, plain_reader, named_reader, private) for stretch in stretches],
        names=names.taken_names(read, bound, private),
        builtins_prefix=loop_builtins.builtins_prefix(bound),
        import_at=loop_builtins.place_for_import(text, tree, read | bound),
        line_break=text.line_break(),
    )


def section_of(stretch, plain_reader, named_reader, private):
    lines = list(map(plain_reader.line, stretch))
    named_lines = list(map(named_reader.line, stretch)) if named_reader else lines
    statements = [statement for movable in stretch for statement in movable.statements]
    return Section(
        indent=stretch[0].indent,
        lines=lines,
        named_lines=[] if named_lines == lines else named_lines,
        max_depth=min(movable.max_depth for movable in stretch),
        private_prefix=private.prefixes.get(statements[-1], "") if statements else "",
    )


def parts_of(node):
    """The words of a name or a dotted name, or None for any other node."""
    attributes = []
    while isinstance(node, ast.Attribute):
        attributes.append(node.attr)
        node = node.value
    return [node.id, *reversed(attributes)] if isinstance(node, ast.Name) else None


class NamedConstants:
    """Tells which names, such as `Blend.MULTIPLY`, count as literals with --names."""

    def __init__(self, nodes, private):
        self.private = private
        self.variables, self.attributes = set(), set()  # Those that anything but an import sets or deletes.
        for node in nodes:
            match node:
                case ast.Attribute(attr=name, ctx=ast.Store() | ast.Del()):
                    self.attributes |= private.both_ways([name], node)
                case ast.Call(ast.Name("setattr" | "delattr"), [_, ast.Constant(name), *_]):
                    self.attributes.add(name)
                case ast.alias() | ast.ImportFrom():
                    pass
                case _:
                    self.variables |= private.both_ways(names_bound_by(node), node)

    def is_constant(self, node):
        is_candidate = (label_of(node) or "").isupper() and node.lineno == node.end_lineno
        if not (is_candidate and (parts := parts_of(node))):
            return False
        variables, attributes = (self.private.both_ways(names, node) for names in (parts, parts[1:] or parts))
        # Any object may be the one that the name leads through, and a module's variables are attributes too.
        return self.variables.isdisjoint(variables) and self.attributes.isdisjoint(attributes)


def logical_lines(block):
    """Groups the statements that semicolons join."""
    groups = []
    for statement in block:
        if groups and groups[-1][-1].end_lineno == statement.lineno:
            groups[-1].append(statement)
        else:
            groups.append([statement])
    return groups


def is_action(statement):
    if isinstance(statement, ast.Expr):
        return type(statement.value) is not ast.Constant  # That may be a docstring.
    return isinstance(statement, ast.Assign | ast.AugAssign | ast.AnnAssign | ast.Delete)


def named_hole(word):
    """A hole that's named after the last word of `setBrushSize` or `brush_size`."""
    words = re.findall("[A-Z]?[a-z]+[0-9]*|[A-Z]+[0-9]*(?![a-z])", word or "")
    return Hole(words[-1].lower(), False) if words else UNNAMED


def label_of(node):
    match node:
        case ast.Name(id=label) | ast.Attribute(attr=label) | ast.Constant(value=str(label)):
            return label


def may_matter_to_names(node):
    """Whether this could be numbered text, a numbered variable or a named constant."""
    label = label_of(node)
    return label and (label.isupper() or re.search("[0-9]", label))


def items_of(node):
    """A container's items, each with its hole, or None for any other node."""
    match node:
        case ast.Tuple() | ast.List() | ast.Set():
            return [(item, UNNAMED) for item in node.elts]
        case ast.Dict():
            items = []
            for key, value in zip(node.keys, node.values):
                items += [(key, UNNAMED), (value, named_hole(label_of(key)))]
            return items


class LiteralFinder:
    """Finds the literals that a variable could replace. A name counts as one if `is_constant` says so."""

    def __init__(self, is_constant=lambda node: False):
        self.is_constant = is_constant

    def is_literal(self, node):
        match node:
            case ast.Constant():
                return True
            case ast.UnaryOp(ast.USub() | ast.UAdd(), ast.Constant(value)):
                # There may be a comment after the sign, which a counter would lose.
                return type(value) in (int, float) and node.lineno == node.end_lineno
            case ast.List(ctx=ast.Store() | ast.Del()) | ast.Tuple(ctx=ast.Store() | ast.Del()):
                return False
        if (items := items_of(node)) is None:
            return self.is_constant(node)
        return all(self.is_literal(item) for item, _ in items)

    def at(self, node, hole):
        """Yields the node if it's a literal, and otherwise the literals inside it."""
        if self.is_literal(node):
            yield node, hole
        else:
            yield from self.inside(node)

    def at_bare(self, node, hole):
        """The same, where a tuple may have no parentheses, and so can't be moved in one piece."""
        return self.inside(node) if isinstance(node, ast.Tuple) else self.at(node, hole)

    def inside(self, node):
        """Yields each literal with its hole.

        It enters only the syntax that's listed. A lambda or a generator, for one, would read a variable too late.
        """
        match node:
            case ast.Expr() | ast.Attribute() | ast.Await() | ast.Starred():
                yield from self.inside(node.value)
            case ast.UnaryOp(ast.USub() | ast.UAdd(), operand) if self.is_constant(operand):
                yield operand, Hole(None, True)
            case ast.UnaryOp(ast.USub() | ast.UAdd()):
                yield from self.inside(node.operand)
            case ast.Assign() | ast.AugAssign() | ast.AnnAssign() | ast.NamedExpr():
                targets = node.targets if isinstance(node, ast.Assign) else [node.target]
                for target in targets:
                    yield from self.inside(target)
                yield from self.at_bare(node.value, named_hole(label_of(targets[0])))
            case ast.Delete():
                for target in node.targets:
                    yield from self.inside(target)
            case ast.Yield() | ast.YieldFrom():
                yield from self.at_bare(node.value, UNNAMED)
            case ast.Subscript():
                yield from self.inside(node.value)
                yield from self.at_bare(node.slice, UNNAMED)
            case ast.BinOp() | ast.UnaryOp() | ast.Slice() | ast.Compare() | ast.BoolOp() | ast.IfExp():
                for child in ast.iter_child_nodes(node):
                    yield from self.at(child, Hole(None, isinstance(node, ast.BinOp | ast.UnaryOp)))
            case ast.Call():
                yield from self.inside(node.func)
                label = label_of(node.func) or ""
                is_setter = len(node.args) == 1 and label.lower().startswith("set")
                for argument in node.args:
                    yield from self.at(argument, named_hole(label[3:]) if is_setter else UNNAMED)
                for argument in node.keywords:
                    yield from self.at(argument.value, named_hole(argument.arg))
            case _:
                for item, hole in items_of(node) or []:
                    yield from self.at(item, hole)


def number_of(node):
    """The literal's value, if a counter could produce it. None can produce -0.0 or a bool."""
    if isinstance(node, ast.Name | ast.Attribute):
        return None  # It's a named constant.
    value = ast.literal_eval(node)
    if type(value) is int:
        units, places = value, 0
    elif type(value) is float and math.isfinite(value) and repr(value) != "-0.0":
        digits = Decimal(repr(value))
        places = max(1, -digits.as_tuple().exponent)
        units = int(digits.scaleb(places))
    else:
        return None
    return Number(units, places) if abs(units) < UNITS_LIMIT else None


class Source:
    """The recording's bytes, since ast counts columns in bytes. Rows are counted from 0."""

    def __init__(self, data, nodes):
        self.data = data
        body = data.removeprefix(codecs.BOM_UTF8)
        self.rows = body.splitlines()
        self.row_starts = list(accumulate(map(len, body.splitlines(True)), initial=len(data) - len(body)))
        self.rows_in_strings = set()  # Those that begin inside one.
        self.constant_ends = {}  # The column where each row's last constant ends. A # after that begins a comment.
        for node in nodes:
            if isinstance(node, ast.Constant | ast.JoinedStr):
                row = node.end_lineno - 1
                self.rows_in_strings.update(range(node.lineno, node.end_lineno))
                self.constant_ends[row] = max(self.constant_ends.get(row, 0), node.end_col_offset)

    def line_break(self):
        found = re.search(rb"\r\n|\n|\r", self.data)
        return found[0].decode() if found else "\n"

    def text(self, start, end):
        return self.data[start:end].decode()

    def start(self, node):
        return self.row_starts[node.lineno - 1] + node.col_offset

    def end(self, node):
        return self.row_starts[node.end_lineno - 1] + node.end_col_offset

    def text_of(self, node):
        return self.text(self.start(node), self.end(node))

    def indent(self, row):
        return re.match(rb"\s*", self.rows[row])[0].decode()

    def is_continued(self, row):
        """Whether a backslash joins this row to the next. One that ends a comment doesn't."""
        if row < 0 or not self.rows[row].endswith(b"\\"):
            return False
        return b"#" not in self.rows[row][self.constant_ends.get(row, 0) :]


# A line that a loop could hold, and how many loops could nest there. A comment has no statements.
Movable = namedtuple("Movable", "row last_row indent statements max_depth")


def stretches_in(source, tree):
    """Returns a list of Movables for each section. They have one indent, and only blank rows between them."""
    actions = {movable.row: movable for movable in movable_actions(source, tree)}
    stretches, open_indent, row = [], None, 0
    while row < len(source.rows):
        if movable := actions.get(row) or movable_comment(source, row):
            if movable.indent != open_indent:
                stretches.append([])
            stretches[-1].append(movable)
            open_indent, row = movable.indent, movable.last_row
        elif source.rows[row].strip():
            open_indent = None
        row += 1
    return stretches


def movable_actions(source, tree):
    """Yields the logical lines of actions that have their rows to themselves, and can be indented."""
    for block, max_depth in blocks_in(tree):
        for statements in logical_lines(block):
            first, last = statements[0], statements[-1]
            row, last_row = first.lineno - 1, last.end_lineno - 1
            if (
                all(map(is_action, statements))
                and first.col_offset == len(indent := source.indent(row))
                and not source.is_continued(row - 1)
                and STATEMENT_TAIL.fullmatch(source.rows[last_row], last.end_col_offset)
                and source.rows_in_strings.isdisjoint(range(row, last_row + 1))
                and has_room_for_brackets(source.rows[row : last_row + 1])
            ):
                yield Movable(row, last_row, indent, statements, max_depth)


def movable_comment(source, row):
    """Returns None unless the row is just a comment. A #! line and a coding line only work at the top."""
    text = source.rows[row]
    if not text.lstrip().startswith(b"#") or row in source.rows_in_strings or source.is_continued(row - 1):
        return None
    if row < 2 and (text.startswith(b"#!") or re.search(rb"coding[:=]", text)):
        return None
    return Movable(row, row, source.indent(row), [], MAX_BLOCKS)  # A comment doesn't say which block it's in.


class LineReader:
    """Makes a Line of a Movable, by cutting its literals out."""

    def __init__(self, source, finder=LiteralFinder()):
        self.source, self.finder = source, finder
        self.atoms = {}  # By their text, since most come many times.

    def line(self, movable):
        start = self.source.row_starts[movable.row] + len(movable.indent)
        end = self.source.row_starts[movable.last_row] + len(self.source.rows[movable.last_row])
        literals = [found for statement in movable.statements for found in self.holes_in(statement)]
        return Line(start, end, not movable.statements, *self.cut_out(start, end, literals))

    def holes_in(self, statement):
        return [(node, hole) for node, hole in self.finder.inside(statement) if not self.touches_keyword(node)]

    def touches_keyword(self, node):
        """Whether a name in its place would run into another word, as in `1if x else"a"`."""
        start, end = self.source.start(node), self.source.end(node)
        return self.source.data[start - 1 : start].isalpha() or self.source.data[end : end + 1].isalpha()

    def cut_out(self, start, end, literals):
        """Splits some of the source into a template and the literals that fill it."""
        source, template, values = self.source, Template([], []), []
        for node, hole in sorted(literals, key=lambda found: source.start(found[0])):
            template.pieces.append(source.text(start, source.start(node)))
            template.holes.append(hole)
            values.append(self.literal(node))
            start = source.end(node)
        template.pieces.append(source.text(start, end))
        return template, values

    def literal(self, node):
        start, end, items = self.source.start(node), self.source.end(node), items_of(node)
        if items is None:
            if (text := self.source.text(start, end)) not in self.atoms:
                self.atoms[text] = Literal.atom(text, number_of(node))
            return self.atoms[text]
        return Literal.container(*self.cut_out(start, end, items), not isinstance(node, ast.Tuple))


class NamedLineReader(LineReader):
    """Reads a line as --names sees it."""

    def __init__(self, source, tree, nodes, private):
        super().__init__(source, LiteralFinder(NamedConstants(nodes, private).is_constant))
        self.mentions = numbered_variables_in(tree, private)
        self.set_once = {
            name for name, nodes in self.mentions.items() if not any(type(node.ctx) is ast.Store for node in nodes[1:])
        }

    def holes_in(self, statement):
        holes = super().holes_in(statement)
        match statement:
            # The column for `size1 = 5` has to get the same name as that for `size4 = 9` in the next inner loop.
            case ast.Assign([ast.Name(name), *_], value) if name in self.set_once:
                unnumbered = named_hole(name.rstrip(DIGITS))
                holes = [(node, unnumbered if node is value else hole) for node, hole in holes]
        names = (node for node in ast.walk(statement) if isinstance(node, ast.Name))
        return holes + [(node, UNNAMED) for node in names if node.id in self.mentions]

    def literal(self, node):
        if isinstance(node, ast.Name) and (mentions := self.mentions.get(node.id)):
            span = Span(self.source.start(mentions[0]), self.source.end(mentions[-1]))
            return Literal.variable(Variable(self.source.text_of(node), node.id.rstrip(DIGITS), span))
        if type(node) is ast.Constant and isinstance(node.value, str) and not COLOR.fullmatch(node.value):
            recorded = self.source.text_of(node)
            pieces, digit_runs = cut_at_digits(recorded)
            if digit_runs and LONE_STRING.fullmatch(recorded):
                return Literal.numbered_text(Wording(recorded, pieces), digit_runs)
        return super().literal(node)


def numbered_variables_in(tree, private):
    """Returns the mentions, in order, of each numbered variable that could be renamed if they were all in one round."""
    mentions, assigned, fixed = {}, set(), set()
    pending = [(tree, None, False)]
    while pending:
        node, statement, is_fixed = pending.pop()
        if isinstance(node, ast.Name) and not is_fixed:
            mentions.setdefault(node.id, []).append((node, statement))
        else:
            fixed.update(names_at(node))
        if isinstance(node, ast.Assign):
            assigned.update(unpacked(node.targets))

        # These may read a variable after its round, or show its name.
        is_fixed = is_fixed or isinstance(node, ast.Lambda | ast.GeneratorExp | ast.JoinedStr)
        annotation, statement = getattr(node, "annotation", None), node if isinstance(node, ast.stmt) else statement
        pending += [(child, statement, is_fixed or child is annotation) for child in ast.iter_child_nodes(node)]

    # A variable that's written in two ways keeps both.
    fixed.update(*(names for names in private.spellings.values() if len(names) > 1))

    found = {}
    for name, uses in mentions.items():
        if name[-1] in DIGITS and name not in fixed:
            uses.sort(key=lambda use: (use[0].lineno, use[0].col_offset))
            if all(node in assigned for node, statement in uses if statement is uses[0][1]):
                found[name] = [node for node, _ in uses]
    return found


def unpacked(targets):
    for target in targets:
        match target:
            case ast.Tuple(inner) | ast.List(inner):
                yield from unpacked(inner)
            case ast.Starred(inner):
                yield from unpacked([inner])
            case _:
                yield target


def cut_at_digits(string):
    """Returns the pieces of an f-string, and the runs of digits that go between them."""
    pieces, digit_runs, piece, done = [], [], "f", 0
    for token in (RAW_TOKEN if string[0] in "rR" else TOKEN).finditer(string):
        if token["brace"]:
            piece, done = piece + string[done : token.end()] + token["brace"], token.end()
        elif token["digits"] and len(token["digits"]) <= MAX_DIGITS:
            pieces.append(piece + string[done : token.start()])
            digit_runs.append(token["digits"])
            piece, done = "", token.end()
    return [*pieces, piece + string[done:]], digit_runs

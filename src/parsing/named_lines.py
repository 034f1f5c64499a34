"""What --names adds to a line's values: named constants, numbered variables and numbers inside text."""
import ast
import re

from stet import Literal, Span, Variable, Wording

from .lines import LineReader
from .literals import UNNAMED, LiteralFinder, label_of, named_hole
from .names import names_at, names_bound_by

LONE_STRING = re.compile(r"""[rR]?('{3}|"{3}|'|")(?:\\.|(?!\1)[^\\])*\1""")
COLOR = re.compile("#[0-9a-fA-F]+")
# These find a string's digits and braces, and pass over any that are in an escape.
RAW_TOKEN = re.compile("(?P<digits>[0-9]+)|(?P<brace>[{}])")
TOKEN = re.compile(r"\\(?:N\{.*?\}|x..|u.{4}|U.{8}|[0-7]{1,3}|[^{}])|" + RAW_TOKEN.pattern)
DIGITS = "0123456789"
MAX_DIGITS = 4300  # Python reads no longer int.


def may_matter_to_names(node):
    """Whether this could be numbered text, a numbered variable or a named constant."""
    label = label_of(node)
    return label and (label.isupper() or re.search("[0-9]", label))


class NamedLineReader(LineReader):
    """Reads a line as --names sees it."""

    def __init__(self, source, tree, nodes, private):
        super().__init__(source, LiteralFinder(NamedConstants(nodes, private).is_constant))
        self.mentions = numbered_variables_in(tree, private)
        self.set_once = {
            name for name, nodes in self.mentions.items() if not any(type(node.ctx) is ast.Store for node in nodes[1:])
        }

    def holes_in(self, statement):
        holes = super().holes_in(statement)
        match statement:
            # The column for `size1 = 5` has to get the same name as that for `size4 = 9` in the next inner loop.
            case ast.Assign([ast.Name(name), *_], value) if name in self.set_once:
                unnumbered = named_hole(name.rstrip(DIGITS))
                holes = [(node, unnumbered if node is value else hole) for node, hole in holes]
        names = (node for node in ast.walk(statement) if isinstance(node, ast.Name))
        return holes + [(node, UNNAMED) for node in names if node.id in self.mentions]

    def literal(self, node):
        if isinstance(node, ast.Name) and (mentions := self.mentions.get(node.id)):
            span = Span(self.source.start(mentions[0]), self.source.end(mentions[-1]))
            return Literal.variable(Variable(self.source.text_of(node), node.id.rstrip(DIGITS), span))
        if type(node) is ast.Constant and isinstance(node.value, str) and not COLOR.fullmatch(node.value):
            recorded = self.source.text_of(node)
            pieces, digit_runs = cut_at_digits(recorded)
            if digit_runs and LONE_STRING.fullmatch(recorded):
                return Literal.numbered_text(Wording(recorded, pieces), digit_runs)
        return super().literal(node)


class NamedConstants:
    """Tells which names, such as `Blend.MULTIPLY`, count as literals with --names."""

    def __init__(self, nodes, private):
        self.private = private
        self.variables, self.attributes = set(), set()  # Those that anything but an import sets or deletes.
        for node in nodes:
            match node:
                case ast.Attribute(attr=name, ctx=ast.Store() | ast.Del()):
                    self.attributes |= private.both_ways([name], node)
                case ast.Call(ast.Name("setattr" | "delattr"), [_, ast.Constant(name), *_]):
                    self.attributes.add(name)
                case ast.alias() | ast.ImportFrom():
                    pass
                case _:
                    self.variables |= private.both_ways(names_bound_by(node), node)

    def is_constant(self, node):
        is_candidate = (label_of(node) or "").isupper() and node.lineno == node.end_lineno
        if not (is_candidate and (parts := parts_of(node))):
            return False
        variables, attributes = (self.private.both_ways(names, node) for names in (parts, parts[1:] or parts))
        # Any object may be the one that the name leads through, and a module's variables are attributes too.
        return self.variables.isdisjoint(variables) and self.attributes.isdisjoint(attributes)


def parts_of(node):
    """The words of a name or a dotted name, or None for any other node."""
    attributes = []
    while isinstance(node, ast.Attribute):
        attributes.append(node.attr)
        node = node.value
    return [node.id, *reversed(attributes)] if isinstance(node, ast.Name) else None


def numbered_variables_in(tree, private):
    """Returns the mentions, in order, of each numbered variable that could be renamed if they were all in one round."""
    mentions, assigned, fixed = {}, set(), set()
    pending = [(tree, None, False)]
    while pending:
        node, statement, is_fixed = pending.pop()
        if isinstance(node, ast.Name) and not is_fixed:
            mentions.setdefault(node.id, []).append((node, statement))
        else:
            fixed.update(names_at(node))
        if isinstance(node, ast.Assign):
            assigned.update(unpacked(node.targets))

        # These may read a variable after its round, or show its name.
        is_fixed = is_fixed or isinstance(node, ast.Lambda | ast.GeneratorExp | ast.JoinedStr)
        annotation, statement = getattr(node, "annotation", None), node if isinstance(node, ast.stmt) else statement
        pending += [(child, statement, is_fixed or child is annotation) for child in ast.iter_child_nodes(node)]

    # A variable that's written in two ways keeps both.
    fixed.update(*(names for names in private.spellings.values() if len(names) > 1))

    found = {}
    for name, uses in mentions.items():
        if name[-1] in DIGITS and name not in fixed:
            uses.sort(key=lambda use: (use[0].lineno, use[0].col_offset))
            if all(node in assigned for node, statement in uses if statement is uses[0][1]):
                found[name] = [node for node, _ in uses]
    return found


def unpacked(targets):
    for target in targets:
        match target:
            case ast.Tuple(inner) | ast.List(inner):
                yield from unpacked(inner)
            case ast.Starred(inner):
                yield from unpacked([inner])
            case _:
                yield target


def cut_at_digits(string):
    """Returns the pieces of an f-string, and the runs of digits that go between them."""
    pieces, digit_runs, piece, done = [], [], "f", 0
    for token in (RAW_TOKEN if string[0] in "rR" else TOKEN).finditer(string):
        if token["brace"]:
            piece, done = piece + string[done : token.end()] + token["brace"], token.end()
        elif token["digits"] and len(token["digits"]) <= MAX_DIGITS:
            pieces.append(piece + string[done : token.start()])
            digit_runs.append(token["digits"])
            piece, done = "", token.end()
    return [*pieces, piece + string[done:]], digit_runs

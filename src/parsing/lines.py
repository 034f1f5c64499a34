"""Reads a line as a template, and the literals that fill it."""
import ast
import math
from decimal import Decimal

from stet import Line, Literal, Number, Template

from .literals import LiteralFinder, items_of

UNITS_LIMIT = 10**18  # The range of Units in recording.stet.


class LineReader:
    """Makes a Line of a Movable, by cutting its literals out."""

    def __init__(self, source, finder=LiteralFinder()):
        self.source, self.finder = source, finder
        self.atoms = {}  # By their text, since most come many times.

    def line(self, movable):
        start = self.source.row_starts[movable.row] + len(movable.indent)
        end = self.source.row_starts[movable.last_row] + len(self.source.rows[movable.last_row])
        literals = [found for statement in movable.statements for found in self.holes_in(statement)]
        return Line(start, end, not movable.statements, *self.cut_out(start, end, literals))

    def holes_in(self, statement):
        return [(node, hole) for node, hole in self.finder.inside(statement) if not self.touches_keyword(node)]

    def touches_keyword(self, node):
        """Whether a name in its place would run into another word, as in `1if x else"a"`."""
        start, end = self.source.start(node), self.source.end(node)
        return self.source.data[start - 1 : start].isalpha() or self.source.data[end : end + 1].isalpha()

    def cut_out(self, start, end, literals):
        """Splits some of the source into a template and the literals that fill it."""
        source, template, values = self.source, Template([], []), []
        for node, hole in sorted(literals, key=lambda found: source.start(found[0])):
            template.pieces.append(source.text(start, source.start(node)))
            template.holes.append(hole)
            values.append(self.literal(node))
            start = source.end(node)
        template.pieces.append(source.text(start, end))
        return template, values

    def literal(self, node):
        start, end, items = self.source.start(node), self.source.end(node), items_of(node)
        if items is None:
            if (text := self.source.text(start, end)) not in self.atoms:
                self.atoms[text] = Literal.atom(text, number_of(node))
            return self.atoms[text]
        return Literal.container(*self.cut_out(start, end, items), not isinstance(node, ast.Tuple))


def number_of(node):
    """The literal's value, if a counter could produce it. None can produce -0.0 or a bool."""
    if isinstance(node, ast.Name | ast.Attribute):
        return None  # It's a named constant.
    value = ast.literal_eval(node)
    if type(value) is int:
        units, places = value, 0
    elif type(value) is float and math.isfinite(value) and repr(value) != "-0.0":
        digits = Decimal(repr(value))
        places = max(1, -digits.as_tuple().exponent)
        units = int(digits.scaleb(places))
    else:
        return None
    return Number(units, places) if abs(units) < UNITS_LIMIT else None

"""Finds a statement's literals, and a good name for a variable in the place of each."""
import ast
import re

from stet import Hole

UNNAMED = Hole(None, False)


def named_hole(word):
    """A hole that's named after the last word of `setBrushSize` or `brush_size`."""
    words = re.findall("[A-Z]?[a-z]+[0-9]*|[A-Z]+[0-9]*(?![a-z])", word or "")
    return Hole(words[-1].lower(), False) if words else UNNAMED


def label_of(node):
    match node:
        case ast.Name(id=label) | ast.Attribute(attr=label) | ast.Constant(value=str(label)):
            return label


def items_of(node):
    """A container's items, each with its hole, or None for any other node."""
    match node:
        case ast.Tuple() | ast.List() | ast.Set():
            return [(item, UNNAMED) for item in node.elts]
        case ast.Dict():
            items = []
            for key, value in zip(node.keys, node.values):
                items += [(key, UNNAMED), (value, named_hole(label_of(key)))]
            return items


class LiteralFinder:
    """Finds the literals that a variable could replace. A name counts as one if `is_constant` says so."""

    def __init__(self, is_constant=lambda node: False):
        self.is_constant = is_constant

    def is_literal(self, node):
        match node:
            case ast.Constant():
                return True
            case ast.UnaryOp(ast.USub() | ast.UAdd(), ast.Constant(value)):
                # There may be a comment after the sign, which a counter would lose.
                return type(value) in (int, float) and node.lineno == node.end_lineno
            case ast.List(ctx=ast.Store() | ast.Del()) | ast.Tuple(ctx=ast.Store() | ast.Del()):
                return False
        if (items := items_of(node)) is None:
            return self.is_constant(node)
        return all(self.is_literal(item) for item, _ in items)

    def at(self, node, hole):
        """Yields the node if it's a literal, and otherwise the literals inside it."""
        if self.is_literal(node):
            yield node, hole
        else:
            yield from self.inside(node)

    def at_bare(self, node, hole):
        """The same, where a tuple may have no parentheses, and so can't be moved in one piece."""
        return self.inside(node) if isinstance(node, ast.Tuple) else self.at(node, hole)

    def inside(self, node):
        """Yields each literal with its hole.

        It enters only the syntax that's listed. A lambda or a generator, for one, would read a variable too late.
        """
        match node:
            case ast.Expr() | ast.Attribute() | ast.Await() | ast.Starred():
                yield from self.inside(node.value)
            case ast.UnaryOp(ast.USub() | ast.UAdd(), operand) if self.is_constant(operand):
                yield operand, Hole(None, True)
            case ast.UnaryOp(ast.USub() | ast.UAdd()):
                yield from self.inside(node.operand)
            case ast.Assign() | ast.AugAssign() | ast.AnnAssign() | ast.NamedExpr():
                targets = node.targets if isinstance(node, ast.Assign) else [node.target]
                for target in targets:
                    yield from self.inside(target)
                yield from self.at_bare(node.value, named_hole(label_of(targets[0])))
            case ast.Delete():
                for target in node.targets:
                    yield from self.inside(target)
            case ast.Yield() | ast.YieldFrom():
                yield from self.at_bare(node.value, UNNAMED)
            case ast.Subscript():
                yield from self.inside(node.value)
                yield from self.at_bare(node.slice, UNNAMED)
            case ast.BinOp() | ast.UnaryOp() | ast.Slice() | ast.Compare() | ast.BoolOp() | ast.IfExp():
                for child in ast.iter_child_nodes(node):
                    yield from self.at(child, Hole(None, isinstance(node, ast.BinOp | ast.UnaryOp)))
            case ast.Call():
                yield from self.inside(node.func)
                label = label_of(node.func) or ""
                is_setter = len(node.args) == 1 and label.lower().startswith("set")
                for argument in node.args:
                    yield from self.at(argument, named_hole(label[3:]) if is_setter else UNNAMED)
                for argument in node.keywords:
                    yield from self.at(argument.value, named_hole(argument.arg))
            case _:
                for item, hole in items_of(node) or []:
                    yield from self.at(item, hole)

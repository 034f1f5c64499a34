"""Python's limits on nesting, which both the recording and its folded script have to keep to."""
import ast
import re
from itertools import accumulate

from stet import InvalidPython

MAX_BLOCKS, MAX_INDENTS, MAX_BRACKETS, MAX_LEVELS = 20, 99, 200, 3000
ROOM_FOR_LOOPS = 100  # More brackets, and levels of the tree, than 20 loops can put around a value.
TOO_DEEP = "it's nested too deeply for Python"


def parse_within_limits(source):
    """Returns the syntax tree, and its nodes at each depth."""
    try:
        tree = ast.parse(source.removeprefix("\ufeff"))
    except SyntaxError as error:
        raise InvalidPython(error.lineno, error.msg)
    except (MemoryError, RecursionError):
        raise InvalidPython(None, TOO_DEEP)

    levels = levels_in(tree)
    if len(levels) > MAX_LEVELS:
        raise InvalidPython(None, TOO_DEEP)
    return tree, levels


def levels_in(tree):
    """The nodes at each depth, from the top."""
    levels, nodes = [], [tree]
    while nodes:
        levels.append(nodes)
        nodes = [child for node in nodes if type(node) is not ast.Constant for child in ast.iter_child_nodes(node)]
    return levels


def has_room_for_levels(levels):
    """Whether the tree could go inside loops."""
    return len(levels) + ROOM_FOR_LOOPS <= MAX_LEVELS


def has_room_for_brackets(rows):
    """Whether a statement's values could go inside more brackets, in a table or a counter."""
    limit = MAX_BRACKETS - ROOM_FOR_LOOPS
    if sum(row.count(bracket) for row in rows for bracket in b"([{") <= limit:
        return True  # Most lines are this simple.
    signs = re.findall(r"""[][(){}'"#]""", b"".join(rows).decode())
    if not {*signs}.isdisjoint("'\"#"):  # Some brackets may be in strings or comments.
        import tokenize  # Few recordings need it, and it takes as long to load as this whole package.

        tokens = tokenize.generate_tokens((row.decode().lstrip() + "\n" for row in rows).__next__)
        signs = (token.string for token in tokens if token.type == tokenize.OP)
    return max(accumulate(((sign in "([{") - (sign in ")]}") for sign in signs), initial=0)) <= limit


def blocks_opened_by(node):
    """The most that a statement counts towards MAX_BLOCKS."""
    match node:
        case ast.For() | ast.AsyncFor() | ast.While():
            return 1
        case ast.With() | ast.AsyncWith():
            return len(node.items)
        case ast.Try() | ast.TryStar():
            return 2 * bool(node.handlers) + bool(node.finalbody)
    return 0


def blocks_in(tree):
    """Yields each list of statements, and how many loops could nest there.

    It leaves out those in a class, where a loop's variable would become a member.
    """
    pending = [(tree, False, MAX_BLOCKS, MAX_INDENTS)]
    while pending:
        node, is_in_class, blocks, indents = pending.pop()
        if isinstance(node, ast.ClassDef | ast.FunctionDef | ast.AsyncFunctionDef):
            is_in_class, blocks = isinstance(node, ast.ClassDef), MAX_BLOCKS
        blocks -= blocks_opened_by(node)
        for field in ("body", "orelse", "finalbody", "handlers", "cases"):
            children = getattr(node, field, [])
            for child in children:
                is_elif = isinstance(node, ast.If) and child.col_offset == node.col_offset
                pending.append((child, is_in_class, blocks, indents if is_elif else indents - 1))
            if children and isinstance(children[0], ast.stmt) and not is_in_class:
                yield children, max(0, min(blocks, indents))

"""Cuts a recording into stretches of lines that a loop could hold. Each becomes a Section."""
import ast
import re
from collections import namedtuple

from .limits import MAX_BLOCKS, blocks_in, has_room_for_brackets

STATEMENT_TAIL = re.compile(rb"\s*;?\s*(#.*)?")

# A line that a loop could hold, and how many loops could nest there. A comment has no statements.
Movable = namedtuple("Movable", "row last_row indent statements max_depth")


def stretches_in(source, tree):
    """Returns a list of Movables for each section. They have one indent, and only blank rows between them."""
    actions = {movable.row: movable for movable in movable_actions(source, tree)}
    stretches, open_indent, row = [], None, 0
    while row < len(source.rows):
        if movable := actions.get(row) or movable_comment(source, row):
            if movable.indent != open_indent:
                stretches.append([])
            stretches[-1].append(movable)
            open_indent, row = movable.indent, movable.last_row
        elif source.rows[row].strip():
            open_indent = None
        row += 1
    return stretches


def movable_actions(source, tree):
    """Yields the logical lines of actions that have their rows to themselves, and can be indented."""
    for block, max_depth in blocks_in(tree):
        for statements in logical_lines(block):
            first, last = statements[0], statements[-1]
            row, last_row = first.lineno - 1, last.end_lineno - 1
            if (
                all(map(is_action, statements))
                and first.col_offset == len(indent := source.indent(row))
                and not source.is_continued(row - 1)
                and STATEMENT_TAIL.fullmatch(source.rows[last_row], last.end_col_offset)
                and source.rows_in_strings.isdisjoint(range(row, last_row + 1))
                and has_room_for_brackets(source.rows[row : last_row + 1])
            ):
                yield Movable(row, last_row, indent, statements, max_depth)


def movable_comment(source, row):
    """Returns None unless the row is just a comment. A #! line and a coding line only work at the top."""
    text = source.rows[row]
    if not text.lstrip().startswith(b"#") or row in source.rows_in_strings or source.is_continued(row - 1):
        return None
    if row < 2 and (text.startswith(b"#!") or re.search(rb"coding[:=]", text)):
        return None
    return Movable(row, row, source.indent(row), [], MAX_BLOCKS)  # A comment doesn't say which block it's in.


def logical_lines(block):
    """Groups the statements that semicolons join."""
    groups = []
    for statement in block:
        if groups and groups[-1][-1].end_lineno == statement.lineno:
            groups[-1].append(statement)
        else:
            groups.append([statement])
    return groups


def is_action(statement):
    if isinstance(statement, ast.Expr):
        return type(statement.value) is not ast.Constant  # That may be a docstring.
    return isinstance(statement, ast.Assign | ast.AugAssign | ast.AnnAssign | ast.Delete)

"""The recording's text, and where its nodes and rows are in it."""
import ast
import codecs
import re
from itertools import accumulate


class Source:
    """The recording's bytes, since ast counts columns in bytes. Rows are counted from 0."""

    def __init__(self, data, nodes):
        self.data = data
        body = data.removeprefix(codecs.BOM_UTF8)
        self.rows = body.splitlines()
        self.row_starts = list(accumulate(map(len, body.splitlines(True)), initial=len(data) - len(body)))
        self.rows_in_strings = set()  # Those that begin inside one.
        self.constant_ends = {}  # The column where each row's last constant ends. A # after that begins a comment.
        for node in nodes:
            if isinstance(node, ast.Constant | ast.JoinedStr):
                row = node.end_lineno - 1
                self.rows_in_strings.update(range(node.lineno, node.end_lineno))
                self.constant_ends[row] = max(self.constant_ends.get(row, 0), node.end_col_offset)

    def line_break(self):
        found = re.search(rb"\r\n|\n|\r", self.data)
        return found[0].decode() if found else "\n"

    def text(self, start, end):
        return self.data[start:end].decode()

    def start(self, node):
        return self.row_starts[node.lineno - 1] + node.col_offset

    def end(self, node):
        return self.row_starts[node.end_lineno - 1] + node.end_col_offset

    def text_of(self, node):
        return self.text(self.start(node), self.end(node))

    def indent(self, row):
        return re.match(rb"\s*", self.rows[row])[0].decode()

    def is_continued(self, row):
        """Whether a backslash joins this row to the next. One that ends a comment doesn't."""
        if row < 0 or not self.rows[row].endswith(b"\\"):
            return False
        return b"#" not in self.rows[row][self.constant_ends.get(row, 0) :]

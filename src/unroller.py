"""The Python side of unroller.stet. It compares syntax trees, and runs neither script."""
import ast
import operator
import sys
import warnings

# A path such as "C:\Work" makes the parser warn, which is no concern of this tool.
warnings.simplefilter("ignore")

# Python runs chains of calls that are some 3,000 nodes deep, and each node takes a few frames here.
sys.setrecursionlimit(15_000)

ARITHMETIC = {
    ast.Add: operator.add,
    ast.Sub: operator.sub,
    ast.Mult: operator.mul,
    ast.Div: operator.truediv,
    ast.UAdd: operator.pos,
    ast.USub: operator.neg,
}


def unrolls_to(script, recording):
    recorded = ast.parse(recording.removeprefix("\ufeff"))
    try:
        folded = ast.parse(script.removeprefix("\ufeff"))
    except SyntaxError:
        return False

    # The parser accepts more nested loops than the compiler does.
    if not compiles(script) and compiles(recording):
        return False

    unroller = Unroller(recorded)
    return are_identical(unroller.block(folded.body, {}), unroller.block(recorded.body, {}))


def compiles(source):
    try:
        compile(source.encode(), "script", "exec")
    except SyntaxError:
        return False
    return True


def variables_in(tree):
    return {node.id for node in ast.walk(tree) if isinstance(node, ast.Name)}


def name_defined_by(node):
    match node:
        case ast.Name(name, ast.Store()) | ast.arg(name) | ast.alias(asname=str(name)) | ast.MatchMapping(rest=name):
            return name
    return getattr(node, "name", None)


def are_identical(a, b):
    """Unlike ==, this tells 1 from 1.0 and True, and 0.0 from -0.0."""
    if type(a) is not type(b):
        return False
    if isinstance(a, tuple | list):
        return len(a) == len(b) and all(map(are_identical, a, b))
    return a.hex() == b.hex() if isinstance(a, float) else a == b


class Unroller:
    """Turns syntax into plain data. A number is itself, and any other node is a tuple of its type and fields."""

    def __init__(self, recorded):
        self.recorded_variables = variables_in(recorded)
        self.redefined = set(map(name_defined_by, ast.walk(recorded)))

    def is_new_loop(self, node):
        if not isinstance(node, ast.For) or node.orelse:
            return False
        variables = variables_in(node.target)
        return bool(variables) and variables.isdisjoint(self.recorded_variables)

    def block(self, nodes, values):
        unrolled = []
        for node in nodes:
            if self.is_new_loop(node):
                for row in self.rows(node.iter, values):
                    unrolled += self.block(node.body, values | bind(node.target, row))
            else:
                unrolled.append(self.data(node, values))
        return unrolled

    def is_builtin(self, function, name):
        written = ast.unparse(function)
        return written == f"__import__('builtins').{name}" or (written == name and name not in self.redefined)

    def rows(self, source, values):
        match source:
            case ast.Call(function, [count], []) if self.is_builtin(function, "range"):
                return range(self.data(count, values))
            case ast.Call(function, [table], []) if self.is_builtin(function, "enumerate"):
                return [(ast.Tuple, [at, row]) for at, row in enumerate(self.rows(table, values))]
        return items_of(self.data(source, values))

    def data(self, node, values):
        match node:
            case list():
                return self.block(node, values)
            case ast.Name(name) if name in values:
                return values[name]
            case ast.Constant(value) if is_number(value):
                return value
            case ast.BinOp(left, operation, right):
                return calculate(type(operation), self.data(left, values), self.data(right, values))
            case ast.UnaryOp(operation, operand):
                return calculate(type(operation), self.data(operand, values))
            case ast.AST():
                return (type(node), *[self.data(field, values) for _, field in ast.iter_fields(node)])
        return node


def is_number(value):
    return type(value) in (int, float)


def calculate(operation, *operands):
    """Works out arithmetic on plain numbers as Python would, and leaves anything else as data."""
    if operation in ARITHMETIC and all(map(is_number, operands)):
        try:
            return ARITHMETIC[operation](*operands)
        except ArithmeticError:
            pass  # The recording has something like 1 / 0, which the script has to repeat.
    return (operation, *operands)


def items_of(data):
    match data:
        case (ast.List | ast.Tuple, items, *_):
            return items
    raise ValueError("a new loop has something other than a table")


def bind(target, value):
    if isinstance(target, ast.Name):
        return {target.id: value}
    values = {}
    for part, item in zip(target.elts, items_of(value), strict=True):
        values |= bind(part, item)
    return values

"""Collects the names that a recording uses, which no loop may take."""
import ast
import builtins
import keyword

# Python adds the last few as it starts, though not in this sandbox.
BUILTINS = {*dir(builtins), "copyright", "credits", "exit", "help", "license", "quit"}


def taken_names(read, bound, private):
    """Every name that a new variable mustn't take."""
    return sorted({*read, *bound, *private.spellings, *keyword.kwlist, *BUILTINS})


def reaches_any_name(node):
    """Whether this could see or set a loop's variable, whatever that's called."""
    match node:
        case ast.Name(name):
            return name in ("eval", "exec", "globals", "locals")
        case ast.Call(ast.Name(name), args=[]):
            return name in ("vars", "dir")
    return False


def names_in(nodes):
    """Returns the names that are read, and those that are given a meaning."""
    read, bound = set(), set()
    for node in nodes:
        if isinstance(node, ast.Name) and isinstance(node.ctx, ast.Load):
            read.add(node.id)
        else:
            bound.update(names_bound_by(node))
    return read, bound


def names_bound_by(node):
    match node:
        case ast.Name(ctx=ast.Load()):
            return []
        case ast.Constant() | ast.Attribute() | ast.keyword():
            return []  # Their strings aren't variables, so `size=size` is allowed.
        case ast.Global() | ast.Nonlocal():
            return node.names
    return [value.partition(".")[0] for _, value in ast.iter_fields(node) if isinstance(value, str)]


def names_at(node):
    return [node.id] if isinstance(node, ast.Name) else names_bound_by(node)


class PrivateNames:
    """Inside `class A`, Python reads the name `__x` as `_A__x`. That `_A` is the prefix."""

    def __init__(self, nodes):
        self.prefixes = {}  # For each node in a class. Inner classes come later, and so prevail.
        for node in nodes:
            if isinstance(node, ast.ClassDef):
                owner = node.name.lstrip("_")
                for statement in node.body:
                    self.prefixes.update(dict.fromkeys(ast.walk(statement), owner and f"_{owner}"))

        self.spellings = {}  # For each name in full, how it's written.
        for node in nodes if self.prefixes else []:
            for name in names_at(node):
                self.spellings.setdefault(self.in_full(name, node), set()).add(name)

    def in_full(self, name, node):
        is_private = name.startswith("__") and not name.endswith("__")
        return self.prefixes.get(node, "") + name if is_private else name

    def both_ways(self, names, node):
        return {*names, *(self.in_full(name, node) for name in names)}

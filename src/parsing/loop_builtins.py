"""Works out how a loop can reach Python's `range` and `enumerate`, which the recording may have replaced."""
import ast

LOOP_BUILTINS = {"range", "enumerate"}


def builtins_prefix(bound):
    # There's no telling what `import *` brings. From threading, it's an `enumerate`.
    if bound.isdisjoint({*LOOP_BUILTINS, "*"}):
        return ""
    # Any builtin function leads back to its module.
    return "__build_class__.__self__." if "__import__" in bound else "__import__('builtins')."


def place_for_import(source, tree, used_names):
    """Where a new line could import the two again, or None if it mustn't or needn't."""
    return None if LOOP_BUILTINS & used_names else after_star_imports(source, tree)


def after_star_imports(source, tree):
    """Where the line after the last `import *` begins, or None if there's none or a block has one."""
    stars = [at for at, statement in enumerate(tree.body) if is_star_import(statement)]
    if not stars or len(stars) < sum(map(is_star_import, ast.walk(tree))):
        return None

    # Semicolons and backslashes may carry its line on.
    row = tree.body[stars[-1]].lineno - 1
    for statement in tree.body[stars[-1] :]:
        if statement.lineno - 1 > row:
            break
        row = statement.end_lineno - 1
        while source.is_continued(row):
            row += 1
    return source.row_starts[row + 1]


def is_star_import(node):
    return isinstance(node, ast.ImportFrom) and node.names[0].name == "*"

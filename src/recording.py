"""The Python side of recording.stet: finds the lines that a loop could hold, and their literals.

Each step has a module in parsing/, and none of them changes the syntax tree.
"""
import ast
import gc
import sys
import warnings
from itertools import chain

from stet import Recording, Section

from parsing import codings, limits, loop_builtins, names
from parsing.lines import LineReader
from parsing.named_lines import NamedLineReader, may_matter_to_names
from parsing.source import Source
from parsing.stretches import stretches_in

# A path such as "C:\Work" makes the parser warn, which is no concern of this tool.
warnings.simplefilter("ignore")

# Python runs chains of calls that are some 3,000 nodes deep, and each node takes a few frames here.
sys.setrecursionlimit(15_000)

# A long recording has millions of objects and no garbage, so looking for any wastes time.
gc.set_threshold(1_000_000)


def parse(source, with_names):
    codings.refuse_if_misleading(source)
    tree, levels = limits.parse_within_limits(source)

    # Literals are most of a recording, and have no names.
    nodes = [node for node in chain(*levels) if type(node) not in (ast.Constant, ast.Tuple, ast.List, ast.Load)]
    read, bound = names.names_in(nodes)
    private = names.PrivateNames(nodes)

    text = Source(source.encode(), chain(*levels))
    can_fold = limits.has_room_for_levels(levels) and not any(map(names.reaches_any_name, nodes))
    stretches = stretches_in(text, tree) if can_fold else []
    needs_names = with_names and stretches and any(map(may_matter_to_names, chain(*levels)))
    plain_reader = LineReader(text)
    named_reader = NamedLineReader(text, tree, nodes, private) if needs_names else None
    return Recording(
        sections=[section_of(stretch, plain_reader, named_reader, private) for stretch in stretches],
        names=names.taken_names(read, bound, private),
        builtins_prefix=loop_builtins.builtins_prefix(bound),
        import_at=loop_builtins.place_for_import(text, tree, read | bound),
        line_break=text.line_break(),
    )


def section_of(stretch, plain_reader, named_reader, private):
    lines = list(map(plain_reader.line, stretch))
    named_lines = list(map(named_reader.line, stretch)) if named_reader else lines
    statements = [statement for movable in stretch for statement in movable.statements]
    return Section(
        indent=stretch[0].indent,
        lines=lines,
        named_lines=[] if named_lines == lines else named_lines,
        max_depth=min(movable.max_depth for movable in stretch),
        private_prefix=private.prefixes.get(statements[-1], "") if statements else "",
    )

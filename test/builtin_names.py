#!/usr/bin/env python3
"""Names a value after each of this Python's builtins, in each way that can name a table's variable."""
import builtins
import keyword
from unittest.mock import Mock

from helpers.program import folded

FORMS = ["canvas.levels({}={})", "canvas.set_{}({})", "canvas.{} = {}", "canvas.levels({{'{}': {}}}, unit)"]
NAMES = [name for name in dir(builtins) if name[0].isalpha() and not keyword.iskeyword(name)]

for form in FORMS:
    runs = ["".join(form.format(name, value) + "\n" for value in [7, 31, 2, 90, 15, 44]) for name in NAMES]
    script = folded("import os\n".join(runs), label=form).decode()
    assert script.count("for ") == len(NAMES), f"{form} didn't always fold"
    variables = {"canvas": Mock(), "unit": 1}
    exec(script, variables)
    assert not (hidden := variables.keys() & NAMES), f"after {form}, the script hides {sorted(hidden)}"

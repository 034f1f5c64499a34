#!/usr/bin/env python3
"""Names each of Python's encodings in a coding line, and has that encoding itself judge.

If ASCII text can mean something else in it, the recording has to be refused. Otherwise it has to fold.
"""
import encodings
import pkgutil

from helpers.program import run

TOPS = ["# coding: {}\n", "#!python\n# -*- coding: {} -*-\n", "\r\n\t# vim: fileencoding={}\r\n", "#\r#coding:{}\r"]
CALLS, LOOP = "canvas.undo()\n" * 9, b"for _ in range(9):"


def can_disguise(name):
    """Tries all of ASCII, and whatever ASCII the encoding has for other characters."""
    texts = [bytes(range(128))]
    try:
        texts += filter(bytes.isascii, (other.encode(name, "ignore") for other in "é中あ한я"))
        return any(text.decode(name) != text.decode("ascii") for text in texts)
    except (LookupError, UnicodeError):
        return True


def is_refused(recording):
    result = run(recording)
    if result.returncode == 0 and LOOP in result.stdout:
        return False
    assert (result.returncode, result.stdout) == (2, b"") and b"coding" in result.stderr, result
    return True


# Only Windows has mbcs and oem, which are its own code pages.
names = sorted({module.name for module in pkgutil.iter_modules(encodings.__path__)} - {"aliases", "mbcs", "oem"})
expected = {name: can_disguise(name) for name in [*names, "UTF-7", "U16", "L1"]}
expected |= dict.fromkeys(["mbcs", "oem", "utf-8-unix"], False)
wrong = [
    name for at, name in enumerate(expected) if is_refused(TOPS[at % len(TOPS)].format(name) + CALLS) != expected[name]
]
assert not wrong, f"{len(wrong)} encodings were judged wrongly: {wrong}"

for top in TOPS:
    assert is_refused(top.format("utf-7") + CALLS), f"{top!r} wasn't taken for a coding line"
    for above in ["\n\n", "import os\n"]:
        assert not is_refused(above + top.format("utf-7") + CALLS), f"{above + top!r} was taken for a coding line"

# In gbk, the last byte of this character takes the backslash with it, and the string ends early.
swallowed = "# coding: gbk\nlabel = '中\\', canvas.clear() # '\n"
assert "\\" not in swallowed.encode().decode("gbk") and is_refused(swallowed + CALLS)
assert not is_refused("# coding: gbk\nlabel = '中文'\n" + CALLS)

# Notes

## Open questions about the spec
- What if an `import *` brings its own `__import__`? Loops that keep the `__import__('builtins')` spelling
  would call it, against rule 1. They keep it as asked, since a module has to list that name in `__all__`
  on purpose, and importlib's works as Python's does. Loops below the new import line are safe from it.
- Should gbk, shift_jis and their like always be refused? Plain ASCII means itself in them, so they
  fold, unless the recording has a place where it doesn't (see below).

## Rules that must always hold
1. The folded script makes exactly the calls that I recorded, with the same arguments, in the same
   order.
2. A value becomes a counter only if every step fits exactly.
3. Folding never makes a run, or my script, longer.
4. Where foldings compete for the same lines, I get the ones that save the most text, of those that
   the search tries.
5. Whatever isn't folded stays as I wrote it, and no loop takes over a name that I use. All that's
   ever added outside a loop is one `from builtins import` line.
6. My recording is never run or overwritten.

## Other rules
- A recording has to be UTF-8, and is read as that. Its byte-order mark, `#!` line and coding line stay
  at the top, and loops use its first kind of line break.
- It's refused if its coding line names an encoding in which ASCII text doesn't always mean itself, such
  as utf-7, hz or utf-16. Under gbk, shift_jis and their like, that's only if one of its own ASCII bytes
  would be read as the end of another character. An encoding that's unknown here, as mbcs is, is accepted.
- Calls, assignments and `del` fold, in any block but a class's body. Any other statement ends a run, as does
  one with a string that spans lines. So a block doesn't fold, though its own lines do.
- Rounds have to be written alike, apart from their values and the spaces around those. So numbered
  names, such as `layer1`, don't fold, and nor do rounds whose comments differ. No comment is thrown away.
- A value is a literal, or a tuple, list, set or dict of literals. A number inside a string, a lambda,
  a comprehension or an annotation isn't one. Nor is `-True`, a number whose sign is on another line,
  a literal that's used as an object (`'a'.upper()`) or one that touches a keyword (`1if`). Tables hold
  none of my names, and may be any size.
- A counter takes at least three rounds. It's all ints or all floats, of up to 18 digits, and never
  -0.0. A float counter is written as a division, such as `(3 + i) / 10`, which doesn't drift.
- A comment that's the same in every round moves into the loop. Blank lines inside a folded run are
  dropped, and don't count as text saved. Text is measured in bytes, and a tie stays unfolded.
- An inner loop is judged as it's written in the outer one, over all of that one's rounds. So one
  whose count varies also takes the rounds that would be too short to fold alone.
- Each call still gets a list, set or dict of its own, since the painting tool may change it.
- A table's variable is named after its keyword, setter, attribute or dict key, or else `a`, `b` and
  so on. If I use that name, or it's one of Python's builtins, it gets a number, as in `max2`.
- Tables wrap at 88 columns, and recorded lines keep their layout.
- Loops below the last `import *` say plain `range` and `enumerate`. A new line directly after that
  import (and whatever semicolons join to it), `from builtins import enumerate, range`, names just those
  that they use, and ends with the loops' line break. It's used even where `__import__` would be
  shorter, but if the script with it isn't shorter than the recording, the recording comes back unchanged.
- Loops above that line reach Python's `range` and `enumerate` through `__import__`, or through
  `__build_class__` if the recording defines that too. So do all loops, with no new line, if the recording
  defines either name, has an `import *` and uses either name, or has an `import *` inside a block.
- A recording that uses `eval`, `exec`, `globals`, `locals`, `vars()` or `dir()` stays unfolded, since
  those could see any variable that a loop adds.
- Near Python's limits of 20 nested blocks and 99 indents, a run gets only as many loops as fit. A line
  that's over 100 brackets deep stays unfolded, and so does all of a recording whose syntax tree is
  within 100 levels of Python's 3,000.

# Notes

## Open questions about the spec
- Should comments that differ from one repeat to the next, such as timestamps, be thrown away so
  that the run can fold? They're kept, so such a run stays unfolded.
- Is a name such as `Blend.MULTIPLY` a value that may go in a table? Only literals do, since a table
  is read before its loop starts, and a name such as `doc.active_layer` may change meanwhile.
- How small is a "small table"? There's no limit: a table of any size is used if it saves text.
- Does "save the most text" ask for the shortest possible script? Trying every nesting takes
  exponential time, so the search tries the likely ones, and sometimes falls short of rule 4. It
  does worst where an inner loop only pays deep in a nest, or one round's last calls look like the next
  one's first.
- May the script be a little longer if that's much quicker to find? For a slanted stroke it may, which
  seldom costs anything. For different calls that take turns irregularly it isn't, since the same limit
  there was four times as fast but gave up to 17% more text.
- Should repeated blocks, such as `with undo_group():`, or numbered names, such as `layer1`, fold too?
  They don't. A block's own lines still do.
- Does the painting tool share its variables with the script, as a console does? It's taken not to. A
  loop's variable, such as `i` or `type`, stays set afterwards, and would replace one of the tool's that
  the recording never names. The alternative is to put each loop in a function.
- Do any painting tools run Python 2? The script assumes 3, and in 2 `(3 + i) / 10` would be 0.
- Is safety worth a clumsier script after `import *`, and no folding at all after `exec`? It's taken to
  be (see the rules below), though few modules have their own `range` or `enumerate`.

## Rules that must always hold
1. The folded script makes exactly the calls that I recorded, with the same arguments, in the same
   order.
2. A value becomes a counter only if every step fits exactly.
3. Folding never makes a run, or my script, longer.
4. Where foldings compete for the same lines, I get those that save the most text.
5. Whatever isn't folded stays as I wrote it, and no loop takes over a name that I use.
6. My recording is never run or overwritten.

## Other rules
- A recording has to be UTF-8, and is read as that whatever its coding line says. Its byte-order mark,
  `#!` line and coding line stay at the top, and loops use its first kind of line break.
- Calls, assignments and `del` fold, in any block but a class's body. Any other statement ends a run, as does
  one with a string that spans lines.
- Rounds have to be written alike, apart from their values and the spaces around those.
- A value is a literal, or a tuple, list, set or dict of literals. A number inside a string, a lambda,
  a comprehension or an annotation isn't one. Nor is `-True`, a number whose sign is on another line,
  a literal that's used as an object (`'a'.upper()`) or one that touches a keyword (`1if`).
- A counter takes at least three rounds. It's all ints or all floats, of up to 18 digits, and never
  -0.0. A float counter is written as a division, such as `(3 + i) / 10`, which doesn't drift.
- A comment that's the same in every round moves into the loop. Blank lines inside a folded run are
  dropped, and don't count as text saved. Text is measured in bytes, and a tie stays unfolded.
- An inner loop is judged as it's written in the outer one, over all of that one's rounds. So one
  whose count varies also takes the rounds that would be too short to fold alone.
- Each call still gets a list, set or dict of its own, since the painting tool may change it.
- A table's variable is named after its keyword, setter, attribute or dict key, or else `a`, `b` and
  so on. Tables wrap at 88 columns, and recorded lines keep their layout.
- If the recording defines its own `range` or `enumerate`, or has an `import *` that might, loops reach
  Python's through `__import__`, or through `__build_class__` if it defines that too.
- A recording that uses `eval`, `exec`, `globals`, `locals`, `vars()` or `dir()` stays unfolded, since
  those could see any variable that a loop adds.
- Near Python's limits of 20 nested blocks and 99 indents, a run gets only as many loops as fit. A line
  that's over 100 brackets deep stays unfolded, and so does all of a recording whose syntax tree is
  within 100 levels of Python's 3,000.

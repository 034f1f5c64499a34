# Notes

## Open questions about the spec
None.

## Rules that must always hold
1. The folded script makes exactly the calls that I recorded, with the same arguments, in the same
   order, and every string is the same to the character.
2. A value becomes a counter only if every step fits exactly.
3. Folding never makes a run, or my script, longer. The comments of `--mark` count as text.
4. Where foldings compete for the same lines, I get the ones that save the most text, of those that
   the search tries.
5. Whatever isn't folded stays as I wrote it, and no loop takes over a name that I use. All that's
   ever added outside a loop is one `from builtins import` line, and with `--mark` one comment above each
   outermost new loop.
6. My recording is never run, and never overwritten, whatever it's called by the time that the script
   is written.
7. A variable that I mention outside its round, by any spelling, is never renamed, and has its recorded
   value wherever it's read.
8. The script with `--names` is shorter than the script without it, or else is that script.
9. Each comment that `--mark` adds gives exactly the recorded lines that its loop replaces.
10. The same recording and options give the same script, however fast or busy the machine is.

## Other rules
### The recording's file
- A recording has to be UTF-8, and is read as that. Its byte-order mark, `#!` line and coding line stay
  at the top.
- It's refused if its coding line names an encoding in which ASCII text doesn't always mean itself, such
  as utf-7, hz or utf-16. Under gbk, shift_jis and their like, that's only if one of its own ASCII bytes
  would be read as the end of another character. An encoding that's unknown here, as mbcs is, is accepted.
- LF, CR LF and a lone CR each end a line, as they do for Python. A form feed or U+2028 doesn't. New lines
  end with the recording's first kind of line break.
- If the recording's name is gone by the time that the script is written, an output with exactly its
  text is taken to be the recording, moved from another disk.

### What folds
- Calls, assignments and `del` fold, in any block but a class's body. Any other statement ends a run, as does
  one with a string that spans lines. So a block doesn't fold, though its own lines do.
- Rounds have to be written alike, comments included, apart from their values and the spaces around those.
  Their lines and comments move into the loop, and keep their layout.
- A value is a literal, or a tuple, list, set or dict of literals. A number inside a string, a lambda,
  a comprehension or an annotation isn't one. Nor is `-True`, a number whose sign is on another line,
  a literal that's used as an object (`'a'.upper()`) or one that touches a keyword (`1if`).
- A counter takes at least three rounds. It's all ints or all floats, of up to 18 digits, and never
  -0.0. A float counter is written as a division, such as `(3 + i) / 10`, which doesn't drift.
- A table may be any size. Its variable is named after its keyword, setter, attribute or dict key, or else
  `a`, `b` and so on. If I use that name, or it's one of Python's builtins, it gets a number, as in `max2`.
- Near Python's limits of 20 nested blocks and 99 indents, a run gets only as many loops as fit. A line
  that's over 100 brackets deep stays unfolded, and so does all of a recording whose syntax tree is
  within 100 levels of Python's 3,000.

### What counts as text saved
- Text is measured in bytes, and a tie stays unfolded.
- Blank lines between the statements or comments of a folded run are dropped, and don't count as text saved.
  So they never pay for a loop, a comment of `--mark`, an added import or the loops of `--names`. A blank line
  inside a call's brackets is part of that call, and does count.
- An inner loop is judged as it's written in the outer one, over all of that one's rounds. So one
  whose count varies also takes the rounds that would be too short to fold alone.

### Reaching `range` and `enumerate`
- The added import comes directly after the last `import *` and whatever semicolons join to it, and names
  just those of `enumerate` and `range` that the loops below it use. It's used even where `__import__` would
  be shorter, but if the loops save no more than it takes, the recording comes back unchanged.
- Loops above that line go through `__import__`, or through `__build_class__` if the recording defines that
  too. So do all loops, with no new line, if the recording defines either name, has an `import *` and uses
  either name, or has an `import *` inside a block.

### With `--names`
- A run of digits in a string is a number like any other, and its column is called `a`, `b` and so on.
  Strings stay whole if no one width of padding gives them all, as with `"7"` and `"07"`. The digit of
  `\8` or `\9` counts as an escape's, and a run of over 4,300 digits, which Python can't read, is just text.
- Within one outermost loop, strings that are written alike are judged together, as f-strings or whole. If it
  has over 30 kinds, each is judged by its own line alone.
- A constant is written on one line, and may follow a sign. It isn't one if the recording sets or deletes a
  variable that's named as any of its parts, or an attribute of any object that's named as a part after a
  dot, or as its only part. Parameters, `def`, `class`, `global`, and `setattr` or `delattr` with a plain
  string count as setting.
- A numbered variable ends in at least one digit, so `layer` doesn't merge with `layer2`. An attribute, a
  keyword, a string or a comment with the same spelling doesn't mention it.
- Unpacking (`x1, y1 = f()`) and chained `=` assign it. `+=`, `:=` and an assignment with an annotation
  don't. A variable that a lambda, a generator, an f-string or an annotation mentions keeps its name.
- Inside `class A`, `__x` and `_A__x` are one name, for variables and for the parts of a constant. A variable
  that's written both ways keeps its name, even if all of its mentions are in one round.
- A merged variable's name is taken if I use it, if it's a keyword or a builtin, or if it went to an earlier
  variable of that loop, or of one inside or around it. Loops side by side may use the same name. Counters and
  tables' variables give way to it. The column for `size1 = 5` is named after `size`.

### With `--mark`
- A `# Recorded lines` comment that's already in the recording is one of mine, and isn't renumbered.

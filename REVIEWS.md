# Reviews

## 2027-01-08, of 5eb8b0d
I found two bugs. Neither changes a call or loses a recording.

Tried, with nothing else found:
- 2,800 newly drawn nests, with each mix of `--names` and `--mark`, comments inside values, and lists that the
  calls change. All that could run were accepted, and Python made the same calls from each script.
- Odd text: every kind of line break, a byte-order mark, form feeds, comments that look like a coding line or
  like `--mark`'s own, an empty file, a zero byte, and the program's own output.
- Outputs: a full disk, a folder, a closed stream, and the recording under other names.
- Some 65 large recordings, such as freehand strokes, pixel art, fractals and long lists of points.
  150,000 unsteady lines took 106 s.

### Bugs
**1. A few dashed lines take many minutes to fold.** Input: the 4,000 lines that this prints, with no option.

```python
for slope in (0.382, 0.577, 0.618, 0.414):
    for t in range(1000):
        print(f"canvas.{'pixel' if t % 7 < 4 else 'erase'}({t}, {round(t * slope)})")
```

Right: seconds. These are four straight, evenly dashed lines. README.md gives a thousand lines under a second as
a rule, and its worst case, an unevenly dashed line, "up to 20 seconds for 2,000 lines".

Seen: no answer after 570 s, when I stopped it. With `pixel` in place of every `erase`, it takes 9 s.
The first 1,000 lines alone take 40 s, and that one line drawn to `t` = 1,999 takes 53 s.

**2. With `--mark`, dropped blank lines count as text saved.** Input: four lines of `layer.blur(2)`, with a blank
line between each and the next, and `--mark`.

Right: the recording, unchanged. NOTES.md says that blank lines "don't count as text saved", and that a loop which
"saves no more than its comment's line takes" is left out. The calls take 56 bytes, and the loop with its comment 58.

Seen: it's folded, as below. Without the blank lines it stays as recorded. This does little harm, and goes with
the open question in NOTES.md.

```python
# Recorded lines 1-7
for _ in range(4):
    layer.blur(2)
```

### For the owner to decide
README.md or NOTES.md allows each of these. I ran them all, and none of the first five gives a warning.

1. **With `--names`, a capitalized property is read too early.** Take `doc.grow()` and then `doc.add_guide(doc.WIDTH)`,
   in four rounds where `WIDTH` and `HEIGHT` take turns. The table reads them before the first `grow`, so the guides
   went to 100, 50, 100, 50, and not to 200, 200, 800, 800.
2. **With `--names`, layers can vanish.** After `layer1 = new_layer("L 1")` and so on to `layer6`, a tool that keeps
   only the layers that a variable holds had one left to save, and not six.
3. **A loop's variable replaces the tool's own.** Six of `set_color("red")` and the like give `for color in …`.
   A tool that shares its globals with the script, and has a `color`, then read the loop's. A recording that
   reaches the tool's `i` by `builtins.eval("i")` is folded too, and got the counter.
4. **An `import *` that brings `__import__`** breaks the loops of a recording that also uses `range`. It's unlikely.
5. **A dict's key can keep an inner loop from being found.** For each `r` and key of hue, sat, val, red, green and blue,
   record `doc.pick_row(r)` and then `canvas.set({"hue": v})` for `v = n * n % 97`, with `n` from 1 to 40. The script
   has 42 lines and 1,044 bytes. Written as `canvas.set("hue", v)`, it has 7 lines and 307 bytes. That's a far
   larger miss than any in README.md's table.
6. **The shell can still spoil the recording.** `cat in.py | macrofold /dev/stdin -o in.py` replaces it with the
   script, and exits with 0. `macrofold in.py >> in.py 2>&1` is refused, but adds the refusal to in.py.

# Reviews

## 2027-01-08, of 5eb8b0d
I found two bugs. Neither changes a call or loses a recording.

Tried, with nothing else found:
- 2,800 newly drawn nests, with each mix of `--names` and `--mark`, comments inside values, and lists that the
  calls change. All that could run were accepted, and Python made the same calls from each script.
- Odd text: every kind of line break, a byte-order mark, form feeds, comments that look like a coding line or
  like `--mark`'s own, an empty file, a zero byte, and the program's own output.
- Outputs: a full disk, a folder, a closed stream, and the recording under other names.
- Some 65 large recordings, such as freehand strokes, pixel art, fractals and long lists of points.
  150,000 unsteady lines took 106 s.

### Bugs
**1. A few dashed lines take many minutes to fold.** Input: the 4,000 lines that this prints, with no option.

```python
for slope in (0.382, 0.577, 0.618, 0.414):
    for t in range(1000):
        print(f"canvas.{'pixel' if t % 7 < 4 else 'erase'}({t}, {round(t * slope)})")
```

Right: seconds. These are four straight, evenly dashed lines. README.md gives a thousand lines under a second as
a rule, and its worst case, an unevenly dashed line, "up to 20 seconds for 2,000 lines".

Seen: no answer after 570 s, when I stopped it. With `pixel` in place of every `erase`, it takes 9 s.
The first 1,000 lines alone take 40 s, and that one line drawn to `t` = 1,999 takes 53 s.

**2. With `--mark`, dropped blank lines count as text saved.** Input: four lines of `layer.blur(2)`, with a blank
line between each and the next, and `--mark`.

Right: the recording, unchanged. NOTES.md says that blank lines "don't count as text saved", and that a loop which
"saves no more than its comment's line takes" is left out. The calls take 56 bytes, and the loop with its comment 58.

Seen: it's folded, as below. Without the blank lines it stays as recorded. This does little harm, and goes with
the open question in NOTES.md.

```python
# Recorded lines 1-7
for _ in range(4):
    layer.blur(2)
```

### For the owner to decide
README.md or NOTES.md allows each of these. I ran them all, and none of the first five gives a warning.

1. **With `--names`, a capitalized property is read too early.** Take `doc.grow()` and then `doc.add_guide(doc.WIDTH)`,
   in four rounds where `WIDTH` and `HEIGHT` take turns. The table reads them before the first `grow`, so the guides
   went to 100, 50, 100, 50, and not to 200, 200, 800, 800.
2. **With `--names`, layers can vanish.** After `layer1 = new_layer("L 1")` and so on to `layer6`, a tool that keeps
   only the layers that a variable holds had one left to save, and not six.
3. **A loop's variable replaces the tool's own.** Six of `set_color("red")` and the like give `for color in …`.
   A tool that shares its globals with the script, and has a `color`, then read the loop's. A recording that
   reaches the tool's `i` by `builtins.eval("i")` is folded too, and got the counter.
4. **An `import *` that brings `__import__`** breaks the loops of a recording that also uses `range`. It's unlikely.
5. **A dict's key can keep an inner loop from being found.** For each `r` and key of hue, sat, val, red, green and blue,
   record `doc.pick_row(r)` and then `canvas.set({"hue": v})` for `v = n * n % 97`, with `n` from 1 to 40. The script
   has 42 lines and 1,044 bytes. Written as `canvas.set("hue", v)`, it has 7 lines and 307 bytes. That's a far
   larger miss than any in README.md's table.
6. **The shell can still spoil the recording.** `cat in.py | macrofold /dev/stdin -o in.py` replaces it with the
   script, and exits with 0. `macrofold in.py >> in.py 2>&1` is refused, but adds the refusal to in.py.

## 2027-01-08, a second look, of c5a9d77
I found two more bugs. Neither changes a call or loses a recording. I didn't retry those above.

Tried, with nothing else found:
- All 1,790 files of Python's standard library, with `--names`, and half of them with `--mark` too. Ten were
  rightly refused, as not UTF-8 or not Python 3.
- 5,950 nests made of statements from Python's own tests, with changing numbers, strings, constants and variables,
  and with lines dropped or added. None was refused. I left the comparing of their calls to the program's check.
- 30 large patterns of known shape, such as bricks, triangles, grids five deep and grids with a hole.
- Some 45 long or wide recordings, such as embedded images, SVG paths, animations, dithering and chains of calls.
  A list of a million pixels took 32 s.
- The surroundings: an `ast.py` in the working folder, `PYTHONHOME` and `PYTHONPATH`, an empty environment, odd
  file names, a named pipe, a recording cut short, twelve runs with one output, and being killed while busy.

### Bugs
**1. One shape that's dragged across the canvas takes minutes to fold.** Input: the 1,000 lines (1.2 MB) that
this prints, with no option. It's a ring of 100 points that moves in a straight line.

```python
from math import cos, sin, tau
ring = [(100 + 90 * cos(tau * k / 100), 100 + 90 * sin(tau * k / 100)) for k in range(100)]
for t in range(1000):
    points = [(round(x + 0.382 * t), round(y + 0.618 * t)) for x, y in ring]
    print(f"canvas.polygon({points})")
```

Right: seconds. The same lines, shuffled, take 17 s. README.md gives a thousand lines under a second as a rule,
and warns only of nests and of different calls that take turns. This is one call, unlike the dashed lines above.

Seen: 117 s, and 167 s beside other work. A star of just ten points, moved in the same way, takes 17 s.

It's worse with `--names` if the points are in a string, as with this for the last line above:

```python
    print('layer.add_path("M ' + " L ".join(f"{x},{y}" for x, y in points) + ' Z")')
```

Right: README.md says that `--names` "takes up to twice as long", and this takes 0.3 s without it. Shuffled, it
takes 5 s with it.

Seen: 161 s, which is over 500 times as long. Its first 100 lines alone take 12 s.

**2. A table's row isn't wrapped if it holds an inner loop's table.** This is minor. Input: the 65 lines that this
prints, with no option.

```python
for r, name in enumerate(["sky", "hills", "trees", "river", "rocks"]):
    print(f'doc.add_paint_layer("Background {name}", tip="brushes/{name}_soft_round.png", paper="textures/{name}_cold_press.png")')
    for j in range(12):
        print(f"canvas.dab({(r + j) ** 3 % 97})")
```

Right: NOTES.md says "Tables wrap at 88 columns", and no cell here is over 50 wide.

Seen: the new table has four rows of 137 to 140 columns, which is wider than any recorded line.

### For the owner to decide
I ran each of these, and none gives a warning.

1. **A folded set can list its items in another order.** Twelve of `paint({0, 4, 8})`, `paint({1, 5, 9})` and so on
   give `paint({i, 4 + i, 8 + i})`. The sets are equal, but a tool that goes through the fourth got 11, 3, 7 from
   the script, and 3, 11, 7 from the recording. Four of the twelve differed. This needs no option, and neither
   README.md nor NOTES.md mentions it.
2. **With `--names`, a variable that's named in a string is lost.** Take `layer1 = add("L 1")` and then
   `button(command="hide(layer1)")`, for five layers. The strings keep `layer1` to `layer5`, but the variable is now
   `layer`. In a tool that runs such a string on a click, that gave a NameError. README.md's assumptions allow it.
3. **With `--names`, a constant is read even where the recording guards it.** Five lines such as
   `set_blend(Blend.VIVID if hasattr(Blend, "VIVID") else Blend.NORMAL)` make five calls in a tool that has no
   `VIVID`. The script makes none, and stops with an AttributeError. README.md's assumptions allow this too.
4. **The output is compared with the recording only before the folding.** During `macrofold in.py -o out.py`,
   `mv in.py out.py` or `ln -s in.py out.py` gets the recording replaced by the script, with exit code 0, against
   rule 6. It's unlikely, though a fold can last for minutes.

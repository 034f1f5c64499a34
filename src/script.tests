const three_dabs = "canvas.dab(10, size=5)\ncanvas.dab(20, size=5)\ncanvas.dab(30, size=5)\n"
const dab_loop = "for i in range(3):\n    canvas.dab(10 + 10 * i, size=5)\n"

test "what's around a run stays as it was" {
  before = "#!/usr/bin/env python\nimport  canvas\n\n# Café wall\n"
  after = "\n\ncanvas.save( 'a.png' )  # done"
  expect fold(before + three_dabs + after) == before + dab_loop + after
}

test "a recording with nothing to fold is unchanged" {
  source = each("", "\n", "f(1)\nf(2)\nf(3)\n", "# the same long comment\n".repeat(9))
  expect fold(source) == source
}

test "line breaks and a byte-order mark are kept" {
  line_break = each("\n", "\r\n", "\r")
  mark = each("", "\u{feff}")
  expect fold(mark + three_dabs.replace("\n", line_break))
    == mark + dab_loop.replace("\n", line_break)
  expect fold(three_dabs.trim()) == dab_loop.trim()
}

test "mixed line breaks don't let a longer loop through" {
  source = "g()\r\n" + "f()\n".repeat(7)
  expect fold(source) == source
}

test "a run folds inside a block, with the comments that repeat" {
  source = "def macro(i):\n" + "\t# Blur\n\tlayer.blur(i)  # soft\n\n".repeat(3)
  expect fold(source)
    == "def macro(i):\n\tfor _ in range(3):\n\t\t# Blur\n\t\tlayer.blur(i)  # soft\n\n"
}

test "a comment that doesn't repeat isn't lost" {
  expect fold(three_dabs + "canvas.dab(40, size=5)  # last\n")
    == dab_loop + "canvas.dab(40, size=5)  # last\n"
}

test "nor is one between a number's sign and its digits" {
  odd = "canvas.dab(-  # left\n0, size=5)\n"
  expect fold(odd + three_dabs) == odd + dab_loop
}

test "a script that fails the check isn't returned" {
  Unroller.compare.answer_next(each(:calls_differ, :text_differs))
  expect fold(three_dabs) fails UnrollsDifferently {}
}

test "a loop doesn't call the recording's own range" {
  own = each(
    "range = doc.selection()\n",
    "from colors import span as range\n",
    "def range(): pass\n",
  )
  expect fold(own + "canvas.undo()\n".repeat(9))
    == own + "for _ in __import__('builtins').range(9):\n    canvas.undo()\n"
  expect fold("f(range(2))\n" + three_dabs) == "f(range(2))\n" + dab_loop
}

test "a long chain of calls doesn't stop the rest from folding" {
  chain = each("pen" + ".line_to(1, 2)".repeat(1400), "if a: f()" + "\nelif a: f()".repeat(1400))
  expect fold("{chain}\n{three_dabs}") == "{chain}\n{dab_loop}"
}

test "a loop doesn't call the recording's own __import__ either" {
  own = "range = __import__ = None\n"
  expect fold(own + "canvas.undo()\n".repeat(9))
    == own + "for _ in __build_class__.__self__.range(9):\n    canvas.undo()\n"
}

test "loops nest only as deeply as Python allows" {
  (header, count, loops) = each(
    ("with a:", 18, 2),
    ("with a:", 19, 1),
    ("while a:", 20, 0),
    ("with a, b:", 10, 0),
    ("try: pass|except E:", 9, 2),
    ("try: pass|except E:", 10, 0),
    ("if a: pass|elif b:", 97, 2),
    ("if a:", 98, 1),
    ("def m():", 99, 0),
  )

  var source = ""
  for depth in 0..count {
    for line in header.split('|') { source.add("{" ".repeat(depth)}{line}\n") }
  }

  for at in 0..36 {
    source.add("{" ".repeat(count)}canvas.dab({at / 6}, {at % 6})\n")
  }

  dab = fold(source).lines().first_where(line => line.contains("canvas.dab")) else ""
  expect dab.find('c') == count + 4 * loops
}

test "a #! or coding line stays at the top, even if each round has it" {
  top = each("#!/usr/bin/env python3\n", "# -*- coding: latin-1 -*-\n", "#!python\n# coding=mbcs\n")
  expect fold("{top}canvas.label('é')\n".repeat(6)).starts_with(top)
}

const star = "from threading import *\n"  // Its `enumerate` lists threads.
const undos = "canvas.undo()\n".repeat(9)
const undo_loop = "for _ in range(9):\n    canvas.undo()\n"
const guarded_undo_loop = "for _ in __import__('builtins').range(9):\n    canvas.undo()\n"
const range_import = "from builtins import range\n"

test "a new line after the last import * names what the loops below it call" {
  before = "from krita import *\nfrom threading import *  # timers\n"
  heights = [7, 31, 2, 90, 15, 44]
  dabs = List.filled_by(6, at => "canvas.dab({10 * at}, {heights[at]}, size=12)\n").join("")
  dabs_loop = "for i, a in enumerate([7, 31, 2, 90, 15, 44]):\n    canvas.dab(10 * i, a, size=12)\n"
  expect fold(before + "import os\n" + dabs)
    == before + "from builtins import enumerate\nimport os\n" + dabs_loop
  expect fold(before + undos) == before + range_import + undo_loop
  expect fold(before + undos + dabs)
    == before + "from builtins import enumerate, range\n" + undo_loop + dabs_loop
}

test "an inner loop's range is imported too, as in the fence" {
  var fence = "\n# Fence\n"
  for row, color in ["#6b4f2a", "#8a6a3b", "#5c4020", "#7d5a30"] {
    fence.add("brush.set_color(\"{color}\")\n")
    for at in 0..6 {
      fence.add("canvas.stroke({40 + 25 * at}, {100 + 60 * row}, length=45, pressure=0.{3 + at})\n")
    }
  }

  expect fold("from krita import *\n" + fence) == """
    from krita import *
    from builtins import enumerate, range

    # Fence
    for i, color in enumerate(["#6b4f2a", "#8a6a3b", "#5c4020", "#7d5a30"]):
        brush.set_color(color)
        for j in range(6):
            canvas.stroke(40 + 25 * j, 100 + 60 * i, length=45, pressure=(3 + j) / 10)

    """
}

test "loops above that line don't rely on it, and there's no line if none below needs it" {
  expect fold(star + undos + star + undos)
    == star + guarded_undo_loop + star + range_import + undo_loop
  expect fold(undos + star.trim()) == guarded_undo_loop + star.trim()
  blurs = [3, 1, 8, 2].map(radius => "canvas.blur({radius})\n").join("")
  expect fold(undos + star + blurs)
    == guarded_undo_loop + star + "for a in [3, 1, 8, 2]:\n    canvas.blur(a)\n"

  squares = List.filled_by(6, at => "canvas.dab({at}, {at * at})\n").join("")
  expect fold(star + squares + star).lines()[1]
    == "for i, a in __import__('builtins').enumerate([0, 1, 4, 9, 16, 25]):"
}

test "nor is there one if the recording uses either name, or a block has an import *" {
  other = each(
    "f(range(2))\n",
    "f(enumerate)\n",
    "range = 3\n",
    "if x: {star}",
    "try:\n  {star}except E: pass\n",
  )
  expect fold(other + star + undos) == other + star + guarded_undo_loop
  expect fold(star + undos + other) == star + guarded_undo_loop + other
  expect fold(star + "f(x.range, range=2)\n" + undos).ends_with(undo_loop)
}

test "the line counts as text, and may leave the recording as it was" {
  // The loop saves 27 bytes here, which is just what the line takes.
  tie = star + "canvas.undo(12345678901)\n".repeat(3)
  expect fold(tie) == tie
  call = "canvas.undo(123456789012)\n"
  expect fold(star + call.repeat(3)) == star + range_import + "for _ in range(3):\n    " + call
}

test "the line ends as the loops' lines do" {
  (first, rest) = (each("\n", "\r\n", "\r"), each("\n", "\r\n", "\r"))
  (before, after) = ("\u{feff}# Wall{first}{star.trim()}{rest}", each("", "\n# Undo\n"))
  gap = if rest == "\r" { after.trim_start() } else { after }
  expect fold(before + gap + undos.replace("\n", rest))
    == "{before}from builtins import range{first}{gap}for _ in range(9):{first}    canvas.undo(){rest}"
}

test "it comes after all that's joined to the import" {
  line = each(
    "from krita \\\n  import *\n",
    "from krita import *; f(\n1); g('''\n#''')  # C:\\\n",
    "from krita import *; \\\nf('#'); \\\ng()\n",
    "from krita import * \\\n\n",
  )
  expect fold(line + undos) == line + range_import + undo_loop
}

test "a loop's variable can't be reached through a string or a namespace" {
  source = each(
    "exec('i = 77')\n{three_dabs}canvas.blur(eval('i'))\n",
    "{three_dabs}canvas.run_preset(**locals())\n",
  )
  expect fold(source) == source
}

test "a number counts in a slice, a condition, a second target or a del" {
  form = each(
    "canvas.pixels[?:].fill(0)",
    "canvas.rotate(-radians(?))",
    "canvas.rotate(? if is_flipped else 0)",
    "canvas.select(depth > ?)",
    "brush.size = presets[?] = 5",
    "brush.size: int = ?",
    "del document.layers[?]",
  )

  source = List.filled_by(6, at => form.replace("?", "{at}") + "\n").join("")
  expect fold(source) == "for i in range(6):\n    {form.replace("?", "i")}\n"
}

test "an empty list that's assigned to isn't a value" {
  source =
    ["[]", "()", "()", "[]"].map(empty => "{empty}, brush.size = document.sizes()\n").join("")
  expect fold(source).contains("[], brush.size")
}

test "a line at Python's limit of 200 brackets doesn't stop the rest from folding" {
  deep = List.filled_by(6, at => "f{"(".repeat(200)}0.{3 + at}{")".repeat(200)}\n").join("")
  expect fold(deep + three_dabs).ends_with(dab_loop)
}

test "a recording that's too deep for Python is refused as invalid" {
  source = each("x = " + "-".repeat(14_000) + "y", "x = y" + " + y".repeat(14_000))
  expect fold(source) fails recording.InvalidPython { .. }
}

test "a loop doesn't take one of Python's own names" {
  source = [("r", 200), ("g", 255), ("b", 90), ("a", 131)]
    .map(((channel, most)) => "canvas.levels(type=\"{channel}\", max={most})\n")
    .join("")
  expect fold(source) == """
    for type2, max2 in [("r", 200), ("g", 255), ("b", 90), ("a", 131)]:
        canvas.levels(type=type2, max=max2)

    """
}

test "a comment that a backslash joins to the line above stays there" {
  (joined, round) = ("canvas.clear() \\\n", "# Undo\ncanvas.undo()\n")
  expect fold(joined + round.repeat(9)).starts_with(joined + "# Undo\n")
  expect fold("from krita import * \\\n# Wall\n" + undos).ends_with(range_import + undo_loop)
}

// The next ones are about --names.
fn named(source: Str) -> Text { fold(source, with_names: true) }

// The form's lines once for each row, whose values replace ?0, ?1 and so on.
fn rounds(form: Str, rows: Str) -> Text {
  var source = ""
  for row in rows.split('|') {
    var round = "{form}\n"
    for at, value in row.words().list() { round = round.replace("?{at}", value) }
    source.add(round)
  }

  source
}

test "named constants go in a table, and colors stay whole" {
  top = "from painter import Blend, NORMAL_MODE, brush, canvas\n"
  source = top + rounds(
    "brush.set_blend(?0)\nbrush.set_color(\"?1\")\ncanvas.dab(?2, 50, size=12)",
    "Blend.MULTIPLY #101010 0|Blend.SCREEN #202020 40|NORMAL_MODE #303030 80"
      + "|Blend.OVERLAY #404040 120|Blend.SCREEN #505050 160",
  )

  expect named(source) == top + """
    for i, (blend, color) in enumerate([
        (Blend.MULTIPLY, "#101010"), (Blend.SCREEN, "#202020"), (NORMAL_MODE, "#303030"),
        (Blend.OVERLAY, "#404040"), (Blend.SCREEN, "#505050"),
    ]):
        brush.set_blend(blend)
        brush.set_color(color)
        canvas.dab(40 * i, 50, size=12)

    """
}

const guide = "canvas.add_guide(?0, style='dashed', locked=True)"

test "a constant is a value wherever a literal is, and beside literals" {
  form = guide.replace("?0", each("?0", "-?0", "x[?0]", "2 * ?0", "[x, ?0]"))
  expect named(rounds(form, "A|b.c.D_2|É")) == "for a in [A, b.c.D_2, É]:\n    " + rounds(form, "a")
  expect named(rounds(guide, "A|5|[B,1]")) == "for a in [A, 5, [B,1]]:\n    " + rounds(guide, "a")
}

test "no other name is, and nor is a constant that's called, used as an object or read late" {
  form = each("?0x", "?0.x", "?0()", "?0[0]", "g().?0", "lambda: ?0", "f'\{?0}'")
  source = rounds(guide.replace("?0", form), "A|B|C")
  expect named(source) == source
  expect named(rounds(guide, "_|_1|__")) == rounds(guide, "_|_1|__")
}

test "a name isn't a constant if the recording sets or deletes any of its parts" {
  source = rounds(guide, "ui.Edge.TOP|ui.Edge.TOP2|ui.Edge.TOP3")
  change = each(
    "ui = g()",
    "del ui",
    "ui.Edge = g()",
    "e.Edge += 1",
    "del e.Edge",
    "setattr(e, 'Edge', 1)",
    "for ui in g(): pass",
    "with g() as ui: pass",
    "try: pass\nexcept E as ui: pass",
    "def m(ui): pass",
    "class ui: pass",
    "match x:\n case [*ui]: pass",
    "g(ui := 1)",
  )
  expect named("{source}{change}\n") == "{source}{change}\n"
  harmless = each("import ui", "from m import x as ui", "layer.ui = 1", "g(ui=1)")
  expect named("{harmless}\n{source}").contains("for a in [ui.Edge.TOP, ")
}

test "the option can't lengthen the script by what its loops have to import" {
  // The loop saves 8 bytes, and `enumerate, ` takes 11.
  dabs = rounds("canvas.dab(?0, ?1)", "A 1000|B 2000|C 3000|D 4000")
  expect named(dabs).contains("enumerate")
  expect named(star + undos + dabs) == star + range_import + undo_loop + dabs
}

test "numbers inside text become counters and columns" {
  frames = rounds(
    "doc.setCurrentTime(?0)\ndoc.exportImage(\"shot_010/frame_?1.png\", info)",
    "8 0008|9 0009|10 0010|11 0011|12 0012|13 0013",
  )
  expect named(frames) == """
    for i in range(6):
        doc.setCurrentTime(8 + i)
        doc.exportImage(f"shot_010/frame_\{8 + i:04d}.png", info)

    """
  expect named(rounds(`doc.export(r'C:\art\key{final}_?0.png')`, "003|017|042|108|111"))
    == "for a in [3, 17, 42, 108, 111]:\n"
      + `    doc.export(fr'C:\art\key{{final}}_{a:03d}.png')`
      + "\n"
}

test "they count in nests too" {
  tiles = List.filled_by(12, at => {
    "canvas.save_tile(\"tile_{at / 4}_{at % 4}.png\", {256 * (at % 4)}, {256 * (at / 4)})\n"
  })

  expect named(tiles.join("")) == """
    for i in range(3):
        for j in range(4):
            canvas.save_tile(f"tile_\{i}_\{j}.png", 256 * j, 256 * i)

    """
}

test "an inner loop is padded if any of the outer rounds needs it" {
  source =
    List.filled_by(12, at => "export('frame_{(8 + at).zero_pad(2)}.png', {at / 4})\n").join("")
  expect named(source).ends_with(`export(f'frame_{8 + 4 * i + j:02d}.png', i)` + "\n")
}

// The argument of the loop's one call, or none if there's no loop with an f-string.
fn f_string_for(string: Str, rows: Str = "1|2|3|4") -> Text? {
  call = try named(rounds("doc.export_image({string})", rows)).lines().last()
  argument = call.trim_prefix("    doc.export_image(").trim_suffix(")")
  if argument.starts_with("f") { argument } else { none }
}

test "zeros are only added where some round needs them, and the same for every round" {
  expect f_string_for("'frame ?0'", "10|11|12") == `f'frame {10 + i}'`
  expect f_string_for("'frame ?0'", "0|5|10") == `f'frame {5 * i}'`
  expect f_string_for("'frame ?0'", "00|50|100") == `f'frame {50 * i:02d}'`
  expect f_string_for("'frame ?0'", each("7|07|007", "08|9|10", "10|09|8")) is none
}

test "the rest of a string keeps its spelling" {
  (recorded, written) = each(
    (`"""a "b" {?0}"""`, `f"""a "b" {{{1 + i}}}"""`),
    (`R"\N{?0}\x4?0"`, `fR"\N{{{1 + i}}}\x{41 + i}"`),
    (`'at -?0.50'`, `f'at -{1 + i}.50'`),
    (`'\x41?0\u0041\101?0'`, `f'\x41{1 + i}\u0041\101{1 + i}'`),
    (`'\N{BRAILLE PATTERN DOTS-12}\\?0\{'`, `f'\N{BRAILLE PATTERN DOTS-12}\\{1 + i}\{{'`),
    (`'#?0 of ٣'`, `f'#{1 + i} of ٣'`),
  )
  expect f_string_for(recorded) == written
}

test "colors, escapes and other kinds of string stay whole" {
  string = each(
    `'#a0b0c?0'`,
    `'color \x4?0'`,
    `'color \u004?0'`,
    `'color \10?0'`,
    `b'frame ?0'`,
    `u'frame ?0'`,
    `f'frame ?0'`,
    `'frame ' '?0'`,
    `'' "frame ?0"`,
  )
  expect f_string_for(string) is none
}

test "a number that's too long to count goes in a table, unless Python couldn't read it" {
  expect f_string_for("'a long file name, {"9".repeat(30)}?0'") == `f'a long file name, {a}'`
  expect f_string_for("'a long file name, {"9".repeat(4300)}?0'") is none
}

test "a number shares its column with the same one outside the string" {
  expect named(rounds("doc.export(?0, 'frame_0?0.png')", "3|7|4"))
    == "for a in [3, 7, 4]:\n    doc.export(a, f'frame_\{a:02d}.png')\n"
}

const blend = "document.active_layer.set_blend(?0, ?1, ?2, opacity=0.5)"

test "a table of whole strings is used if it's as short" {
  call = rounds(blend, "a b 0")
  expect named(rounds(blend, "X 'a1' 0|Y 'a7' 0"))
    == "for a, b in [(X, 'a1'), (Y, 'a7')]:\n    {call}"
  expect named(rounds(blend, "X '1' 0|Y '7' 0|Z '2' 0"))
    == "for a, b in [(X, 1), (Y, 7), (Z, 2)]:\n    " + rounds(blend, `a f'{b}' 0`)
  expect named(rounds(blend, "X '1' 0|Y '7' 0")) == "for a, b in [(X, '1'), (Y, '7')]:\n    {call}"
}

test "each string is judged by itself" {
  expect named(rounds(blend, "X '1' 'Cloud1'|Y '7' 'Cloud5'"))
    == "for a, b, c in [(X, '1', 1), (Y, '7', 5)]:\n    " + rounds(blend, `a b f'Cloud{c}'`)
}

test "a run folds with whole strings where an f-string would lengthen it" {
  source = rounds("canvas.path(?0, '?1,?1,?1,?2,?2,?2', closed=True, z=1)", "X 1 2|Y 7 5")
  expect named(source).starts_with("for a, b in [(X, '1,1,1,2,2,2'), (Y, '7,7,7,5,5,5')]:")
}

test "numbered variables become one, though their digits aren't steady" {
  source = rounds(
    """
      desc?0 = ActionDescriptor()
      desc?1 = ActionDescriptor()
      desc?1.putInteger(cid("Opct"), ?2)
      desc?0.putObject(cid("T   "), cid("Lyr "), desc?1)
      app.executeAction(cid("setd"), desc?0, DialogModes.NO)
      """,
    "8 9 20|10 11 40|15 16 60|21 22 80",
  )
  expect named(source) == """
    for i in range(4):
        desc = ActionDescriptor()
        desc_2 = ActionDescriptor()
        desc_2.putInteger(cid("Opct"), 20 + 20 * i)
        desc.putObject(cid("T   "), cid("Lyr "), desc_2)
        app.executeAction(cid("setd"), desc, DialogModes.NO)

    """
}

const cloud = "layer?0 = doc.add_layer(\"Cloud ?0\")\nlayer?0.move(?1, 0)"

test "a round whose variable is used later stays out of the loop" {
  last = rounds(cloud, "5 75") + "doc.select(layer5)\n"
  expect named(rounds(cloud, "1 15|2 30|3 45|4 60") + last)
    == """
      for i in range(4):
          layer = doc.add_layer(f"Cloud \{1 + i}")
          layer.move(15 + 15 * i, 0)

      """
      + last
}

fn thumbs(group: Int) -> Text {
  "group{group} = doc.add_group(\"Row {group}\")\n" + rounds(
    "layer?0 = doc.add_layer(\"Thumb ?0\")\ngroup{group}.add(layer?0)",
    [3, 2, 1, 0].map(left => "{4 * group - left}").join("|"),
  )
}

test "an inner loop may use its outer round's variable" {
  expect named([1, 2, 3].map(group => thumbs(group)).join("")) == """
    for i in range(3):
        group = doc.add_group(f"Row \{1 + i}")
        for j in range(4):
            layer = doc.add_layer(f"Thumb \{1 + 4 * i + j}")
            group.add(layer)

    """
}

test "variables that lead from round to round, or are set in capitals, don't fold" {
  source = "layer1 = doc.active_layer()\n"
    + rounds("layer?1 = doc.duplicate_above(layer?0, linked=True)", "1 2|2 3|3 4|4 5")
    + rounds("?0 = canvas.?1()", "TOP top|LEFT left|BASE base")
    + rounds(guide.replace("'", "\""), "TOP|LEFT|BASE|canvas.width|canvas.height")
  expect named(source) == source
}

const new_layer = "document.add_paint_layer(locked=False)"

test "a variable keeps its name unless it's assigned first, and read at once" {
  round = each(
    "x?0.clear(); x?0 = NEW",
    "x?0 = NEW + x?0",
    "x?0 += NEW",
    "x?0: Layer = NEW",
    "f(x?0 := NEW)",
    "x?0 = NEW; f(lambda: x?0)",
    "x?0 = NEW; f(x?0 for y in ys)",
    `x?0 = NEW; f(f'{x?0=}')`,
    "x?0 = NEW; y: x?0 = 1",
    "doc.x?0 = NEW",
    "x?0y = NEW",
  )
  source = rounds(round.replace("NEW", new_layer), "1|2|3")
  expect named(source) == source
}

test "once it's assigned, it may be changed, deleted or used in a comprehension" {
  round = each("x?0, *y?0 = NEW; x?0 += y?0; del x?0", "x?0 = y?0 = NEW; f([p for p in x?0])")
    .replace("NEW", new_layer)
  expect named(rounds(round, "1|2|3")) == "for _ in range(3):\n    {round.replace("?0", "")}\n"
}

test "any mention of a variable elsewhere keeps it out" {
  other = each("del x1", "def m(): return x1", "def m(x1): pass", "import x1", `f'{x1}'`, "x1 = 0")
  (first, rest) = (rounds("x?0 = {new_layer}", "1"), rounds("x?0 = {new_layer}", "2|3|4"))
  folded = "for _ in range(3):\n    x = {new_layer}\n"
  expect named("{other}\n{first}{rest}") == "{other}\n{first}{folded}"
  expect named("{first}{rest}{other}\n") == "{first}{folded}{other}\n"
}

fn in_method(body: Str) -> Text {
  "class A:\n    def paint(self):\n" + body.lines().map(line => "        {line}\n").join("")
}

test "so does a mention of a private variable by its other spelling" {
  (stem, other) = each(("__l", "_A__l"), ("_A__l", "__l"))
  form = "{stem}?0 = new_layer(\"L ?0\")\n{stem}?0.fill(?0)"
  loop_text = """
    for i in range(4):
        {stem} = new_layer(f"L \{3 + i}")
        {stem}.fill(3 + i)

    """
  expect named(in_method(rounds(form, "1|2|3|4|5|6") + "show({other}2)"))
    == in_method(rounds(form, "1|2") + loop_text + "show({other}2)")
}

test "a name in another class, or outside any, is another variable" {
  other = each("class B:\n def m(): f(__x1)\n", "f(__A__x1, _B__x1)\n", "class B(_B__x1): pass\n")
  expect named(in_method(rounds("_A__x?0 = {new_layer}", "1|2|3")) + other)
    == in_method("for _ in range(3):\n    _A__x = {new_layer}") + other
}

test "two classes may spell one variable in two short ways" {
  reader = "class A_:\n def m(): f(__x1)\n"
  first = rounds("___x?0 = {new_layer}", "1")
  expect named(in_method(first + rounds("___x?0 = {new_layer}", "2|3|4")) + reader)
    == in_method("{first}for _ in range(3):\n    ___x = {new_layer}") + reader
}

test "a class's own code can read a variable that's set outside it" {
  (first, reader) = (rounds("_A__x?0 = {new_layer}", "1"), in_method("f(__x1)"))
  expect named(first + rounds("_A__x?0 = {new_layer}", "2|3|4") + reader)
    == "{first}for _ in range(3):\n    _A__x = {new_layer}\n{reader}"
}

test "a merged variable takes no name that's in use by its other spelling" {
  (stem, other) = each(("__x", "_A__x"), ("_A__x", "__x"))
  expect named(in_method("f({other})\n" + rounds("{stem}?0 = {new_layer}", "1|2|3")))
    == in_method("f({other})\nfor _ in range(3):\n    {stem}_2 = {new_layer}")
  expect named(in_method(rounds("{stem}?0 = {other}?1 = {new_layer}", "1 2|3 4|5 6")))
    == in_method("for _ in range(3):\n    {stem} = {other}_2 = {new_layer}")
}

test "rounds have to use their variables in the same places" {
  source =
    rounds("x?0 = {new_layer}; x?1 = g(); f(x?2, x?3)", each("1 2 1 2|3 4 4 3", "1 2 1 1|3 4 3 4"))
  expect named(source) == source
}

test "a merged variable takes the first free name, ahead of counters and columns" {
  (stem, other, name) = each(
    ("x", "f(x)", "x_2"),
    ("x", "f(x, x_2)", "x_3"),
    ("x_", "f()", "x_"),
    ("max", "f()", "max_2"),
    ("in", "f()", "in_2"),
  )
  expect named("{other}\n" + rounds("{stem}?0 = {new_layer}", "1|2|3"))
    == "{other}\nfor _ in range(3):\n    {name} = {new_layer}\n"
  expect named(rounds("size?0 = ?1; i?0 = document.add_layer(size?0, ?0)", "1 5|2 9|3 2"))
    == "for j, size4 in enumerate([5, 9, 2]):\n    size = size4; i = document.add_layer(size, 1 + j)\n"
}

test "the loops of a nest name their variables in order of assignment" {
  var source = ""
  for group in 1..=3 {
    source.add(rounds("x{group}?0 = {new_layer}", "1|2|3|4") + "x{group}4.show()\n")
    source.add(rounds("x{group}?0 = x{group}4.duplicate(linked=True)", "5|6|7"))
  }

  expect named(source) == """
    for _ in range(3):
        for _2 in range(3):
            x = {new_layer}
        x_2 = {new_layer}
        x_2.show()
        for _2 in range(3):
            x = x_2.duplicate(linked=True)

    """
}

fn numbers(first: Int, last: Int) -> Text {
  List.filled_by(last - first + 1, at => "{first + at}").join("|")
}

test "a long run is cut around a round whose variable is used later" {
  form = "layer?0 = doc.add_layer(?0)\nlayer?0.hide()"
  expect named(rounds(form, numbers(1, 30)) + "doc.select(layer12)\n") == """
    for i in range(11):
        layer = doc.add_layer(1 + i)
        layer.hide()
    layer12 = doc.add_layer(12)
    layer12.hide()
    for i in range(18):
        layer = doc.add_layer(13 + i)
        layer.hide()
    doc.select(layer12)

    """
}

test "a round begins with its variable, though the rounds on both sides are partly like it" {
  (uses, more) = ("abcde".chars.map(call => "x?0.{call}()").join("\n"), "x?0.f()\nx?0.g()")
  source = rounds("x?0 = old()\n{uses}\n{more}", "1")
    + rounds("x?0 = new()\n{uses}\n{more}", numbers(2, 7))
    + rounds("x?0 = new()\n{uses}\nx?0.h()\nx?0.i()", "8")
  expect named(source).contains("x1.g()\nfor _ in range(6):\n    x = new()\n")
}

test "variables that aren't merged may take turns, beside ones that are" {
  round = "layer?0 = doc.add_layer('Wing ?0')\nside?1.add(layer?0)"
  turns = List.filled_by(12, at => "{at} {1 + at % 2}").join("|")
  expect named("side1 = g()\nside2 = h()\n" + rounds(round, turns)).ends_with("""
    for i in range(6):
        layer = doc.add_layer(f'Wing \{2 * i}')
        side1.add(layer)
        layer_2 = doc.add_layer(f'Wing \{1 + 2 * i}')
        side2.add(layer_2)

    """)
}

test "an inner loop that only pays in its nest may use a merged variable" {
  var source = ""
  for at in 0..4 {
    source.add("g{at} = doc.add_group()\n")
    for step in 0..3 { source.add("g{at}.f({7 * at + 3 * step})\n") }
  }

  expect named(source) == """
    for i in range(4):
        g = doc.add_group()
        for j in range(3):
            g.f(7 * i + 3 * j)

    """
}

fn exports(name_for: fn(Int) -> Str) -> Text {
  List.filled_by(40, at => "export('art/{name_for(at)}_{at * at % 97}.png')\n").join("")
}

fn calls_in(script: Str) -> List<Text> {
  script.lines().filter(line => line.contains("export")).map(line => copy line.trim())
}

test "a long run is cut or grouped by its strings' wording, though their numbers wander" {
  (tree, rock) = (`export(f'art/tree_{a}.png')`, `export(f'art/rock_{a}.png')`)
  expect calls_in(named(exports(at => if at < 25 { "tree" } else { "rock" }))) == [tree, rock]
  expect calls_in(named(exports(at => if at == 20 { "rock" } else { "tree" })))
    == [tree, "export('art/rock_12.png')", tree]
  expect calls_in(named(exports(at => if at % 2 == 0 { "tree" } else { "rock" })))
    == [tree, rock.replace("\{a}", "\{b}")]
}

test "a loop with many f-strings still keeps just those that pay" {
  words = List.filled_by(40, at => "{Char(u8(97 + at / 26))}{Char(u8(97 + at % 26))}")
  calls = words.map(word => "layer.set_{word}('{word} layer ?0')").join("\n")
  expect named(rounds("document.select_layer('?1')\n{calls}", "1 2|7 5")).starts_with(
    "for a, b in [('2', 1), ('5', 7)]:\n    document.select_layer(a)\n    layer.set_aa(f'aa"
  )
}

// The rest are about --mark.
fn with_mark(source: Str) -> Text { fold(source, with_marks: true) }

test "a comment above a new loop gives its first and last recorded lines" {
  (before, after) = ("from painter import canvas\n\n", "canvas.save(\"fence.png\")\n")
  strokes = rounds("canvas.stroke(?0, 100, length=45)", "40|65|90|115|140|165|190|215")
  expect with_mark(before + strokes + after)
    == before
      + """
        # Recorded lines 3-10
        for i in range(8):
            canvas.stroke(40 + 25 * i, 100, length=45)

        """
      + after
}

test "a recorded comment stays above it, and an inner loop gets none" {
  bricks = rounds("canvas.paint_brick(?0, ?1)", "0|30|60|90|120").trim()
  wall = rounds("brush.set_size(?0)\n{bricks}", "10 200|15 212|20 224|25 236")
  sky = rounds("canvas.paint_cloud(?0, 40)", "100|170|240|310|380|450|520")
  expect with_mark("# Wall\n{wall}\n# Sky\n{sky}") == """
    # Wall
    # Recorded lines 2-25
    for i in range(4):
        brush.set_size(10 + 5 * i)
        for j in range(5):
            canvas.paint_brick(30 * j, 200 + 12 * i)

    # Sky
    # Recorded lines 28-34
    for i in range(7):
        canvas.paint_cloud(100 + 70 * i, 40)

    """
}

test "the range has the comments that move and all of each call, but not the blank lines around" {
  leaf = "    # Leaf\n    canvas.stamp(\n        \"leaf\",\n        ?0,\n    )\n"
  leaves = rounds(leaf, "10|30|50|70|90")
  expect with_mark("def leaves():\n    brush.reset()\n\n{leaves}    canvas.flush()\n") == """
    def leaves():
        brush.reset()

        # Recorded lines 4-32
        for i in range(5):
            # Leaf
            canvas.stamp(
                "leaf",
                10 + 20 * i,
            )

        canvas.flush()

    """
  expect with_mark("canvas.undo()\n# Undone\n\n".repeat(4)).starts_with("# Recorded lines 1-11\n")
}

test "an added import stays above the comment, and isn't counted" {
  top = "#!/usr/bin/env python3\n# coding: utf-8\nfrom krita import *\n"
  sizes = rounds("view.setBrushSize(?0)", "4|6|8|10|12|14|16|18|20|22|24|26")
  expect with_mark(top + sizes) == top + """
    from builtins import range
    # Recorded lines 4-15
    for i in range(12):
        view.setBrushSize(4 + 2 * i)

    """
}

test "with --names, the range leaves out a round that stays" {
  form = "layer?0 = doc.add_layer(\"Cloud ?0\")\nlayer?0.opacity = ?1"
  last = rounds(form, "6 40") + "doc.select(layer6)\n"
  source = rounds(form, "1 90|2 80|3 70|4 60|5 50") + last
  expect fold(source, with_names: true, with_marks: true)
    == """
      # Recorded lines 1-10
      for i in range(5):
          layer = doc.add_layer(f"Cloud \{1 + i}")
          layer.opacity = 90 - 10 * i

      """
      + last
}

test "a recorded loop gets no comment, though a new one inside it does" {
  guides = rounds("\tpage.add_guide(?0, vertical=True)\r", "50|150|250|350|450|550")
  expect with_mark("for page in doc.pages:\r\n" + guides)
    == "for page in doc.pages:\r\n\t# Recorded lines 2-7\r\n\tfor i in range(6):\r\n"
      + "\t\tpage.add_guide(50 + 100 * i, vertical=True)\r\n"
  source = "doc.open(\"a.kra\")\nfor n in range(3):\n    doc.undo()\ndoc.save()\n"
  expect with_mark(source) == source
}

test "each kind of line break counts once, and nothing else does" {
  (top, line_break) = (each("", "\u{feff}"), each("\n", "\r\n", "\r"))
  before = "{top}# é\u{2028}\u{b}\u{85}{line_break}\u{c}\r\ng('''\r\n''')\r\r"
  expect with_mark(before + undos.trim())
    == before + "# Recorded lines 6-14\n{undo_loop.trim()}".replace("\n", line_break)
  expect with_mark(top + undos) == "{top}# Recorded lines 1-9\n{undo_loop}"
}

test "the comment has the loop's line break, though a value in the table has another" {
  source = "g()\n" + rounds("canvas.draw_path(?0)", "[1,CR2]|[3]|[4]|[5]").replace("CR", "\r")
  expect with_mark(source).starts_with("g()\n# Recorded lines 2-6\nfor a in [[1,\r2], ")
}

test "a comment from an earlier run is kept like any other" {
  earlier = "# Recorded lines 1-9\n"
  expect with_mark(earlier + undos) == "{earlier}# Recorded lines 2-10\n{undo_loop}"
}

test "the comment counts as text, and may leave a run as it was" {
  // The loop saves 21 bytes here, which is just what the comment takes.
  tie = "canvas.undo(12345678)\n".repeat(3)
  expect fold(tie).size == tie.size - 21
  expect with_mark(tie + undos) == "{tie}# Recorded lines 4-12\n{undo_loop}"
  call = "canvas.undo(123456789)\n"
  expect with_mark(call.repeat(3)) == "# Recorded lines 1-3\nfor _ in range(3):\n    " + call
}

test "blank lines don't pay for the comment" {
  dabs = List.filled_by(5, at => "c.dab({at + 1}, 5)\n")
  source = each(List.filled(4, "layer.blur(2)\n").join("\n"), dabs.join("\n"))
  expect with_mark(source) == source
  expect with_mark(List.filled(5, "layer.blur(2)\n").join("\n"))
    == "# Recorded lines 1-9\nfor _ in range(5):\n    layer.blur(2)\n"
}

test "the comment can't lengthen the script together with an import" {
  source = star + "canvas.undo(123456789012)\n".repeat(3)
  expect fold(source) != source
  expect with_mark(source) == source
}

test "nor can --names lengthen it by needing more comments" {
  source = ["tree", "rock"].map(word => rounds("document.export('{word}?0')", "0|1|2|3")).join("")
  expect (fold(source).count("for "), named(source).count("for ")) == (1, 2)
  expect fold(source, with_names: true, with_marks: true) == "# Recorded lines 1-8\n" + fold(source)
}

test "nor do they pay for an import, or for the longer one that --names needs" {
  source = star + List.filled(7, "f()\n").join("\n\n\n\n\n")
  expect fold(source) == source

  dabs = rounds("canvas.dab(?0, ?1)\n\n\n", "A 1000|B 2000|C 3000|D 4000")
  expect named(star + undos + dabs) == star + range_import + undo_loop + dabs
}

type Rounds = Int where 2 <= it <= 7
type Width = Int where 0 <= it <= 30

fn without_blank_lines(script: Str) -> List<Text> {
  script.lines().filter(line => not line.is_blank()).map(line => {
    if line.contains("# Recorded lines") { "# Recorded lines" } else { "{line}" }
  })
}

test "blank lines never decide what's folded" (
  count: Rounds,
  width: Width,
  has_import: Bool,
  is_indented: Bool,
) {
  (with_names, with_marks) = (each(false, true), each(false, true))
  (line_break, blank) = each(("\n", "\n"), ("\r\n", " \t \r\n\n"))
  indent = if is_indented { "  " } else { "" }
  call = "{indent}f{"x".repeat(width)}"
  lines =
    List.filled_by(count, at => "{call}({if with_names { "'v{at}'" } else { "{at}" }}){line_break}")

  // The comment's numbers have two digits either way.
  top = (if has_import { star } else { "" })
    + "\n".repeat(9)
    + if is_indented { "if a:\n" } else { "" }
  (tight, spaced) = (top + lines.join(""), top + lines.join(blank))
  expect without_blank_lines(fold(spaced, with_names, with_marks))
    == without_blank_lines(fold(tight, with_names, with_marks))
}

test "a dashed line that's quick to fold gets its nest" {
  source =
    List.filled_by(280, at => "canvas.{if at % 7 < 4 { "pixel" } else { "erase" }}({at}, 50)\n")
  expect fold(source.join("")) == """
    for i in range(40):
        for j in range(4):
            canvas.pixel(7 * i + j, 50)
        for j in range(3):
            canvas.erase(4 + 7 * i + j, 50)

    """
}

test "and a steadily dragged path gets its counters" {
  source = List.filled_by(100, at => {
    (x, y) = (3 * at, 5 * at)
    `layer.add_path("M ` + "{10 + x},{20 + y} L {60 + x},{25 + y} L {35 + x},{70 + y} Z\")\n"
  })

  expect named(source.join(""))
    == "for i in range(100):\n    layer.add_path("
      + `f"M {10 + 3 * i},{20 + 5 * i} L {60 + 3 * i},{25 + 5 * i} L {35 + 3 * i},{70 + 5 * i} Z")`
      + "\n"
}

test "a class's body doesn't fold, though a method does, even with a range of its own" {
  top = "class Wash:\n"
    + "\tregister_tip(\"soft round\")\n".repeat(5)
    + "\tdef paint(self, range):\n"
  expect fold(top + "\t\tcanvas.undo()\n".repeat(9))
    == top + "\t\tfor _ in __import__('builtins').range(9):\n\t\t\tcanvas.undo()\n"
}

test "floats only become a counter if it gives each of them exactly" {
  source = rounds("document.active_layer.set_opacity(?0)", "0.1|0.2|0.30000000000000004|0.4")
    + rounds("document.active_brush.set_flow(?0)", "0.1|0.2|0.3|0.4|0.5|0.6")
  expect fold(source) == """
    for opacity in [0.1, 0.2, 0.30000000000000004, 0.4]:
        document.active_layer.set_opacity(opacity)
    for i in range(6):
        document.active_brush.set_flow((1 + i) / 10)

    """
}

test "equal lists don't share a column, since the call may change one" {
  source = ["[]", "[5]", "[5, 9]"].map(list => "document.active_layer.draw_path({list}, {list})\n")
  expect fold(source.join("")) == """
    for a, b in [([], []), ([5], [5]), ([5, 9], [5, 9])]:
        document.active_layer.draw_path(a, b)

    """
}

test "strings of no one padding stay whole, and a constant that's set stays out of a table" {
  snaps = "Edge.LEFT = 4\n" + rounds("document.active_layer.snap_to(Edge.?0)", "TOP|LEFT|BASE")
  expect named(rounds(`document.export_image("frame_?0.png")`, "7|07|007") + snaps)
    == """
      for a in ["frame_7.png", "frame_07.png", "frame_007.png"]:
          document.export_image(a)

      """
      + snaps
}

test "a blank line inside a call's brackets counts as text" {
  between = "f(\n)\n\n\n\n\n\n\n\n".repeat(6)
  expect fold(between) == between
  expect fold("f(\n\n\n\n\n\n\n\n)\n".repeat(6)).starts_with("for _ in range(6):\n")
}

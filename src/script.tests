// What stays as it was recorded, and what a loop mustn't disturb.
import ./samples { dab_loop, range_import, three_dabs, undo_loop, undos }

test "what's around a run stays as it was" {
  before = "#!/usr/bin/env python\nimport  canvas\n\n# Café wall\n"
  after = "\n\ncanvas.save( 'a.png' )  # done"
  expect fold(before + three_dabs + after) == before + dab_loop + after
}

test "a recording with nothing to fold is unchanged" {
  source = each("", "\n", "f(1)\nf(2)\nf(3)\n", "# the same long comment\n".repeat(9))
  expect fold(source) == source
}

test "line breaks and a byte-order mark are kept" {
  line_break = each("\n", "\r\n", "\r")
  top = each("", "\u{feff}")
  expect fold(top + three_dabs.replace("\n", line_break))
    == top + dab_loop.replace("\n", line_break)
  expect fold(three_dabs.trim()) == dab_loop.trim()
}

test "a #! or coding line stays at the top, even if each round has it" {
  top = each("#!/usr/bin/env python3\n", "# -*- coding: latin-1 -*-\n", "#!python\n# coding=mbcs\n")
  expect fold("{top}canvas.label('é')\n".repeat(6)).starts_with(top)
}

test "a run folds inside a block, with the comments that repeat" {
  source = "def macro(i):\n" + "\t# Blur\n\tlayer.blur(i)  # soft\n\n".repeat(3)
  expect fold(source)
    == "def macro(i):\n\tfor _ in range(3):\n\t\t# Blur\n\t\tlayer.blur(i)  # soft\n\n"
}

test "a comment that doesn't repeat isn't lost" {
  expect fold(three_dabs + "canvas.dab(40, size=5)  # last\n")
    == dab_loop + "canvas.dab(40, size=5)  # last\n"
}

test "nor is one between a number's sign and its digits" {
  odd = "canvas.dab(-  # left\n0, size=5)\n"
  expect fold(odd + three_dabs) == odd + dab_loop
}

test "a comment that a backslash joins to the line above stays there" {
  (joined, round) = ("canvas.clear() \\\n", "# Undo\ncanvas.undo()\n")
  expect fold(joined + round.repeat(9)).starts_with(joined + "# Undo\n")
  expect fold("from krita import * \\\n# Wall\n" + undos).ends_with(range_import + undo_loop)
}

test "a loop's variable can't be reached through a string or a namespace" {
  source = each(
    "exec('i = 77')\n{three_dabs}canvas.blur(eval('i'))\n",
    "{three_dabs}canvas.run_preset(**locals())\n",
  )
  expect fold(source) == source
}

test "a loop doesn't take one of Python's own names" {
  source = [("r", 200), ("g", 255), ("b", 90), ("a", 131)]
    .map(((channel, most)) => "canvas.levels(type=\"{channel}\", max={most})\n")
    .join("")
  expect fold(source) == """
    for type2, max2 in [("r", 200), ("g", 255), ("b", 90), ("a", 131)]:
        canvas.levels(type=type2, max=max2)

    """
}

test "a script that fails the check isn't returned" {
  Unroller.compare.answer_next(each(:calls_differ, :text_differs))
  expect fold(three_dabs) fails UnrollsDifferently {}
}

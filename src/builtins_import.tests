// How loops reach `range` and `enumerate` when the recording may have replaced them.
import ./samples { dab_loop, range_import, star, three_dabs, undo_loop, undos }
import ./script { fold }

const guarded_undo_loop = "for _ in __import__('builtins').range(9):\n    canvas.undo()\n"

test "a loop doesn't call the recording's own range" {
  own = each(
    "range = doc.selection()\n",
    "from colors import span as range\n",
    "def range(): pass\n",
  )
  expect fold(own + "canvas.undo()\n".repeat(9))
    == own + "for _ in __import__('builtins').range(9):\n    canvas.undo()\n"
  expect fold("f(range(2))\n" + three_dabs) == "f(range(2))\n" + dab_loop
}

test "a loop doesn't call the recording's own __import__ either" {
  own = "range = __import__ = None\n"
  expect fold(own + "canvas.undo()\n".repeat(9))
    == own + "for _ in __build_class__.__self__.range(9):\n    canvas.undo()\n"
}

test "a new line after the last import * names what the loops below it call" {
  before = "from krita import *\nfrom threading import *  # timers\n"
  heights = [7, 31, 2, 90, 15, 44]
  dabs = List.filled_by(6, at => "canvas.dab({10 * at}, {heights[at]}, size=12)\n").join("")
  dabs_loop = "for i, a in enumerate([7, 31, 2, 90, 15, 44]):\n    canvas.dab(10 * i, a, size=12)\n"
  expect fold(before + "import os\n" + dabs)
    == before + "from builtins import enumerate\nimport os\n" + dabs_loop
  expect fold(before + undos) == before + range_import + undo_loop
  expect fold(before + undos + dabs)
    == before + "from builtins import enumerate, range\n" + undo_loop + dabs_loop
}

test "an inner loop's range is imported too, as in the fence" {
  var fence = "\n# Fence\n"
  for row, color in ["#6b4f2a", "#8a6a3b", "#5c4020", "#7d5a30"] {
    fence.add("brush.set_color(\"{color}\")\n")
    for at in 0..6 {
      fence.add("canvas.stroke({40 + 25 * at}, {100 + 60 * row}, length=45, pressure=0.{3 + at})\n")
    }
  }

  expect fold("from krita import *\n" + fence) == """
    from krita import *
    from builtins import enumerate, range

    # Fence
    for i, color in enumerate(["#6b4f2a", "#8a6a3b", "#5c4020", "#7d5a30"]):
        brush.set_color(color)
        for j in range(6):
            canvas.stroke(40 + 25 * j, 100 + 60 * i, length=45, pressure=(3 + j) / 10)

    """
}

test "loops above that line don't rely on it, and there's no line if none below needs it" {
  expect fold(star + undos + star + undos)
    == star + guarded_undo_loop + star + range_import + undo_loop
  expect fold(undos + star.trim()) == guarded_undo_loop + star.trim()
  blurs = [3, 1, 8, 2].map(radius => "canvas.blur({radius})\n").join("")
  expect fold(undos + star + blurs)
    == guarded_undo_loop + star + "for a in [3, 1, 8, 2]:\n    canvas.blur(a)\n"

  squares = List.filled_by(6, at => "canvas.dab({at}, {at * at})\n").join("")
  expect fold(star + squares + star).lines()[1]
    == "for i, a in __import__('builtins').enumerate([0, 1, 4, 9, 16, 25]):"
}

test "nor is there one if the recording uses either name, or a block has an import *" {
  other = each(
    "f(range(2))\n",
    "f(enumerate)\n",
    "range = 3\n",
    "if x: {star}",
    "try:\n  {star}except E: pass\n",
  )
  expect fold(other + star + undos) == other + star + guarded_undo_loop
  expect fold(star + undos + other) == star + guarded_undo_loop + other
  expect fold(star + "f(x.range, range=2)\n" + undos).ends_with(undo_loop)
}

test "the line ends as the loops' lines do" {
  (first, rest) = (each("\n", "\r\n", "\r"), each("\n", "\r\n", "\r"))
  (before, after) = ("\u{feff}# Wall{first}{star.trim()}{rest}", each("", "\n# Undo\n"))
  gap = if rest == "\r" { after.trim_start() } else { after }
  expect fold(before + gap + undos.replace("\n", rest))
    == "{before}from builtins import range{first}{gap}for _ in range(9):{first}    canvas.undo(){rest}"
}

test "it comes after all that's joined to the import" {
  line = each(
    "from krita \\\n  import *\n",
    "from krita import *; f(\n1); g('''\n#''')  # C:\\\n",
    "from krita import *; \\\nf('#'); \\\ng()\n",
    "from krita import * \\\n\n",
  )
  expect fold(line + undos) == line + range_import + undo_loop
}

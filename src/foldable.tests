// Which values and blocks can fold, up to Python's limits.
import ./recording
import ./samples { dab_loop, rounds, three_dabs }
import ./script { fold }

test "a number counts in a slice, a condition, a second target or a del" {
  form = each(
    "canvas.pixels[?:].fill(0)",
    "canvas.rotate(-radians(?))",
    "canvas.rotate(? if is_flipped else 0)",
    "canvas.select(depth > ?)",
    "brush.size = presets[?] = 5",
    "brush.size: int = ?",
    "del document.layers[?]",
  )

  source = List.filled_by(6, at => form.replace("?", "{at}") + "\n").join("")
  expect fold(source) == "for i in range(6):\n    {form.replace("?", "i")}\n"
}

test "floats only become a counter if it gives each of them exactly" {
  source = rounds("document.active_layer.set_opacity(?0)", "0.1|0.2|0.30000000000000004|0.4")
    + rounds("document.active_brush.set_flow(?0)", "0.1|0.2|0.3|0.4|0.5|0.6")
  expect fold(source) == """
    for opacity in [0.1, 0.2, 0.30000000000000004, 0.4]:
        document.active_layer.set_opacity(opacity)
    for i in range(6):
        document.active_brush.set_flow((1 + i) / 10)

    """
}

test "equal lists don't share a column, since the call may change one" {
  source = ["[]", "[5]", "[5, 9]"].map(list => "document.active_layer.draw_path({list}, {list})\n")
  expect fold(source.join("")) == """
    for a, b in [([], []), ([5], [5]), ([5, 9], [5, 9])]:
        document.active_layer.draw_path(a, b)

    """
}

test "an empty list that's assigned to isn't a value" {
  source =
    ["[]", "()", "()", "[]"].map(empty => "{empty}, brush.size = document.sizes()\n").join("")
  expect fold(source).contains("[], brush.size")
}

test "a class's body doesn't fold, though a method does, even with a range of its own" {
  top = "class Wash:\n"
    + "\tregister_tip(\"soft round\")\n".repeat(5)
    + "\tdef paint(self, range):\n"
  expect fold(top + "\t\tcanvas.undo()\n".repeat(9))
    == top + "\t\tfor _ in __import__('builtins').range(9):\n\t\t\tcanvas.undo()\n"
}

test "loops nest only as deeply as Python allows" {
  (header, count, loops) = each(
    ("with a:", 18, 2),
    ("with a:", 19, 1),
    ("while a:", 20, 0),
    ("with a, b:", 10, 0),
    ("try: pass|except E:", 9, 2),
    ("try: pass|except E:", 10, 0),
    ("if a: pass|elif b:", 97, 2),
    ("if a:", 98, 1),
    ("def m():", 99, 0),
  )

  var source = ""
  for depth in 0..count {
    for line in header.split('|') { source.add("{" ".repeat(depth)}{line}\n") }
  }

  for at in 0..36 {
    source.add("{" ".repeat(count)}canvas.dab({at / 6}, {at % 6})\n")
  }

  dab = fold(source).lines().first_where(line => line.contains("canvas.dab")) else ""
  expect dab.find('c') == count + 4 * loops
}

test "a long chain of calls doesn't stop the rest from folding" {
  chain = each("pen" + ".line_to(1, 2)".repeat(1400), "if a: f()" + "\nelif a: f()".repeat(1400))
  expect fold("{chain}\n{three_dabs}") == "{chain}\n{dab_loop}"
}

test "a line at Python's limit of 200 brackets doesn't stop the rest from folding" {
  deep = List.filled_by(6, at => "f{"(".repeat(200)}0.{3 + at}{")".repeat(200)}\n").join("")
  expect fold(deep + three_dabs).ends_with(dab_loop)
}

test "a recording that's too deep for Python is refused as invalid" {
  source = each("x = " + "-".repeat(14_000) + "y", "x = y" + " + y".repeat(14_000))
  expect fold(source) fails recording.InvalidPython { .. }
}

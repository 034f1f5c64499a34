// The comments of --mark.
import ./samples { rounds, undo_loop, undos, with_mark }
import ./script { fold }

test "a comment above a new loop gives its first and last recorded lines" {
  (before, after) = ("from painter import canvas\n\n", "canvas.save(\"fence.png\")\n")
  strokes = rounds("canvas.stroke(?0, 100, length=45)", "40|65|90|115|140|165|190|215")
  expect with_mark(before + strokes + after)
    == before
      + """
        # Recorded lines 3-10
        for i in range(8):
            canvas.stroke(40 + 25 * i, 100, length=45)

        """
      + after
}

test "a recorded comment stays above it, and an inner loop gets none" {
  bricks = rounds("canvas.paint_brick(?0, ?1)", "0|30|60|90|120").trim()
  wall = rounds("brush.set_size(?0)\n{bricks}", "10 200|15 212|20 224|25 236")
  sky = rounds("canvas.paint_cloud(?0, 40)", "100|170|240|310|380|450|520")
  expect with_mark("# Wall\n{wall}\n# Sky\n{sky}") == """
    # Wall
    # Recorded lines 2-25
    for i in range(4):
        brush.set_size(10 + 5 * i)
        for j in range(5):
            canvas.paint_brick(30 * j, 200 + 12 * i)

    # Sky
    # Recorded lines 28-34
    for i in range(7):
        canvas.paint_cloud(100 + 70 * i, 40)

    """
}

test "the range has the comments that move and all of each call, but not the blank lines around" {
  leaf = "    # Leaf\n    canvas.stamp(\n        \"leaf\",\n        ?0,\n    )\n"
  leaves = rounds(leaf, "10|30|50|70|90")
  expect with_mark("def leaves():\n    brush.reset()\n\n{leaves}    canvas.flush()\n") == """
    def leaves():
        brush.reset()

        # Recorded lines 4-32
        for i in range(5):
            # Leaf
            canvas.stamp(
                "leaf",
                10 + 20 * i,
            )

        canvas.flush()

    """
  expect with_mark("canvas.undo()\n# Undone\n\n".repeat(4)).starts_with("# Recorded lines 1-11\n")
}

test "an added import stays above the comment, and isn't counted" {
  top = "#!/usr/bin/env python3\n# coding: utf-8\nfrom krita import *\n"
  sizes = rounds("view.setBrushSize(?0)", "4|6|8|10|12|14|16|18|20|22|24|26")
  expect with_mark(top + sizes) == top + """
    from builtins import range
    # Recorded lines 4-15
    for i in range(12):
        view.setBrushSize(4 + 2 * i)

    """
}

test "with --names, the range leaves out a round that stays" {
  form = "layer?0 = doc.add_layer(\"Cloud ?0\")\nlayer?0.opacity = ?1"
  last = rounds(form, "6 40") + "doc.select(layer6)\n"
  source = rounds(form, "1 90|2 80|3 70|4 60|5 50") + last
  expect fold(source, with_names: true, with_marks: true)
    == """
      # Recorded lines 1-10
      for i in range(5):
          layer = doc.add_layer(f"Cloud \{1 + i}")
          layer.opacity = 90 - 10 * i

      """
      + last
}

test "a recorded loop gets no comment, though a new one inside it does" {
  guides = rounds("\tpage.add_guide(?0, vertical=True)\r", "50|150|250|350|450|550")
  expect with_mark("for page in doc.pages:\r\n" + guides)
    == "for page in doc.pages:\r\n\t# Recorded lines 2-7\r\n\tfor i in range(6):\r\n"
      + "\t\tpage.add_guide(50 + 100 * i, vertical=True)\r\n"
  source = "doc.open(\"a.kra\")\nfor n in range(3):\n    doc.undo()\ndoc.save()\n"
  expect with_mark(source) == source
}

test "each kind of line break counts once, and nothing else does" {
  (top, line_break) = (each("", "\u{feff}"), each("\n", "\r\n", "\r"))
  before = "{top}# é\u{2028}\u{b}\u{85}{line_break}\u{c}\r\ng('''\r\n''')\r\r"
  expect with_mark(before + undos.trim())
    == before + "# Recorded lines 6-14\n{undo_loop.trim()}".replace("\n", line_break)
  expect with_mark(top + undos) == "{top}# Recorded lines 1-9\n{undo_loop}"
}

test "the comment has the loop's line break, though a value in the table has another" {
  source = "g()\n" + rounds("canvas.draw_path(?0)", "[1,CR2]|[3]|[4]|[5]").replace("CR", "\r")
  expect with_mark(source).starts_with("g()\n# Recorded lines 2-6\nfor a in [[1,\r2], ")
}

test "a comment from an earlier run is kept like any other" {
  earlier = "# Recorded lines 1-9\n"
  expect with_mark(earlier + undos) == "{earlier}# Recorded lines 2-10\n{undo_loop}"
}

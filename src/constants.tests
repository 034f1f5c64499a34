// Named constants, with --names.
import ./samples { guide, named, rounds }

test "named constants go in a table, and colors stay whole" {
  top = "from painter import Blend, NORMAL_MODE, brush, canvas\n"
  source = top + rounds(
    "brush.set_blend(?0)\nbrush.set_color(\"?1\")\ncanvas.dab(?2, 50, size=12)",
    "Blend.MULTIPLY #101010 0|Blend.SCREEN #202020 40|NORMAL_MODE #303030 80"
      + "|Blend.OVERLAY #404040 120|Blend.SCREEN #505050 160",
  )

  expect named(source) == top + """
    for i, (blend, color) in enumerate([
        (Blend.MULTIPLY, "#101010"), (Blend.SCREEN, "#202020"), (NORMAL_MODE, "#303030"),
        (Blend.OVERLAY, "#404040"), (Blend.SCREEN, "#505050"),
    ]):
        brush.set_blend(blend)
        brush.set_color(color)
        canvas.dab(40 * i, 50, size=12)

    """
}

test "a constant is a value wherever a literal is, and beside literals" {
  form = guide.replace("?0", each("?0", "-?0", "x[?0]", "2 * ?0", "[x, ?0]"))
  expect named(rounds(form, "A|b.c.D_2|É")) == "for a in [A, b.c.D_2, É]:\n    " + rounds(form, "a")
  expect named(rounds(guide, "A|5|[B,1]")) == "for a in [A, 5, [B,1]]:\n    " + rounds(guide, "a")
}

test "no other name is, and nor is a constant that's called, used as an object or read late" {
  form = each("?0x", "?0.x", "?0()", "?0[0]", "g().?0", "lambda: ?0", "f'\{?0}'")
  source = rounds(guide.replace("?0", form), "A|B|C")
  expect named(source) == source
  expect named(rounds(guide, "_|_1|__")) == rounds(guide, "_|_1|__")
}

test "a name isn't a constant if the recording sets or deletes any of its parts" {
  source = rounds(guide, "ui.Edge.TOP|ui.Edge.TOP2|ui.Edge.TOP3")
  change = each(
    "ui = g()",
    "del ui",
    "ui.Edge = g()",
    "e.Edge += 1",
    "del e.Edge",
    "setattr(e, 'Edge', 1)",
    "for ui in g(): pass",
    "with g() as ui: pass",
    "try: pass\nexcept E as ui: pass",
    "def m(ui): pass",
    "class ui: pass",
    "match x:\n case [*ui]: pass",
    "g(ui := 1)",
  )
  expect named("{source}{change}\n") == "{source}{change}\n"
  harmless = each("import ui", "from m import x as ui", "layer.ui = 1", "g(ui=1)")
  expect named("{harmless}\n{source}").contains("for a in [ui.Edge.TOP, ")
}

test "strings of no one padding stay whole, and a constant that's set stays out of a table" {
  snaps = "Edge.LEFT = 4\n" + rounds("document.active_layer.snap_to(Edge.?0)", "TOP|LEFT|BASE")
  expect named(rounds(`document.export_image("frame_?0.png")`, "7|07|007") + snaps)
    == """
      for a in ["frame_7.png", "frame_07.png", "frame_007.png"]:
          document.export_image(a)

      """
      + snaps
}

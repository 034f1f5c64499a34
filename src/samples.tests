// What the tests of whole scripts share.
import ./script { fold }

pub const three_dabs = "canvas.dab(10, size=5)\ncanvas.dab(20, size=5)\ncanvas.dab(30, size=5)\n"
pub const dab_loop = "for i in range(3):\n    canvas.dab(10 + 10 * i, size=5)\n"
pub const star = "from threading import *\n"  // Its `enumerate` lists threads.
pub const undos = "canvas.undo()\n".repeat(9)
pub const undo_loop = "for _ in range(9):\n    canvas.undo()\n"
pub const range_import = "from builtins import range\n"
pub const guide = "canvas.add_guide(?0, style='dashed', locked=True)"
pub const new_layer = "document.add_paint_layer(locked=False)"

pub fn named(source: Str) -> Text { fold(source, with_names: true) }

pub fn with_mark(source: Str) -> Text { fold(source, with_marks: true) }

// The form's lines once for each row, whose values replace ?0, ?1 and so on.
pub fn rounds(form: Str, rows: Str) -> Text {
  var source = ""
  for row in rows.split('|') {
    var round = "{form}\n"
    for at, value in row.words().list() { round = round.replace("?{at}", value) }
    source.add(round)
  }

  source
}

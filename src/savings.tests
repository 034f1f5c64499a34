// What counts as text saved, and so whether a loop, an import, a comment or --names is worth using.
import ./samples { named, range_import, rounds, star, undo_loop, undos, with_mark }
import ./script { fold }

test "mixed line breaks don't let a longer loop through" {
  source = "g()\r\n" + "f()\n".repeat(7)
  expect fold(source) == source
}

test "an added import counts as text, and may leave the recording as it was" {
  // The loop saves 27 bytes here, which is just what the line takes.
  tie = star + "canvas.undo(12345678901)\n".repeat(3)
  expect fold(tie) == tie
  call = "canvas.undo(123456789012)\n"
  expect fold(star + call.repeat(3)) == star + range_import + "for _ in range(3):\n    " + call
}

test "the comment of --mark counts as text, and may leave a run as it was" {
  // The loop saves 21 bytes here, which is just what the comment takes.
  tie = "canvas.undo(12345678)\n".repeat(3)
  expect fold(tie).size == tie.size - 21
  expect with_mark(tie + undos) == "{tie}# Recorded lines 4-12\n{undo_loop}"
  call = "canvas.undo(123456789)\n"
  expect with_mark(call.repeat(3)) == "# Recorded lines 1-3\nfor _ in range(3):\n    " + call
}

test "the comment of --mark can't lengthen the script together with an import" {
  source = star + "canvas.undo(123456789012)\n".repeat(3)
  expect fold(source) != source
  expect with_mark(source) == source
}

test "--names can't lengthen the script by what its loops have to import" {
  // The loop saves 8 bytes, and `enumerate, ` takes 11.
  dabs = rounds("canvas.dab(?0, ?1)", "A 1000|B 2000|C 3000|D 4000")
  expect named(dabs).contains("enumerate")
  expect named(star + undos + dabs) == star + range_import + undo_loop + dabs
}

test "--names can't lengthen the script by needing more comments" {
  source = ["tree", "rock"].map(word => rounds("document.export('{word}?0')", "0|1|2|3")).join("")
  expect (fold(source).count("for "), named(source).count("for ")) == (1, 2)
  expect fold(source, with_names: true, with_marks: true) == "# Recorded lines 1-8\n" + fold(source)
}

test "blank lines don't pay for the comment of --mark" {
  dabs = List.filled_by(5, at => "c.dab({at + 1}, 5)\n")
  source = each(List.filled(4, "layer.blur(2)\n").join("\n"), dabs.join("\n"))
  expect with_mark(source) == source
  expect with_mark(List.filled(5, "layer.blur(2)\n").join("\n"))
    == "# Recorded lines 1-9\nfor _ in range(5):\n    layer.blur(2)\n"
}

test "blank lines don't pay for an import, or for the longer one that --names needs" {
  source = star + List.filled(7, "f()\n").join("\n\n\n\n\n")
  expect fold(source) == source

  dabs = rounds("canvas.dab(?0, ?1)\n\n\n", "A 1000|B 2000|C 3000|D 4000")
  expect named(star + undos + dabs) == star + range_import + undo_loop + dabs
}

test "a blank line inside a call's brackets counts as text" {
  between = "f(\n)\n\n\n\n\n\n\n\n".repeat(6)
  expect fold(between) == between
  expect fold("f(\n\n\n\n\n\n\n\n)\n".repeat(6)).starts_with("for _ in range(6):\n")
}

type Rounds = Int where 2 <= it <= 7
type Width = Int where 0 <= it <= 30

fn without_blank_lines(script: Str) -> List<Text> {
  script.lines().filter(line => not line.is_blank()).map(line => {
    if line.contains("# Recorded lines") { "# Recorded lines" } else { "{line}" }
  })
}

test "blank lines never decide what's folded" (
  count: Rounds,
  width: Width,
  has_import: Bool,
  is_indented: Bool,
) {
  (with_names, with_marks) = (each(false, true), each(false, true))
  (line_break, blank) = each(("\n", "\n"), ("\r\n", " \t \r\n\n"))
  indent = if is_indented { "  " } else { "" }
  call = "{indent}f{"x".repeat(width)}"
  lines =
    List.filled_by(count, at => "{call}({if with_names { "'v{at}'" } else { "{at}" }}){line_break}")

  // The comment's numbers have two digits either way.
  top = (if has_import { star } else { "" })
    + "\n".repeat(9)
    + if is_indented { "if a:\n" } else { "" }
  (tight, spaced) = (top + lines.join(""), top + lines.join(blank))
  expect without_blank_lines(fold(spaced, with_names, with_marks))
    == without_blank_lines(fold(tight, with_names, with_marks))
}

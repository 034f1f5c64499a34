fn unrolls(script: Str, recording: Str) -> Bool {
  Unroller.compare(script, recording, false, false) is not :calls_differ
}

test "counters, tables and inner loops are unrolled" {
  expect unrolls("for i in range(3): f(-i)", "f(0); f(-1); f(-2)")
  expect unrolls(
    "for i, (a, b) in enumerate([(5, 'x'), (2, [])]): f(i, a, k=b)",
    "f(0, 5, k='x'); f(1, 2, k=[])",
  )
  expect unrolls("for r in [[1], [2, 3]]:\n for a in r: f(a)", "f(1); f(2); f(3)")
  expect unrolls("def m():\n for a in [1, 2]: f(a / 0)", "def m(): f(1 / 0); f(2 / 0)")
}

test "a call that's lost, added, moved or changed is noticed" {
  recording =
    each("f(0)", "f(0); f(1); f(2)", "f(1); f(0)", "f(0); g(1)", "f(0); f(2)", "f(0); f(k=1)")
  expect not unrolls("for i in range(2): f(i)", recording)
}

test "equal numbers of different kinds are told apart" {
  expect not unrolls("for a in [0.0]: f(a)", each("f(0)", "f(False)", "f(-0.0)"))
}

test "a float counter that drifts is noticed" {
  recording = "f(0.0); f(0.1); f(0.2); f(0.3)"
  expect unrolls("for i in range(4): f(i / 10)", recording)
  expect not unrolls("for i in range(4): f(0.1 * i)", recording)
}

test "a loop can't take a recorded name, and a recorded loop stays a loop" {
  expect not unrolls("for i in range(2): f(i)\ng(i)", "f(0); f(1); g(i)")
  expect unrolls("for x in xs:\n for i in range(2): f(x, i)", "for x in xs: f(x, 0); f(x, 1)")
}

test "a script that isn't Python is refused" { expect not unrolls("for i in range(2):", "f(0)") }

test "a loop over the recording's own range is refused" {
  own = each("range = g", "from m import *")
  expect unrolls("{own}\nfor i in range(2): f(i)", "{own}; f(0); f(1)") fails glue.LibraryError {
    ..,
  }

  expect unrolls(
    "__import__ = g\nfor i in __import__('builtins').range(2): f(i)",
    "__import__ = g; f(0); f(1)",
  ) fails glue.LibraryError { .. }
}

// In these, a bar separates lines, and LOOP stands for a loop or else for its calls.
fn compare_lines(script: Str, recording: Str) -> Verdict? {
  looped = script.replace("LOOP", "for i in range(2):\n f(i)").replace("|", "\n")
  recorded = recording.replace("LOOP", "f(0)\nf(1)").replace("|", "\n")
  Unroller.compare(looped, recorded, false, false) catch glue.LibraryError { .. } { return none }
}

test "a new import makes range safe for the loops below it" {
  expect compare_lines("from m import *|from builtins import range|LOOP", "from m import *|LOOP")
    == :same
}

test "but not if it comes too soon or too late, may not run, or brings something else" {
  (script, recording) = each(
    ("from builtins import range|from m import *|LOOP", "from m import *|LOOP"),
    ("from m import *|LOOP|from builtins import range|", "from m import *|LOOP|"),
    (
      "from m import *|from builtins import range|if x: from n import *|LOOP",
      "from m import *|if x: from n import *|LOOP",
    ),
    (
      "from m import *|if x:| g()| from builtins import range|LOOP",
      "from m import *|if x:| g()|LOOP",
    ),
    ("from m import *|from builtins import enumerate|LOOP", "from m import *|LOOP"),
    ("from m import *|from builtins import max as range|LOOP", "from m import *|LOOP"),
    ("from m import *|from builtins import max, range|LOOP", "from m import *|LOOP"),
    ("from m import *|from .builtins import range|LOOP", "from m import *|LOOP"),
  )
  expect compare_lines(script, recording) is none | some(:calls_differ)
}

test "a new import can't replace a name that the recording uses, or add other text" {
  expect compare_lines(
    "from m import *|from builtins import range|g(range)",
    "from m import *|g(range)",
  ) == :calls_differ
  line = each("from builtins import range  # new", "from builtins import range\r")
  expect compare_lines("from m import *|{line}|LOOP", "from m import *|LOOP") == :text_differs
}

test "a loop that's nested too deeply for Python is refused" {
  blocks = List.filled_by(20, depth => "with a:\n" + " ".repeat(depth + 1)).join("")
  expect not unrolls(blocks + "for i in range(2): f(i)", blocks + "f(0); f(1)")
}

test "a list that's handed to several calls isn't taken for fresh ones" {
  value = each("[1]", "\{1}", "\{1: 2}", "(0, [1])")
  expect not unrolls(
    each(
      "for a in [{value}]: f(a); f(a)",
      "for a in [{value}]:\n for _ in range(2): f(a)",
      "for a in [{value}]:\n for b in [a, a]: f(b)",
      "for r in [[{value}]]:\n for _ in range(2):\n  for a in r: f(a)",
    ),
    "f({value}); f({value})",
  )
}

test "nor is one that a recorded loop hands out again, or that's also a table" {
  expect not unrolls("for a in [[1]]:\n while x: f(a)", "while x: f([1])")
  expect not unrolls("for a in [[1]]: f([a for x in xs])", "f([[1] for x in xs])")
  expect not unrolls("for r in [[1]]:\n f(r)\n for a in r: g(a)", "f([1]); g(1)")
}

test "a list that's made anew each time is accepted, and so is a shared tuple" {
  expect unrolls("for _ in range(2): f([1])", "f([1]); f([1])")
  expect unrolls("for _ in range(2):\n for a in [[1]]: f(a)", "f([1]); f([1])")
  expect unrolls("for r in [[1]]:\n for _ in range(2):\n  for a in r: f(a)", "f(1); f(1)")
  expect unrolls("for a in [(1, 2)]: f(a); f(a)", "f((1, 2)); f((1, 2))")
}

test "a variable that's read after its round is noticed" {
  late =
    each("x: T[?]", "f(lambda: ?)", "f(x + ? for x in xs)", "def m(): f(?)", "async def m(): f(?)")
  expect not unrolls(
    "for i in range(2):\n {late.replace("?", "i")}",
    "{late.replace("?", "0")}\n{late.replace("?", "1")}",
  )
  expect unrolls("for i in range(2): f(i, lambda: 5)", "f(0, lambda: 5); f(1, lambda: 5)")
}

test "a table can't hold a call or a name, which would be read too early" {
  value = each("g()", "x", "doc.layer", "[g()]", "-x", "1 / 0")
  expect not unrolls("for a in [1, {value}]: f(a)", "f(1); f({value})")
  expect not unrolls("for a in [1, {value}]: f()", "f(); f()")
}

test "a loop can't take a name that's only defined, or add a member to a class" {
  own = each("import a", "import a.b", "from m import b as a", "def a(): pass", "global a")
  expect not unrolls("{own}\nfor a in [1, 2]: f(a)", "{own}\nf(1); f(2)")
  expect not unrolls("class C:\n if x:\n  for a in [1]: f(a)", "class C:\n if x: f(1)")
  expect unrolls("class C:\n def m():\n  for a in [1]: f(a)", "class C:\n def m(): f(1)")
}

test "a loop can't take one of Python's own names" {
  name = each("max", "type", "license")
  expect not unrolls("for i, {name} in enumerate([1, 2]): f({name})", "f(1); f(2)")
}

test "a loop can't add a variable to a recording that sees them all" {
  look = each("eval(s)", "exec(s)", "g(globals())", "g(**locals())", "g(vars())", "g(dir())")
  expect not unrolls("for a in [1, 2]: f(a)\n{look}", "f(1); f(2)\n{look}")
  expect unrolls("for a in [1, 2]: f(a)\ng(dir, vars(x))", "f(1); f(2)\ng(dir, vars(x))")
}

test "an unfolded line has to stay as it was written" {
  around = "import  os\n\n# Wall\ng( 'a', 0x10 )  # done\r\n"
  (from, to) = each(
    ("import  os", "import os"),
    ("\n\n", "\n"),
    ("# Wall\n", ""),
    ("# Wall\n", "# Wall\n# Wall\n"),
    ("'a'", "\"a\""),
    ("0x10", "16"),
    ("  # done", ""),
    ("\r\n", "\n"),
  )

  folded = "for i in range(2):\n  f(i)\n"
  recording = around + "f(0)\nf(1)\n" + around
  expect Unroller.compare(around + folded + around, recording, false, false) == :same
  expect Unroller.compare(around.replace(from, to) + folded + around, recording, false, false)
    == :text_differs
  expect Unroller.compare(around + folded + around.replace(from, to), recording, false, false)
    == :text_differs
}

test "so do a byte-order mark, a blank line before a run and the line break after it" {
  recording = each("\u{feff}f(0)\nf(1)", "\nf(0)\nf(1)", "f(0)\nf(1)\n")
  expect Unroller.compare("for i in range(2):\n  f(i)", recording, false, false) == :text_differs
}

test "a comment in a run can't be lost, added, changed or moved" {
  script = "for i in range(2):\n  # Dab\n  f(i, '#')  # soft\n  # Done\n"
  second = "# Dab\nf(1, '#')  # soft\n# Done\n"
  expect Unroller.compare(script, "# Dab\n\nf(0, '#')  # soft\n# Done\n\n" + second, false, false)
    == :same

  first = each(
    "f(0, '#')  # soft\n# Done\n",
    "# Dab\nf(0, '#')\n# Done\n",
    "# Dab\nf(0, '#')  # soft\n",
    "# Dab\nf(0, '#')  # hard\n# Done\n",
    "# Dab\nf(0, '#')  # soft\n# Done\n# Oops\n",
    "# Dab\nf(0,  # x\n'#')  # soft\n# Done\n",
    "# Done\nf(0, '#')  # soft\n# Dab\n",
    "# Dab\n# Done\nf(0, '#')  # soft\n",
  )
  expect Unroller.compare(script, first + second, false, false) == :text_differs
}

test "a comment belongs to the loop that repeats it" {
  inner = "for count in [2, 3]:\n  for _ in range(count):\n    f()\n"
  expect Unroller.compare(inner + "    # c\n", "f()\n# c\n".repeat(5), false, false) == :same
  expect Unroller.compare(inner + "  # c\n", "f()\nf()\n# c\nf()\nf()\nf()\n# c\n", false, false)
    == :same
  expect Unroller.compare(inner + "  # c\n", "f()\n".repeat(5) + "  # c\n", false, false) == :same
  expect Unroller.compare(inner + "  # c\n", "f()\n# c\n".repeat(5), false, false) == :text_differs
}

test "a comment inside a value has to go into the table with it" {
  recording = "f([1,  # x\n])\nf([])\n"
  expect Unroller.compare("for a in [[1,  # x\n], []]:\n  f(a)\n", recording, false, false) == :same
  expect Unroller.compare("for a in [[1], []]:\n  f(a)\n", recording, false, false) == :text_differs
}

test "a script has to ask for the recording's interpreter and encoding" {
  (top, comment) = each(("", "#!python"), ("", "# coding: latin-1"), ("\n", "# vim: coding=mbcs"))
  script = "{top}for _ in range(2):\n  {comment}\n  f()\n"
  recording = top + "{comment}\nf()\n".repeat(2)
  expect Unroller.compare(script, recording, false, false) == :calls_differ
  expect Unroller.compare("g()\n" + script, "g()\n" + recording, false, false) == :same
}

fn unrolls_with_names(script: Str, recording: Str) -> Bool {
  Unroller.compare(script, recording, true, false) is not :calls_differ
}

test "a table may hold named constants, but only with --names" {
  script = "from m import Blend, X\nfor a in [Blend.ADD, (X, 1)]: f(a)"
  recording = "from m import Blend, X\nf(Blend.ADD); f((X, 1))"
  expect unrolls_with_names(script, recording) and not unrolls(script, recording)
  expect not unrolls_with_names(script.replace("Blend.ADD", "Blend.SUB"), recording)
}

test "even then it holds no other name, nor one that the recording changes" {
  value = each("x", "Blend.Add", "Blend.ADD.name", "g().ADD", "X[0]")
  expect not unrolls_with_names("for a in [1, {value}]: f(a)", "f(1); f({value})")
  change =
    each("Blend = g()", "del Blend", "b.ADD += 1", "setattr(b, 'ADD', 1)", "def m(Blend): pass")
  expect not unrolls_with_names(
    "for a in [1, Blend.ADD]: f(a)\n{change}",
    "f(1); f(Blend.ADD)\n{change}",
  )
}

test "an f-string is worked out to the character, but only with --names" {
  script = `for i in range(2): f(fr'\{{a}}{9 + i:02d}_{i}')`
  recording = `f(r'\{a}09_0'); f(r'\{a}10_1')`
  expect unrolls_with_names(script, recording) and not unrolls(script, recording)
  (from, to) = each((":02d", ""), (":02d", ":2d"), (`{{a}}`, `{a}`), (`{i}`, `{i / 1}`), ("9", "8"))
  expect not unrolls_with_names(script.replace(from, to), recording)
}

test "a recorded f-string stays one, and a lambda can't hold a new one" {
  expect unrolls_with_names(`for i in range(1): f(i, f'{x}')`, `f(0, f'{x}')`)
  expect not unrolls_with_names(`for i in range(1): f(lambda: f'{i}')`, `f(lambda: '0')`)
}

test "numbered variables may be merged, but only with --names" {
  (script, recording) = each(
    ("for _ in range(2): x = f(); x.g()", "x1 = f(); x1.g(); x7 = f(); x7.g()"),
    ("for _ in range(1): x, *x_2 = f(); x += x_2", "x1, *x2 = f(); x1 += x2"),
    ("for _ in range(1): x = f(); g([y for y in x])", "x1 = f(); g([y for y in x1])"),
    (
      "for _ in range(1):\n x = f()\n for _2 in range(2): y = x.g()",
      "x1 = f(); y1 = x1.g(); y2 = x1.g()",
    ),
  )
  expect unrolls_with_names(script, recording) and not unrolls(script, recording)
}

test "a merged variable can't be mentioned outside its round" {
  other = each("g(x2)", "x1 = 5", "del x2", "def m(): return x2", `g(f'{x1}')`, "global x1")
  expect not unrolls_with_names(
    "for _ in range(2): x = f()\n{other}",
    "x1 = f(); x2 = f()\n{other}",
  )
  (script, recording) = each(
    ("for _ in range(2): x = f()", "x1 = f(); x1 = f()"),
    ("for _ in range(2): g(x); x = f()", "g(x0); x1 = f(); g(x1); x2 = f()"),
    ("for _ in range(1): x = f()\nfor _ in range(1): g(x)", "x1 = f(); g(x1)"),
    (
      "for _ in range(1):\n x = f()\n for _2 in range(2): g(x); x = f()",
      "x0 = f(); g(x0); x1 = f(); g(x1); x2 = f()",
    ),
    ("x = f()", "x1 = f()"),
  )
  expect not unrolls_with_names(script, recording)
}

test "it has to be assigned first, and can't be read late or by its spelling" {
  round = each(
    "g(?); ? = f()",
    "? = f(?)",
    "? += 1",
    "?: int = 1",
    "y = (? := 1)",
    "? = f(); g(lambda: ?)",
    "? = f(); g(? for y in ys)",
    "? = f(); y: ? = 1",
    `? = f(); g(f'{?}')`,
  )
  expect not unrolls_with_names(
    "for _ in range(1): {round.replace("?", "x")}",
    round.replace("?", "x1"),
  )
}

test "its new name is its own, and comes from the old one" {
  (script, recording) = each(
    ("for _ in range(1): x = f(); x = f(); g(x)", "x1 = f(); x2 = f(); g(x1)"),
    ("for _ in range(1): x = f(); x_2 = f(); g(x_2)", "x1 = f(); x2 = f(); g(x1)"),
    (
      "for _ in range(1):\n x = f()\n for _2 in range(1): x = f()\n g(x)",
      "x1 = f(); x2 = f(); g(x1)",
    ),
    ("for _ in range(1): x = f()\ng(x)", "x1 = f(); g(x)"),
    ("for _ in range(1): max = f()", "max1 = f()"),
    ("for i in range(1): i = f()", "i1 = f()"),
    ("for _ in range(1): y = f()", "x1 = f()"),
    ("for _ in range(1): x_2 = f()", "x = f()"),
  )
  expect not unrolls_with_names(script, recording)
}

fn unrolls_in_class(name: Str, script: Str, recording: Str) -> Bool {
  top = "class {name}:\n def m():\n  "
  unrolls_with_names(top + script.replace("\n", "\n  "), top + recording.replace("\n", "\n  "))
}

test "in a class, a private name is the same as the one with the class's name before it" {
  (script, recording) = each(
    ("for _ in range(1): __x = f()\ng(_A__x1)", "__x1 = f()\ng(_A__x1)"),
    ("for _ in range(1): _A__x = f()\ndef __x1(): pass", "_A__x1 = f()\ndef __x1(): pass"),
    ("for _ in range(1): __x = f()\ng(_A__x)", "__x1 = f()\ng(_A__x)"),
    ("for _ in range(1): __x = f(); _A__x = f(); g(__x)", "__x1 = f(); _A__x2 = f(); g(__x1)"),
    ("for a in [M.__X]: M._A__X = 1; g(a)", "M._A__X = 1; g(M.__X)"),
    ("for a in [_A__X]: __X = 1; g(a)", "__X = 1; g(_A__X)"),
  )
  expect not unrolls_in_class(each("A", "__A"), script, recording)
  expect unrolls_in_class(each("B", "__"), script, recording)
}

fn compare_marked(script: Str, recording: Str) -> Verdict {
  Unroller.compare(script, recording, false, true)
}

const two_rounds = "def m():\n\n  # a\n  f(0)\n  # b\n\n  # a\n  f(\n1)\n  # b\n\n  g()\n"

fn rounds_below(comment: Str) -> Text {
  "def m():\n\n{comment}  for i in range(2):\n    # a\n    f(i)\n    # b\n\n  g()\n"
}

test "with --mark, a loop's comment has to give exactly its recorded lines" {
  (first, last) = (each(2..=4), each(9..=11))
  verdict: Verdict = if first == 3 and last == 10 { :same } else { :text_differs }
  expect compare_marked(rounds_below("  # Recorded lines {first}-{last}\n"), two_rounds) == verdict
}

test "it has to be there once, right above the loop, with the loop's indent and line break" {
  comment =
    each("", "?\n", "  ?\r\n", "  ?\n\n", "  ?\n  ?\n").replace("?", "# Recorded lines 3-10")
  expect compare_marked(rounds_below(comment), two_rounds) == :text_differs
}

test "no such comment is allowed without the option, on an inner loop or on a recorded one" {
  expect Unroller.compare(rounds_below("  # Recorded lines 3-10\n"), two_rounds, false, false)
    == :text_differs

  nest = "# Recorded lines 1-4\nfor i in range(2):\n?  for j in range(2):\n    f()\n"
  expect compare_marked(nest.replace("?", ""), "f()\n".repeat(4)) == :same
  expect compare_marked(nest.replace("?", "  # Recorded lines 1-2\n"), "f()\n".repeat(4))
    == :text_differs

  recorded = "for x in xs:\n  f(x)\n"
  expect compare_marked("# Recorded lines 1-2\n" + recorded, recorded) == :text_differs
}

test "a recorded comment can't stand in for it" {
  (comment, script) = ("# Recorded lines 2-3\n", "for i in range(2):\n  f(i)\n")
  expect compare_marked(comment + comment + script, comment + "f(0)\nf(1)\n") == :same
  expect compare_marked(comment + script, comment + "f(0)\nf(1)\n") == :text_differs
}

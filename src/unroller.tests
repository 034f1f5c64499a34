fn unrolls(script: Str, recording: Str) -> Bool { Unroller.unrolls_to(script, recording) }

test "counters, tables and inner loops are unrolled" {
  expect unrolls("for i in range(3): f(-i)", "f(0); f(-1); f(-2)")
  expect unrolls(
    "for i, (a, b) in enumerate([(5, 'x'), (2, [])]): f(i, a, k=b)",
    "f(0, 5, k='x'); f(1, 2, k=[])",
  )
  expect unrolls("for r in [[1], [2, 3]]:\n for a in r: f(a)", "f(1); f(2); f(3)")
  expect unrolls("def m():\n for a in [1, 2]: f(a / 0)", "def m(): f(1 / 0); f(2 / 0)")
}

test "a call that's lost, added, moved or changed is noticed" {
  recording =
    each("f(0)", "f(0); f(1); f(2)", "f(1); f(0)", "f(0); g(1)", "f(0); f(2)", "f(0); f(k=1)")
  expect not unrolls("for i in range(2): f(i)", recording)
}

test "equal numbers of different kinds are told apart" {
  expect not unrolls("for a in [0.0]: f(a)", each("f(0)", "f(False)", "f(-0.0)"))
}

test "a float counter that drifts is noticed" {
  recording = "f(0.0); f(0.1); f(0.2); f(0.3)"
  expect unrolls("for i in range(4): f(i / 10)", recording)
  expect not unrolls("for i in range(4): f(0.1 * i)", recording)
}

test "a loop can't take a recorded name, and a recorded loop stays a loop" {
  expect not unrolls("for i in range(2): f(i)\ng(i)", "f(0); f(1); g(i)")
  expect unrolls("for x in xs:\n for i in range(2): f(x, i)", "for x in xs: f(x, 0); f(x, 1)")
}

test "a script that isn't Python is refused" { expect not unrolls("for i in range(2):", "f(0)") }

test "a loop over the recording's own range is refused" {
  expect unrolls(
    "range = g\nfor i in range(2): f(i)",
    "range = g; f(0); f(1)",
  ) fails glue.LibraryError { .. }
}

test "a loop that's nested too deeply for Python is refused" {
  blocks = List.filled_by(20, depth => "with a:\n" + " ".repeat(depth + 1)).join("")
  expect not unrolls(blocks + "for i in range(2): f(i)", blocks + "f(0); f(1)")
}

test "a list that's handed to several calls isn't taken for fresh ones" {
  value = each("[1]", "\{1}", "\{1: 2}", "(0, [1])")
  expect not unrolls(
    each(
      "for a in [{value}]: f(a); f(a)",
      "for a in [{value}]:\n for _ in range(2): f(a)",
      "for a in [{value}]:\n for b in [a, a]: f(b)",
      "for r in [[{value}]]:\n for _ in range(2):\n  for a in r: f(a)",
    ),
    "f({value}); f({value})",
  )
}

test "nor is one that a recorded loop hands out again, or that's also a table" {
  expect not unrolls("for a in [[1]]:\n while x: f(a)", "while x: f([1])")
  expect not unrolls("for a in [[1]]: f([a for x in xs])", "f([[1] for x in xs])")
  expect not unrolls("for r in [[1]]:\n f(r)\n for a in r: g(a)", "f([1]); g(1)")
}

test "a list that's made anew each time is accepted, and so is a shared tuple" {
  expect unrolls("for _ in range(2): f([1])", "f([1]); f([1])")
  expect unrolls("for _ in range(2):\n for a in [[1]]: f(a)", "f([1]); f([1])")
  expect unrolls("for r in [[1]]:\n for _ in range(2):\n  for a in r: f(a)", "f(1); f(1)")
  expect unrolls("for a in [(1, 2)]: f(a); f(a)", "f((1, 2)); f((1, 2))")
}

test "a variable that's read after its round is noticed" {
  late = each("f(lambda: ?)", "f(x + ? for x in xs)", "def m(): f(?)", "async def m(): f(?)")
  expect not unrolls(
    "for i in range(2):\n {late.replace("?", "i")}",
    "{late.replace("?", "0")}\n{late.replace("?", "1")}",
  )
  expect unrolls("for i in range(2): f(i, lambda: 5)", "f(0, lambda: 5); f(1, lambda: 5)")
}

test "a table can't hold a call or a name, which would be read too early" {
  value = each("g()", "x", "doc.layer", "[g()]", "-x", "1 / 0")
  expect not unrolls("for a in [1, {value}]: f(a)", "f(1); f({value})")
  expect not unrolls("for a in [1, {value}]: f()", "f(); f()")
}

test "a loop can't take a name that's only defined, or add a member to a class" {
  own = each("import a", "import a.b", "from m import b as a", "def a(): pass", "global a")
  expect not unrolls("{own}\nfor a in [1, 2]: f(a)", "{own}\nf(1); f(2)")
  expect not unrolls("class C:\n if x:\n  for a in [1]: f(a)", "class C:\n if x: f(1)")
  expect unrolls("class C:\n def m():\n  for a in [1]: f(a)", "class C:\n def m(): f(1)")
}

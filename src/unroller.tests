fn unrolls(script: Str, recording: Str) -> Bool { Unroller.unrolls_to(script, recording) }

test "counters, tables and inner loops are unrolled" {
  expect unrolls("for i in range(3): f(-i)", "f(0); f(-1); f(-2)")
  expect unrolls(
    "for i, (a, b) in enumerate([(5, 'x'), (2, [])]): f(i, a, k=b)",
    "f(0, 5, k='x'); f(1, 2, k=[])",
  )
  expect unrolls("for r in [[1], [2, 3]]:\n for a in r: f(a)", "f(1); f(2); f(3)")
  expect unrolls("def m():\n for a in [1, 2]: f(a / 0)", "def m(): f(1 / 0); f(2 / 0)")
}

test "a call that's lost, added, moved or changed is noticed" {
  recording =
    each("f(0)", "f(0); f(1); f(2)", "f(1); f(0)", "f(0); g(1)", "f(0); f(2)", "f(0); f(k=1)")
  expect not unrolls("for i in range(2): f(i)", recording)
}

test "equal numbers of different kinds are told apart" {
  expect not unrolls("for a in [0.0]: f(a)", each("f(0)", "f(False)", "f(-0.0)"))
}

test "a float counter that drifts is noticed" {
  recording = "f(0.0); f(0.1); f(0.2); f(0.3)"
  expect unrolls("for i in range(4): f(i / 10)", recording)
  expect not unrolls("for i in range(4): f(0.1 * i)", recording)
}

test "a loop can't take a recorded name, and a recorded loop stays a loop" {
  expect not unrolls("for i in range(2): f(i)\ng(i)", "f(0); f(1); g(i)")
  expect unrolls("for x in xs:\n for i in range(2): f(x, i)", "for x in xs: f(x, 0); f(x, 1)")
}

test "a script that isn't Python is refused" { expect not unrolls("for i in range(2):", "f(0)") }

test "a loop over the recording's own range is refused" {
  expect unrolls(
    "range = g\nfor i in range(2): f(i)",
    "range = g; f(0); f(1)",
  ) fails glue.LibraryError { .. }
}

test "a loop that's nested too deeply for Python is refused" {
  blocks = List.filled_by(20, depth => "with a:\n" + " ".repeat(depth + 1)).join("")
  expect not unrolls(blocks + "for i in range(2): f(i)", blocks + "f(0); f(1)")
}

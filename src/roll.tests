import ./helpers { lines_of, plain_style }

// In these tests, a bar separates lines.
fn rolled(lines: Str, period: Size = 1) -> Code? {
  loop_of(lines_of(lines.replace(" | ", "\n")), period)
}

fn text_of(item: Code?) -> Text? {
  plain_style().text_of(try item).lines().map(line => line.trim()).join(" | ")
}

fn flat(lines: Str, period: Size = 1) -> Text? { text_of(rolled(lines, period)) }

// Rolls each run, and then rolls those loops.
fn nested(runs: [Str]) -> Text? {
  var loops = List<Code>()
  for run in runs { loops.push(rolled(run) else panic("each run rolls")) }
  text_of(loop_of(loops, 1))
}

test "columns become constants, counters and table columns" {
  expect flat("f(1) | f(1)") == "for _ in range(2): | f(1)"
  expect flat("f(.5) | f(0.5) | f(0.50)") == "for _ in range(3): | f(.5)"
  expect flat("f( 8) | f(10) | f(12)") == "for i in range(3): | f( 8 + 2 * i)"
  expect flat("f(1) | f(2) | f(4)") == "for a in [1, 2, 4]: | f(a)"
  expect flat("f(0, 'r') | g(size=1) | f(1, 'g') | g(size=5) | f(2, 'b') | g(size=2)", period: 2)
    == "for i, (a, size) in enumerate([('r', 1), ('g', 5), ('b', 2)]): | f(i, a) | g(size=size)"
}

test "numbers keep their types" {
  expect flat("f(1) | f(1.5) | f(2)") == "for a in [1, 1.5, 2]: | f(a)"
  expect flat("f(False) | f(True) | f(2)") == "for a in [False, True, 2]: | f(a)"
  expect flat("f(-0.0) | f(1.0) | f(2.0)") == "for a in [-0.0, 1.0, 2.0]: | f(a)"
}

test "different calls don't roll, and nor do comments alone" {
  expect flat(each("f(1) | g(1)", "f(x) | f(y)", "f(1) | f(1, 2)", "# a | # a")) is none
}

test "a container is split if that saves text, and otherwise moves whole" {
  expect flat("f((10, 7)) | f((20, 7)) | f((30, 7))") == "for i in range(3): | f((10 + 10 * i, 7))"
  expect flat("f((1, 9)) | f((5, 2))") == "for a in [(1, 9), (5, 2)]: | f(a)"
  expect flat("f([1]) | f([1, 2])") == "for a in [[1], [1, 2]]: | f(a)"
}

test "equal atoms share a variable, but equal lists stay separate objects" {
  expect flat("f(1, 1) | f(5, 5)") == "for a in [1, 5]: | f(a, a)"
  expect flat("f([], []) | f([5], [5])") == "for a, b in [([], []), ([5], [5])]: | f(a, b)"
  expect nested(["f([]) | f([])", "f([1]) | f([1])"]) is none
}

test "loops roll into an outer loop, even with different counts or tables" {
  expect nested(["f() | f()", "f() | f() | f()"])
    == "for count in [2, 3]: | for _ in range(count): | f()"
  expect nested(["f(1) | f(7)", "f(3) | f(2) | f(9)"])
    == "for rows in [[1, 7], [3, 2, 9]]: | for a in rows: | f(a)"
}

test "inner counters get one divisor, unless an int would become a float" {
  expect nested(["f(0.) | f(.5) | f(1.)", "f(.25) | f(.75) | f(1.25)", "f(.5) | f(1.) | f(1.5)"])
    == "for i in range(3): | for j in range(3): | f((25 * i + 50 * j) / 100)"
  expect nested(["f(0) | f(1) | f(2)", "f(0.) | f(1.) | f(2.)"]) is none
}

test "a long table fills lines of its own" {
  word = "'{"x".repeat(30)}'"
  expect flat("f({word}) | f({word}) | f({word}) | f(0)")
    == "for a in [ | {word}, {word}, | {word}, 0, | ]: | f(a)"
}

test "so do a long row and a long list of names" {
  calls = [100, 500].map(first => "f({List.filled_by(40, at => "{first + at}").join(", ")})")
  wide = rolled(calls.join(" | ")) else panic("the calls roll")

  // Only the call is still long, since it keeps its recorded layout.
  long_lines = plain_style().text_of(wide).lines().filter(line => line.size > 88)
  expect long_lines is [call] and call.starts_with("    f(a, b, ")
}

// Each section's lines, with a ? for each hole.
fn outline(source: Str) -> List<Text> {
  Parser.parse(source, false).sections.map(section => {
    section.lines.map(line => line.template.pieces.join("?")).join(" | ")
  })
}

fn first_line(source: Str) -> Line { Parser.parse(source, false).sections[0].lines[0] }

fn number_of(literal: Str) -> Number? {
  :atom(_, number) = first_line("f({literal})").values[0] else return none
  number
}

test "literals become holes" {
  expect outline("pen.dab(1, -2.5, 'é', size=[1, (2, 3)])") == ["pen.dab(?, ?, ?, size=?)"]
  expect outline("layers[2].opacity = 0.5") == ["layers[?].opacity = ?"]
  expect outline("f(Point(1, y), [x, 2], w * 3)") == ["f(Point(?, y), [x, ?], w * ?)"]
  expect outline("f(a=1, *g(2))") == ["f(a=?, *g(?))"]
  expect outline("p[1, 2] = 3, 4") == ["p[?, ?] = ?, ?"]
  expect outline("f(1); g(2)  # both") == ["f(?); g(?)  # both"]
}

test "a literal that's read later, or is part of a name, stays in the template" {
  source = each("f(lambda: 1)", "f(x + 1 for x in xs)", "f(f'\{1}')", "f('a'.upper())")
  expect outline(source) == [source]
}

test "a section ends at anything that a loop couldn't hold" {
  expect outline("f()\n\n# note\ng()\nimport os\nh()") == ["f() | # note | g()", "h()"]
  expect outline("def m():\n  'Help.'\n  f()\n  g()\nh()") == ["f() | g()", "h()"]
  expect outline("f()\nif x: g()\nh()") == ["f()", "h()"]
  expect outline("f()\ng('''a\n# b''')\nh()") == ["f()", "h()"]
  expect outline("f(); \\\ng()\nh()") == ["h()"]
  expect outline("class C:\n  a = 1\n  def m(self):\n    f()") == ["f()"]
}

test "a backslash that ends a comment doesn't hold the next line back" {
  expect outline("# C:\\\nf()  # D:\\\ng()") == ["# C:\\ | f()  # D:\\ | g()"]
  expect outline("if '#': \\\ng()\nh()") == ["h()"]
}

test "a bool with a sign is accepted, though it isn't a value" {
  expect outline("f(-True, [+False, 1])") == ["f(-True, [+False, ?])"]
}

test "numbers are exact decimals" {
  expect number_of("-0x10") == Number { units: -16, places: 0 }
  expect number_of("0.10") == Number { units: 1, places: 1 }
  expect number_of("2e3") == Number { units: 20000, places: 1 }
  expect number_of(each("True", "-0.0", "1e999", "1j", "'1'", "1000000000000000000")) is none
}

test "holes are named after what they set" {
  source = each("f(size=1)", "pen.setBrushSize(1)", "set_size(1)", "pen.size = 1")
  expect first_line(source).template.holes[0].name == "size"
}

test "variables are taken, while keywords and attributes are free" {
  names = Parser.parse("import a.z\ndef b(c):\n  global d\n  e.size(color=1)", false).names
  expect names.has(each("a", "b", "c", "d", "e", "for", "range"))
  expect not names.has("size") and not names.has("color")
}

test "offsets count bytes, including a byte-order mark" {
  line = first_line("\u{feff}f('é')\r\n")
  expect (line.start, line.end) == (3, 10)
}

test "invalid Python is refused" {
  expect Parser.parse("f()\ng(", false) fails InvalidPython { line_number: some(2), .. }
}

test "a variable called dir, or a method called eval, doesn't stop the folding" {
  expect outline("dir = vars(x)\nmodel.eval(dir)") == ["dir = vars(x) | model.eval(dir)"]
}

test "only brackets that nest keep a line out, and not those side by side or in a string" {
  source = each("f({"[1], ".repeat(300)})", "f('{"(".repeat(300)}')", "f()  # {"(".repeat(300)}")
  expect outline(source).size == 1
}

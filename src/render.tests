import ./helpers { lines_of, plain_style }
import ./recording { Units }

// A loop of three rounds around the statement, with a counter in its one hole.
fn counting(statement: Str, start: Units, step: Units, places: Size = 0) -> Code {
  counter = code.node(:counter(0, places), [code.integer(start), code.integer(step)])
  body = code.node(lines_of(statement)[0].form, [counter])
  code.node(:for_loop(Supplies { has_counter: true, columns: [] }), [code.integer(3), body])
}

fn body_of(item: Code) -> Text { plain_style().text_of(item).lines()[1].trim() }

test "a recorded line is written as it was" {
  source = each("f( 1,'a' , k=[1,\n (2,)] )  # note", "# note")
  expect plain_style().text_of(lines_of(source)[0]) == source
}

test "a counter is written as briefly as it can be" {
  expect body_of(counting("f(0)", 0, 1)) == "f(i)"
  expect body_of(counting("f(0)", 0, -1)) == "f(-i)"
  expect body_of(counting("f(0)", 5, -2)) == "f(5 - 2 * i)"
  expect body_of(counting("f(0)", 0, 25, places: 2)) == "f(25 * i / 100)"
  expect body_of(counting("f(0)", 1, 1, places: 1)) == "f((1 + i) / 10)"
}

test "arithmetic gets parentheses as an operand" {
  expect body_of(counting("f(w * 0)", 5, 1)) == "f(w * (5 + i))"
  expect body_of(counting("f(w * 0)", 0, 1)) == "f(w * i)"
}

test "a variable avoids the recording's names" {
  expect plain_style(["i", "j", "k"]).text_of(counting("f(0)", 0, 1))
    == "for i2 in range(3):\n    f(i2)"
}

test "a statement's later lines are indented with it" {
  expect plain_style().text_of(counting("f(\n  0\n)", 0, 1))
    == "for i in range(3):\n    f(\n      i\n    )"
}

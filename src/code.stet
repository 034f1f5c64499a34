// One tree for recorded lines and new loops alike. A loop's count and table are just more values,
// so loops fold into outer loops in the same way that lines do.
import ./padding { Padding }
import ./recording { Line, Literal, Number, Span, Template, Units, Variable, Wording }

pub type Code = Frozen<Node>

pub type Node {
  pub readonly form: Form,
  pub readonly children: List<Code>,
  pub readonly is_literal: Bool,
  pub readonly is_mutable: Bool,     // Whether it holds a list, a set or a dict.
  pub readonly has_variables: Bool,  // Whether it holds any that could still be merged.
  pub readonly width: Int,           // About how many bytes its atoms would take in a table.
  pub readonly weight: Int,          // About how much work it takes to roll.
  pub readonly span: Span,           // The text that a line or a loop stands for.
}

// A counter, a cell or a merged variable belongs to the loop that's `outward` loops beyond the
// nearest one.
pub type Form =
  | atom(text: Text, number: Number?)
  | numbered_text(wording: Frozen<Wording>, paddings: List<Padding>)  // Its children are numbers.
  | container(pattern: Frozen<Pattern>, is_mutable: Bool)
  | statement(Frozen<Pattern>)
  | comment(Text)
  | counter(outward: Size, places: Size)  // Its children are the start and the step.
  | cell(outward: Size, column: Size)
  | variable(Frozen<Variable>)
  | merged(outward: Size, index: Size)
  | rows  // A table. If it has one column, its children are plain values.
  | row
  | for_loop(Supplies)  // Its children are the count or the rows, and then the body.

// `key` leaves out the spaces around values, which a recorder may add to line up its columns.
pub data Pattern { template: Template, key: Text }

// What a loop supplies to its body. `columns` has a suggested name for each column of its table,
// and `stems` one for each numbered variable that it merges.
pub data Supplies { has_counter: Bool, columns: List<Text?>, stems: List<Text> = [] }

pub fn node(take form: Form, take children: List<Code> = [], span: Span = Span {}) -> Code {
  is_literal = form is :atom(_, _) | :numbered_text(_, _) | :container(_, _) | :rows | :row
    and children.all(child => child.is_literal)
  is_mutable = form is :container(_, true) or children.any(child => child.is_mutable)
  has_variables = form is :variable(_) or children.any(child => child.has_variables)
  width = match form {
    :atom(text, _) => text.size + ", ".size
    :numbered_text(wording, _) => wording.recorded.size + ", ".size
    else => children.sum(child => child.width)
  }

  // Numbered text is rolled both in parts and whole.
  weight = 1
    + children.sum(child => child.weight) * if form is :numbered_text(_, _) { 3 } else { 1 }
  Frozen.of(Node { form, children, is_literal, is_mutable, has_variables, width, weight, span })
}

pub fn integer(units: Units) -> Code { node(:atom("{units}", Number { units, places: 0 })) }

pub fn from_line(line: Line) -> Code {
  span = Span { start: line.start, end: line.end }
  if line.is_comment { return node(:comment(line.template.pieces[0]), [], span) }
  node(:statement(pattern_of(line.template)), line.values.map(from_literal), span)
}

pub fn span_of(run: [Code]) -> Span {
  Span { start: run[0].span.start, end: run[run.size - 1].span.end }
}

pub fn Node.with_span(self, span: Span) -> Code { Frozen.of(Node { ..copy self, span }) }

fn from_literal(literal: Literal) -> Code {
  match literal {
    :atom(text, number) => node(:atom(text, number))
    :numbered_text(wording, digit_runs) => {
      paddings = digit_runs.map(digits => Padding.of(without_zeros(digits).size, digits.size))
      node(:numbered_text(Frozen.of(wording), paddings), digit_runs.map(from_digits))
    }
    :variable(variable) => node(:variable(Frozen.of(variable)))
    :container(template, items, is_mutable) => {
      node(:container(pattern_of(template), is_mutable), items.map(from_literal))
    }
  }
}

fn from_digits(digits: Str) -> Code {
  if digits.to_int() is some(value) and Units.of(value) is some(units) { return integer(units) }
  node(:atom(without_zeros(digits), none))
}

fn without_zeros(digits: Str) -> Str { digits[min(digits.skip(0, "0"), digits.size - 1)..] }

fn pattern_of(template: Template) -> Frozen<Pattern> {
  // Python's source never has a zero byte.
  Frozen.of(Pattern { template, key: template.pieces.map(piece => piece.trim()).join("\0") })
}

pub fn Node.number(self) -> Number? {
  if @form is :atom(_, number) { number } else { none }
}

// How a literal was recorded, unless it's a container.
pub fn Node.spelling(self) -> Str? {
  match @form {
    :atom(text, _) => text
    :numbered_text(wording, _) if @is_literal => wording.recorded
    else => none
  }
}

// The paddings that suit every item in a column of numbered text, if there are any.
pub fn shared_paddings(column: [Code]) -> List<Padding>? {
  :numbered_text(_, first) = column[0].form else return none
  var shared = copy first
  for item in column {
    :numbered_text(_, paddings) = item.form else return none
    for at, edit each in shared { each = try each.shared_with(paddings[at]) }
  }

  shared
}

// Whether the two differ only in their children's contents.
pub fn same_form(a: Code, b: Code) -> Bool {
  a.children.size == b.children.size and match a.form {
    :statement(pattern) => b.form is :statement(other) and pattern.key == other.key
    :container(pattern, _) => b.form is :container(other, _) and pattern.key == other.key
    :numbered_text(wording, paddings) => b.form is :numbered_text(other, others)
      and wording.pieces == other.pieces
      and every at, each in paddings { each.shared_with(others[at]) is not none }
    :variable(variable) => b.form is :variable(other) and variable.stem == other.stem
    else => a.form == b.form
  }
}

pub fn same(a: Code, b: Code) -> Bool {
  match a.form {
    :atom(text, _) => b.form is :atom(other, _) and text == other
    :variable(_) => a.form == b.form
    :numbered_text(_, paddings) if b.form is :numbered_text(_, others) and paddings != others =>
      false
    else => same_form(a, b) and all_same(a.children, b.children)
  }
}

pub fn all_same(a: [Code], b: [Code]) -> Bool {
  a.size == b.size and every at in 0..a.size { same(a[at], b[at]) }
}

// Lines or loops can only be rounds of one loop if they have the same shape, which is all that's
// left of them without their values.
pub fn shape_of(item: Code) -> Text {
  if item.is_literal { return "?" }
  label = match item.form {
    :statement(pattern) | :container(pattern, _) => pattern.key
    :atom(text, _) | :comment(text) => text
    :numbered_text(wording, _) => wording.pieces.join("\0")
    :counter(outward, _) => "counter {outward}"
    :cell(outward, column) => "cell {outward} {column}"
    :variable(variable) => "variable {variable.stem}"
    :merged(outward, index) => "merged {outward} {index}"
    :rows => "rows"
    :row => "row"
    :for_loop(supplies) => "for " + supplies.stems.join(" ")
  }

  "{label}({item.children.map(shape_of).join(",")})"
}

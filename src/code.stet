// One tree for recorded lines and new loops alike. A loop's count and table are just more values,
// so loops fold into outer loops in the same way that lines do.
import ./recording { Line, Literal, Number, Template, Units }

pub type Code = Frozen<Node>

pub type Node {
  pub readonly form: Form,
  pub readonly children: List<Code>,
  pub readonly is_literal: Bool,
  pub readonly is_mutable: Bool,  // Whether it holds a list, a set or a dict.
  pub readonly width: Int,        // About how many bytes its atoms would take in a table.
}

// A counter or a cell belongs to the loop that's `outward` loops beyond the nearest one.
pub type Form =
  | atom(text: Text, number: Number?)
  | container(pattern: Frozen<Pattern>, is_mutable: Bool)
  | statement(Frozen<Pattern>)
  | comment(Text)
  | counter(outward: Size, places: Size)  // Its children are the start and the step.
  | cell(outward: Size, column: Size)
  | rows  // A table. If it has one column, its children are plain values.
  | row
  | for_loop(Variables)  // Its children are the count or the rows, and then the body.

// `key` leaves out the spaces around values, which a recorder may add to line up its columns.
pub data Pattern { template: Template, key: Text }

// `columns` has a suggested name for each column of the loop's table.
pub data Variables { has_counter: Bool, columns: List<Text?> }

pub fn node(take form: Form, take children: List<Code> = []) -> Code {
  is_literal = form is :atom(_, _) | :container(_, _) | :rows | :row
    and children.all(child => child.is_literal)
  is_mutable = form is :container(_, true) or children.any(child => child.is_mutable)
  width = if form is :atom(text, _) {
    text.size + ", ".size
  } else {
    children.sum(child => child.width)
  }

  Frozen.of(Node { form, children, is_literal, is_mutable, width })
}

pub fn integer(units: Units) -> Code { node(:atom("{units}", Number { units, places: 0 })) }

pub fn from_line(line: Line) -> Code {
  if line.is_comment { return node(:comment(line.template.pieces[0])) }
  node(:statement(pattern_of(line.template)), line.values.map(from_literal))
}

fn from_literal(literal: Literal) -> Code {
  match literal {
    :atom(text, number) => node(:atom(text, number))
    :container(template, items, is_mutable) => {
      node(:container(pattern_of(template), is_mutable), items.map(from_literal))
    }
  }
}

fn pattern_of(template: Template) -> Frozen<Pattern> {
  // Python's source never has a zero byte.
  Frozen.of(Pattern { template, key: template.pieces.map(piece => piece.trim()).join("\0") })
}

pub fn Node.number(self) -> Number? {
  if @form is :atom(_, number) { number } else { none }
}

// Whether the two differ only in their children's contents.
pub fn same_form(a: Code, b: Code) -> Bool {
  a.children.size == b.children.size and match a.form {
    :statement(pattern) => b.form is :statement(other) and pattern.key == other.key
    :container(pattern, _) => b.form is :container(other, _) and pattern.key == other.key
    else => a.form == b.form
  }
}

pub fn same(a: Code, b: Code) -> Bool { same_form(a, b) and all_same(a.children, b.children) }

pub fn all_same(a: [Code], b: [Code]) -> Bool {
  a.size == b.size and every at in 0..a.size { same(a[at], b[at]) }
}

// Lines or loops can only be rounds of one loop if they have the same shape, which is all that's
// left of them without their values.
pub fn shape_of(item: Code) -> Text {
  if item.is_literal { return "?" }
  label = match item.form {
    :statement(pattern) | :container(pattern, _) => pattern.key
    :atom(text, _) | :comment(text) => text
    :counter(outward, _) => "counter {outward}"
    :cell(outward, column) => "cell {outward} {column}"
    :rows => "rows"
    :row => "row"
    :for_loop(_) => "for"
  }

  "{label}({item.children.map(shape_of).join(",")})"
}

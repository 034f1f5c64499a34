// Rolls a given run into one loop. What the rounds have in the same place is a column, and each
// column becomes a constant, a counter, a column of the loop's table or a merged variable.
import ./code { Code, Supplies }
import ./counter { Counter }
import ./recording { Span, Variable }
import ./variables { Merges }

// About how many bytes a counter's arithmetic takes, and the two uses of a column's name.
const counter_width = 10
pub const name_width = 8

// Each `period` items are one round. Returns none if the rounds differ in more than their values.
pub fn loop_of(items: [Code], period: Size) -> Code? {
  require period > 0 and items.size > 0 and items.size % period == 0

  if items[..period].all(item => item.form is :comment(_)) { return none }
  rounds = items.size / period
  has_variables = items[..period].any(item => item.has_variables)
  spans: List<Span> = if has_variables { items.chunks(period).map(code.span_of) } else { [] }
  var header = Header { rounds: spans }, body = List<Code>()
  for at in 0..period {
    body.push(
      try header.merge(List.filled_by(rounds, round => items[round * period + at]), 0, none)
    )
  }

  var children: List<Code> = [header.source(rounds)]
  children.append(body)
  stems: List<Text> = header.merges.merged.map(column => column[0].stem)
  code.node(
    :for_loop(Supplies { has_counter: header.has_counter, columns: header.names, stems }),
    children,
    code.span_of(items),
  )
}

// What the loop has to supply to its body.
type Header {
  rounds: List<Span>,  // Only a loop with variables needs these.
  merges: Merges = Merges(),
  has_counter: Bool = false,
  columns: List<List<Code>> = [],
  names: List<Text?> = [],
  column_by_atoms: Map<List<Text>, Size> = Map(),
}

fn Header.source(self, rounds: Size) -> Code {
  match @columns {
    [] => code.integer(rounds)
    [only] => code.node(:rows, only)
    else => code.node(:rows, List.filled_by(rounds, round => {
      code.node(:row, @columns.map(column => column[round]))
    }))
  }
}

// Returns code that stands for `column[round]` in each round. It's inside `outward` inner loops.
fn Header.merge(edit self, column: [Code], outward: Size, name: Text?) -> Code? {
  if is_constant(column) { return column[0] }
  if counter_for(column) is some(steady) {
    if steady.step == 0 { return column[0] }  // They're one number, such as 0.5 and .50.
    @has_counter = true
    return code.node(:counter(outward, steady.places), [
      code.integer(steady.start),
      code.integer(steady.step),
    ])
  }

  if column[0].form is :variable(_) {
    if not has_matching_parts(column) { return none }
    return code.node(:merged(outward, try @merges.add(column.filter_map(variable_of), @rounds)))
  }

  // An inner loop would pass one list to several calls, and any of them might change it.
  fits_table = column.all(item => item.is_literal and (outward == 0 or not item.is_mutable))
  if fits_table and not goes_in_parts(column) {
    return code.node(:cell(outward, @add_column(column, name)))
  }

  if column[0].form is :counter(_, _) {
    return @merge_parts(try with_equal_places(column), outward)
  }

  @merge_parts(column, outward)
}

fn Header.merge_parts(edit self, column: [Code], outward: Size) -> Code? {
  if not has_matching_parts(column) { return none }
  first = column[0]
  var children = List<Code>()
  for at in 0..first.children.size {
    is_in_body = first.form is :for_loop(_) and at > 0
    children.push(
      try @merge(
        parts_at(column, at),
        if is_in_body { outward + 1 } else { outward },
        part_name(first, at),
      )
    )
  }

  :numbered_text(wording, _) = first.form else return code.node(first.form, children)
  code.node(:numbered_text(wording, try code.shared_paddings(column)), children)
}

// Equal columns of atoms share a variable. Containers don't, since they may be changed.
fn Header.add_column(edit self, column: [Code], name: Text?) -> Size {
  atoms: List<Text> = column.filter_map(item => item.spelling().map(text => copy text))
  next = @columns.size
  index = if atoms.size == column.size { @column_by_atoms.get_or_insert(atoms, next) } else { next }
  if index == next {
    @columns.push(column)
    @names.push(name)
  }

  index
}

fn variable_of(item: Code) -> Variable? {
  if item.form is :variable(variable) { variable.value } else { none }
}

fn part_name(item: Code, at: Size) -> Text? {
  match item.form {
    :statement(pattern) | :container(pattern, _) => pattern.template.holes[at].name
    :counter(_, _) => if at == 0 { "start" } else { "step" }
    :for_loop(supplies) => if supplies.columns.is_empty() { "count" } else { "rows" }
    :atom(_, _) | :numbered_text(_, _) | :comment(_) | :cell(_, _) | :rows | :row => none
    :variable(_) | :merged(_, _) => none
  }
}

pub fn is_constant(column: [Code]) -> Bool { column[1..].all(item => code.same(item, column[0])) }

pub fn has_matching_parts(column: [Code]) -> Bool {
  column.all(item => code.same_form(item, column[0]))
    and (column[0].form is not :numbered_text(_, _) or code.shared_paddings(column) is not none)
}

pub fn parts_at(column: [Code], at: Size) -> List<Code> { column.map(item => item.children[at]) }

fn counter_for(column: [Code]) -> Counter? {
  if column.any(item => item.number() is none) { return none }
  Counter.fit(column.filter_map(item => item.number()))
}

// Numbered text always does if it can, so that inner loops come out alike. strings.stet then
// measures whether that paid.
fn goes_in_parts(column: [Code]) -> Bool {
  width = width_in_parts(column) else return false
  column[0].form is :numbered_text(_, _) or width < width_in_table(column)
}

fn width_in_table(column: [Code]) -> Int { name_width + column.sum(item => item.width) }

// About how many bytes some literals take if each of their items is a column of its own.
fn width_in_parts(column: [Code]) -> Int? {
  if not has_matching_parts(column) { return none }
  var total = 0
  if column[0].form is :numbered_text(wording, _) {
    total += wording.pieces.sum(piece => piece.size)
  }

  for at in 0..column[0].children.size { total += least_width(parts_at(column, at)) }
  total
}

fn least_width(column: [Code]) -> Int {
  if is_constant(column) { return column[0].width }
  if counter_for(column) is not none { return counter_width }
  whole = width_in_table(column)
  min(whole, width_in_parts(column) else whole)
}

// Gives counters one divisor, so that `5 * i / 10` and `(25 + 50 * i) / 100` can be merged.
fn with_equal_places(column: [Code]) -> List<Code>? {
  var most: Size = 0, counters = List<Code>()
  for item in column {
    :counter(_, places) = item.form else return none
    most = max(most, places)
  }

  for item in column {
    :counter(outward, places) = item.form else return none
    if places == 0 and most > 0 { return none }  // An int would turn into a float.
    counters.push(code.node(:counter(outward, most), (try scaled(item, most - places)).children))
  }

  counters
}

// Multiplies an integer, or a counter's start and step, by a power of ten.
fn scaled(item: Code, zeros: Int) -> Code? {
  if zeros == 0 { return item }
  if item.number() is some(number) {
    return code.integer(try counter.shifted(number.units, zeros))
  }

  [start, step] = item.children else return none
  code.node(item.form, [try scaled(start, zeros), try scaled(step, zeros)])
}

// Writes code as Python, and names the loops' variables.
import ./code { Code, Supplies }
import ./padding { Padding }
import ./recording { Template }

const line_width = 88
const counter_letters: [Str] = ["i", "j", "k"]
const column_letters: [Str] = ["a", "b", "c", "d", "e", "f", "g", "h"]

pub data Style {
  indent: Text,
  line_break: Text,
  taken_names: Frozen<Set<Text>>,
  builtins_prefix: Text = "",
  private_prefix: Text = "",
  max_depth: Size,  // How many loops may nest.
}

pub fn Style.indented(self) -> Style { Style { ..self, indent: @indent + @indent_step() } }

fn Style.indent_step(self) -> Str {
  if @indent.has('\t') { "\t" } else { "    " }
}

fn Style.builtin(self, name: Str) -> Text { @builtins_prefix + name }

// The name as Python reads it here.
fn Style.in_full(self, name: Str) -> Text {
  if name.starts_with("__") and not name.ends_with("__") { @private_prefix + name } else { name }
}

// Whether any of the item's loops calls this one of Python's builtins.
pub fn calls(item: Code, builtin: Str) -> Bool {
  :for_loop(supplies) = item.form else return false
  (supplies.columns.is_empty() and builtin == "range")
    or (not supplies.columns.is_empty() and supplies.has_counter and builtin == "enumerate")
    or item.children.any(child => calls(child, builtin))
}

// Leaves out the first line's indentation and the last line's break.
pub fn Style.text_of(self, item: Code) -> Text {
  var writer = Writer { style: self }
  writer.write(item)
  take writer.text
}

// Counts whole lines, with their indentation and breaks.
pub fn Style.size_of(self, item: Code) -> Int {
  @indent.size + @text_of(item).size + @line_break.size
}

type Scope {
  counter: Text?,
  columns: List<Text>,
  stems: List<Text>,
  merged: Map<Size, Text> = Map(),  // The names that its merged variables have been given so far.
  used: Set<Text> = Set(),          // Those in full, and the ones given in its inner loops.
}

// `number_by_stem` saves a wide table from trying every earlier number for each column.
type Names { in_scope: Set<Text> = Set(), number_by_stem: Map<Text, Int> = Map() }

type Writer {
  style: read Style,
  text: Text = "",
  depth: Size = 0,  // The levels of indentation beyond the style's.
  scopes: List<Scope> = [],
  names: Names = Names {},
}

fn Writer.write(edit self, item: Code) {
  match item.form {
    :atom(text, _) | :comment(text) => @text.add(text)
    :numbered_text(wording, _) if item.is_literal => @text.add(wording.recorded)
    :numbered_text(wording, paddings) => @write_f_string(wording.pieces, paddings, item.children)
    :statement(pattern) | :container(pattern, _) => @write_template(pattern.template, item.children)
    :counter(outward, places) => {
      name = @scope(outward).counter else panic("a counter's loop has a counter")
      @write_counter(name, item.children[0], item.children[1], places)
    }
    :cell(outward, column) => @text.add(@scope(outward).columns[column])
    :variable(variable) => @text.add(variable.spelling)
    :merged(outward, index) => @text.add(@merged_name(@scopes.size - 1 - outward, index))
    :rows => @write_list("[", @texts_inside(item.children), "]")
    :row => @write_row(item.children)
    :for_loop(supplies) => @write_loop(supplies, item.children[0], item.children[1..])
  }
}

fn Writer.scope(self, outward: Size) -> read Scope { @scopes[@scopes.size - 1 - outward] }

fn Writer.added_indent(self) -> Text { @style.indent_step().repeat(@depth) }

fn Writer.new_line(edit self) {
  @text.add("{@style.line_break}{@style.indent}{@added_indent()}")
}

// The width of the line that's being written.
fn Writer.column(self) -> Int {
  at = @text.find_last(@style.line_break.bytes[@style.line_break.size - 1])
    else return @style.indent.size + @text.size
  @text.size - at - 1
}

fn Writer.write_template(edit self, template: Template, values: [Code]) {
  for at, piece in template.pieces {
    if piece.has('\n') {
      @text.add(piece.replace("\n", "\n{@added_indent()}"))
    } else {
      @text.add(piece)
    }

    if at == values.size { break }
    if template.holes[at].is_operand { @write_operand(values[at]) } else { @write(values[at]) }
  }
}

fn Writer.write_f_string(edit self, pieces: [Text], paddings: [Padding], numbers: [Code]) {
  @text.add(pieces[0])
  for at, number in numbers {
    width = paddings[at].least
    if number.spelling() is some(digits) {
      @text.add(digits.pad_start(width, '0'))
    } else {
      @text.add("\{")
      @write(number)
      @text.add(if width > 0 { ":0{width}d}" } else { "}" })
    }

    @text.add(pieces[at + 1])
  }
}

fn Writer.write_operand(edit self, item: Code) {
  is_arithmetic = item.form is :counter(_, places)
    and not (places == 0
      and item.children[0].number()?.units == 0
      and item.children[1].number()?.units == 1)
  if is_arithmetic { @text.add("(") }
  @write(item)
  if is_arithmetic { @text.add(")") }
}

fn Writer.write_counter(edit self, name: Str, start: Code, step: Code, places: Size) {
  has_start = start.number()?.units != 0
  step_units = step.number()?.units
  is_falling = step_units is some(units) and units < 0
  if has_start {
    if places > 0 { @text.add("(") }
    @write(start)
    @text.add(if is_falling { " - " } else { " + " })
  } else if is_falling {
    @text.add("-")
  }

  match step_units {
    some(1 | -1) => {}
    some(units) => @text.add("{units.abs()} * ")
    none => {
      @write_operand(step)
      @text.add(" * ")
    }
  }

  @text.add(name)
  if places > 0 {
    if has_start { @text.add(")") }
    @text.add(" / 1" + "0".repeat(places))
  }
}

fn Writer.write_row(edit self, cells: [Code]) {
  if cells.all(cell => cell.form is not :rows) {
    return @write_list("(", @texts_inside(cells), ")")
  }

  // An inner table breaks its own lines.
  for at, cell in cells {
    @text.add(if at == 0 { "(" } else { ", " })
    @write(cell)
  }

  @text.add(")")
}

// The items' texts, as they'd be one level further in.
fn Writer.texts_inside(edit self, items: [Code]) -> List<Text> {
  written = replace(edit @text, "")
  @depth += 1
  texts = items.map(item => {
    @new_line()
    start = @text.size
    @write(item)
    copy replace(edit @text, "")[start..]
  })

  @depth -= 1
  @text = written
  texts
}

fn Writer.fits(self, text: Str) -> Bool {
  @column() + text.size <= line_width and not text.has('\n')
}

// Puts a list on the current line if it fits, and otherwise fills lines of its own.
fn Writer.write_list(edit self, open: Str, texts: [Text], close: Str) {
  one_line = "{open}{texts.join(", ")}{close}"
  if @fits("{one_line}):") { return @text.add(one_line) }

  @text.add(open)
  @depth += 1
  for at, text in texts {
    if at > 0 and @fits(" {text},") { @text.add(" ") } else { @new_line() }
    @text.add("{text},")
  }

  @depth -= 1
  @new_line()
  @text.add(close)
}

fn Writer.write_loop(edit self, supplies: Supplies, source: Code, body: [Code]) {
  outer_names = copy @names
  @reserve_stems(supplies, body)
  scope = Scope {
    counter: if supplies.has_counter { @take_name(counter_letters) } else { none },
    columns: supplies.columns.map(name => {
      if name is some(word) { @take_name([word]) } else { @take_name(column_letters) }
    }),
    stems: supplies.stems,
  }

  @write_header(scope, source)
  @scopes.push(scope)
  @depth += 1
  for item in body {
    @new_line()
    @write(item)
  }

  @depth -= 1
  _ = @scopes.pop()
  @names = outer_names
}

fn Writer.write_header(edit self, scope: Scope, source: Code) {
  if scope.columns.is_empty() {
    counter = scope.counter else @take_name(["_"])
    @text.add("for {counter} in {@style.builtin("range")}(")
    @write(source)
    @text.add("):")
  } else if scope.counter is some(counter) {
    @text.add("for {counter}, ")
    if scope.columns is [name] { @text.add(name) } else { @write_list("(", scope.columns, ")") }
    @text.add(" in {@style.builtin("enumerate")}(")
    @write(source)
    @text.add("):")
  } else {
    @text.add("for ")
    names = scope.columns.join(", ")
    if scope.columns.size == 1 or @fits("{names} in [") {
      @text.add(names)
    } else {
      @write_list("(", scope.columns, ")")
    }

    @text.add(" in ")
    @write(source)
    @text.add(":")
  }
}

// Keeps counters and columns off the names of merged variables. None has a name like `desc_2`.
fn Writer.reserve_stems(edit self, supplies: Supplies, body: [Code]) {
  @names.in_scope.extend(supplies.stems)
  for item in body {
    if item.form is :for_loop(inner) { @reserve_stems(inner, item.children[1..]) }
  }
}

// A merged variable is named where it's first written, which is where it's assigned.
fn Writer.merged_name(edit self, level: Size, index: Size) -> Text {
  if @scopes[level].merged.get(index) is some(known) { return known }
  stem = @scopes[level].stems[index]
  var name = copy stem, number = 1
  while @is_taken(name, level) {
    number += 1
    name = "{stem}_{number}"
  }

  @scopes[level].merged[index] = name
  for edit scope in @scopes { scope.used.add(@style.in_full(name)) }
  name
}

fn Writer.is_taken(self, name: Str, level: Size) -> Bool {
  full = @style.in_full(name)
  @style.taken_names.has(name)
    or @style.taken_names.has(full)
    or @scopes[level].used.has(full)
    or @scopes[..level].any(scope => scope.merged.any((_, given) => @style.in_full(given) == full))
}

// Tries each stem by itself, and then with 2, 3 and so on after it.
fn Writer.take_name(edit self, stems: [Str]) -> Text {
  edit number = @names.number_by_stem.get_or_insert(stems[0], 1)
  loop {
    for stem in stems {
      name = if number == 1 { "{stem}" } else { "{stem}{number}" }
      if not @style.taken_names.has(name) and not @names.in_scope.has(name) {
        @names.in_scope.add(name)
        return name
      }
    }

    number += 1
  }
}

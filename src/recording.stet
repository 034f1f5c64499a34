// Parses a recording with Python's ast. recording.py answers the port.
import glue

// The sum or the difference of two of these fits in an Int. Longer numbers are treated as text.
pub type Units = Int where -1_000_000_000_000_000_000 < it < 1_000_000_000_000_000_000

// Exactly `units / 10^places`. An int has no places, and a float has at least one.
pub data Number { units: Units, places: Size }

// Source text with holes in it. There's a hole between each piece and the next.
pub data Template { pieces: List<Text>, holes: List<Hole> }

pub data Hole {
  name: Text?,       // A good name for a variable here, such as the argument's keyword.
  is_operand: Bool,  // Whether arithmetic needs parentheses here.
}

// A string, and the pieces of an f-string that go around its runs of digits. The first has the `f`.
pub data Wording { recorded: Text, pieces: List<Text> }

// The bytes `start..end` of the recording.
pub data Span { start: Size = 0, end: Size = 0 }

pub fn Span.holds(self, inner: Span) -> Bool { @start <= inner.start and inner.end <= @end }

// A numbered variable that's assigned before it's read, and has a hole wherever it's mentioned.
pub data Variable {
  spelling: Text,
  stem: Text,  // Its name without the final digits.
  span: Span,  // From its first mention in the whole recording to its last.
}

// What fills a hole. Only --names sees numbered text and variables.
pub type Literal =
  | atom(text: Text, number: Number?)
  | numbered_text(wording: Wording, digit_runs: List<Text>)
  | variable(Variable)
  | container(template: Template, items: List<Literal>, is_mutable: Bool)

// A comment, or a logical line of calls and assignments. `start` and `end` are byte offsets, which
// leave out the indentation and the line break.
pub data Line {
  start: Size,
  end: Size,
  is_comment: Bool,
  template: Template,
  values: List<Literal>,
}

// Lines that follow one another in one block, and could be moved into a loop.
pub data Section {
  indent: Text,
  lines: List<Line>,
  named_lines: List<Line>,  // The same lines as --names sees them, if it was given and sees more.
  max_depth: Size,  // How many loops Python lets nest here.
  private_prefix: Text,  // Inside `class A` it's `_A`, since Python reads `__x` there as `_A__x`.
}

pub data Recording {
  sections: List<Section>,
  names: List<Text>,      // Every name that a new variable mustn't take.
  builtins_prefix: Text,  // Leads to Python's `range` and `enumerate`, if it has its own.
  // Where a new line could import those two again, which spares the loops below it the prefix.
  import_at: Size?,
  line_break: Text,
}

pub data InvalidPython { line_number: Int?, message: Text }

// The coding line names an encoding in which Python might find calls that the text doesn't show.
pub data MisleadingEncoding { name: Text }

pub port Parser {
  parse(source: Str, with_names: Bool) readonly -> Recording
    fails InvalidPython | MisleadingEncoding | glue.LibraryError
}

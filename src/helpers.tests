import ./code { Code }
import ./effort { Effort }
import ./recording { Parser }
import ./render { Style }
import ./search

pub fn lines_of(source: Str) -> List<Code> {
  Parser.parse(source, false).sections[0].lines.map(code.from_line)
}

pub fn plain_style(taken_names: [Text] = []) -> Style {
  Style { indent: "", line_break: "\n", taken_names: Frozen.of(Set.of(taken_names)), max_depth: 20 }
}

// The search by itself, with the effort that the program would give it.
pub fn searched(lines: [Code]) -> List<Code> {
  var effort = Effort.for_lines(lines)
  searched_with(lines, edit effort)
}

pub fn searched_with(lines: [Code], edit effort: Effort) -> List<Code> {
  search.fold(lines, plain_style(), edit effort).map(part => part.code)
}

pub fn text_of(items: [Code]) -> Text { items.map(item => plain_style().text_of(item)).join("\n") }

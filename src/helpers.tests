import ./code { Code }
import ./recording { Parser }
import ./render { Style }

pub fn lines_of(source: Str) -> List<Code> {
  Parser.parse(source, false).sections[0].lines.map(code.from_line)
}

pub fn plain_style(taken_names: [Text] = []) -> Style {
  Style { indent: "", line_break: "\n", taken_names: Frozen.of(Set.of(taken_names)), max_depth: 20 }
}

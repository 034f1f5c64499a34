// Searches all of a recording's sections, and with --names searches them a second time.
import ./code { Code }
import ./effort { Effort }
import ./lists { filled_by_rank }
import ./parts { Part }
import ./recording { Recording, Section }
import ./render { Style }
import ./repeats
import ./search
import ./strings

// What one section is folded into.
pub data FoldedSection { parts: List<Part>, style: Style }

// What a search made of each section, and the effort that it took.
pub data Searched { folded: List<FoldedSection>, effort: Effort }

pub fn plain_search(parsed: Recording) -> Searched {
  taken_names = Frozen.of(Set.of(parsed.names))
  lines = parsed.sections.map(section => section.lines.map(code.from_line))
  var effort = Effort.for_lines(lines.flat_map(each => each))

  // Short sections go first, so that a long one can't use up their share of the effort.
  folded = filled_by_rank(lines.map(each => Int(each.size)), number => {
    section = parsed.sections[number]
    is_below_import = parsed.import_at is some(at) and section.lines[0].start >= at
    style = Style {
      indent: section.indent,
      line_break: parsed.line_break,
      taken_names,
      builtins_prefix: if is_below_import { "" } else { parsed.builtins_prefix },
      private_prefix: section.private_prefix,
      max_depth: section.max_depth,
    }

    FoldedSection { parts: search.fold(lines[number], style, edit effort), style }
  })

  Searched { folded, effort }
}

// The search is a heuristic, and could miss a plain loop once more lines look alike.
pub fn named_search(parsed: Recording, plain: Searched) -> List<FoldedSection> {
  var effort = plain.effort.for_second_search()
  filled_by_rank(parsed.sections.map(section => Int(section.lines.size)), at => {
    (section, known) = (parsed.sections[at], plain.folded[at])
    lines = section.named_lines.map(code.from_line)
    if lines.is_empty() or not differ_in_names(lines, section) { return known }
    FoldedSection { ..known, parts: search.fold(lines, known.style, edit effort, known.parts) }
  })
}

// If each name and string is the same wherever its line repeats, a second search would find
// nothing.
fn differ_in_names(named_lines: [Code], section: Section) -> Bool {
  plain_shapes = section.lines.map(line => code.shape_of(code.from_line(line)))
  repeats.ids_of(named_lines.map(code.shape_of)) != repeats.ids_of(plain_shapes)
    or strings.any_differ_in_numbers(named_lines)
}

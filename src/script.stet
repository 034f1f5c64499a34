// Turns a recording into a folded script, by replacing runs of its text with loops.
import ./code
import ./recording { Parser, Section }
import ./render { Style }
import ./search
import ./unroller { Unroller }

// Only a bug in this program can cause this.
pub data UnrollsDifferently {}

pub fn fold(source: Str) -> Text {
  claim if succeeds { Unroller.compare(result, source) returned :same }

  // The script is shorter than the recording, or else is the recording.
  claim if succeeds { result.size < source.size or result == source }

  parsed = Parser.parse(source)
  taken_names = Frozen.of(Set.of(parsed.names))
  var loops = List<Replacement>()
  for section in parsed.sections {
    style = Style {
      indent: section.indent,
      line_break: parsed.line_break,
      taken_names,
      hides_builtins: parsed.hides_builtins,
    }

    loops.append(loops_in(section, style))
  }

  folded = shorten(source, loops)
  if Unroller.compare(folded, source) is not :same { fail UnrollsDifferently {} }
  folded
}

// New text for the bytes `start..end`.
data Replacement { start: Size, end: Size, text: Text }

fn loops_in(section: Section, style: Style) -> List<Replacement> {
  var loops = List<Replacement>(), done = 0
  for part in search.fold(section.lines.map(code.from_line), style) {
    start = section.lines[done].start
    done += part.line_count
    if part.line_count > 1 {
      loops.push(Replacement {
        start,
        end: section.lines[done - 1].end,
        text: style.text_of(part.code),
      })
    }
  }

  loops
}

fn shorten(source: Str, replacements: [Replacement]) -> Text {
  claim result.size < source.size or result == source

  var text = "", done = 0
  for replacement in replacements {
    // The search takes all line breaks to be one size, which a file with LF and CR LF doesn't have.
    if replacement.text.size >= replacement.end - replacement.start { continue }
    text.add(source[done..replacement.start])
    text.add(replacement.text)
    done = replacement.end
  }

  text + source[done..]
}

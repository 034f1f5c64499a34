// Turns a recording into a folded script, by replacing runs of its text with loops.
import ./code
import ./recording { Parser, Recording, Section }
import ./render { Style }
import ./search
import ./unroller { Unroller }

// Only a bug in this program can cause this.
pub data UnrollsDifferently {}

pub fn fold(source: Str) -> Text {
  claim if succeeds { Unroller.compare(result, source) returned :same }

  // The script is shorter than the recording, or else is the recording.
  claim if succeeds { result.size < source.size or result == source }

  // It's the recording with some runs replaced, each by shorter text, and every other byte kept.
  claim if succeeds {
    any Parser.parse(_) returned parsed {
      any loops: [Replacement] {
        result.bytes == spliced(source.bytes, loops)
          and every each in loops { is_shorter(each) and replaces_a_run(each, parsed) }
      }
    }
  }

  // Only the parser and the final check can refuse a recording.
  claim if Parser.parse returned _ and Unroller.compare returned :same { succeeds }
  claim Parser.parse(source) called
  claim after Parser.parse(_) returned _ { Unroller.compare called }

  folded = splice(source, loops_in(Parser.parse(source)))
  if Unroller.compare(folded, source) is not :same { fail UnrollsDifferently {} }
  folded
}

// New text for the bytes `start..end`.
data Replacement { start: Size, end: Size, text: Text }

spec fn is_shorter(replacement: Replacement) -> Bool {
  replacement.start + replacement.text.size < replacement.end
}

// It begins and ends with lines of this section.
spec fn is_within(replacement: Replacement, section: Section) -> Bool {
  (any line in section.lines { line.start == replacement.start })
    and any line in section.lines { line.end == replacement.end }
}

spec fn replaces_a_run(replacement: Replacement, parsed: Recording) -> Bool {
  any section in parsed.sections { is_within(replacement, section) }
}

// Works from the end, so that no replacement moves the bytes of the next.
spec fn spliced(source: [u8], replacements: [Replacement]) -> [u8] {
  last = replacements.last() else return source
  if not (last.start <= last.end <= source.size) { return [] }
  spliced(source[..last.start], replacements[..replacements.size - 1])
    + last.text.bytes
    + source[last.end..]
}

fn loops_in(parsed: Recording) -> List<Replacement> {
  claim every each in result { is_shorter(each) and replaces_a_run(each, parsed) }

  taken_names = Frozen.of(Set.of(parsed.names))
  var loops = List<Replacement>()
  for section in parsed.sections {
    style = Style {
      indent: section.indent,
      line_break: parsed.line_break,
      taken_names,
      builtins_prefix: parsed.builtins_prefix,
      max_depth: section.max_depth,
    }

    loops.append(loops_in_section(section, style))
  }

  // The search takes all line breaks to be one size, which a file with LF and CR LF doesn't have.
  loops.retain(each => each.text.size < each.end - each.start)
  loops
}

fn loops_in_section(section: Section, style: Style) -> List<Replacement> {
  claim every each in result { is_within(each, section) }

  var loops = List<Replacement>(), done = 0
  for part in search.fold(section.lines.map(code.from_line), style) {
    start = section.lines[done].start
    done += part.line_count
    if part.line_count > 1 {
      loops.push(Replacement {
        start,
        end: section.lines[done - 1].end,
        text: style.text_of(part.code),
      })
    }
  }

  loops
}

fn splice(source: Str, replacements: [Replacement]) -> Text {
  proved require every each in replacements { is_shorter(each) }
  claim result.bytes == spliced(source.bytes, replacements)
  claim result.size < source.size or result == source

  var text = "", done = 0
  for at, replacement in replacements {
    invariant every end in done..=source.size {
      spliced(source.bytes[..end], replacements[..at]) == text.bytes + source.bytes[done..end]
    }

    text.add(source[done..replacement.start])
    text.add(replacement.text)
    done = replacement.end
  }

  text + source[done..]
}

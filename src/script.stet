// Turns a recording into a folded script, by replacing runs of its text with loops.
import ./code { Code }
import ./effort { Effort }
import ./line_numbers
import ./lists { filled_by_rank }
import ./parts { Part }
import ./recording { Line, Parser, Recording, Section }
import ./render { Style }
import ./repeats
import ./search
import ./strings
import ./unroller { Unroller }

// Only a bug in this program can cause this.
pub data UnrollsDifferently {}

pub fn fold(source: Str, with_names: Bool = false, with_marks: Bool = false) -> Text {
  claim if succeeds {
    Unroller.compare(result, source, with_names, with_marks) returned :same
  }

  // The script is shorter than the recording, or else is the recording.
  claim if succeeds { result.size < source.size or result == source }

  // It's the recording with some runs replaced, each by shorter text, and maybe one import added.
  // Every other byte is kept. With --mark, each run's new text begins by giving the run's lines.
  claim if succeeds {
    any Parser.parse(_, _) returned parsed {
      any changes: [Replacement] {
        result.bytes == spliced(source.bytes, changes)
          and are_allowed(changes, parsed)
          and if with_marks { are_marked(changes, source, parsed) }
      }
    }
  }

  // With --names, the script is shorter than the one without it, or else is that one.
  claim if succeeds {
    any Parser.parse(_, _) returned parsed {
      plain = script_of(source, parsed, plain_search(parsed).foldings, with_marks)
      result == plain.text or (with_names and result.size < plain.text.size)
    }
  }

  // The script doesn't depend on how fast the machine is.
  claim never uses Clock

  // Only the parser and the final check can refuse a recording.
  claim if Parser.parse returned _ and Unroller.compare returned :same { succeeds }
  claim Parser.parse(source, with_names) called
  claim after Parser.parse(_, _) returned _ { Unroller.compare called }

  parsed = Parser.parse(source, with_names)
  plain = plain_search(parsed)
  var best = script_of(source, parsed, plain.foldings, with_marks)
  if with_names {
    // Shorter loops may need a longer import, or more comments.
    named = script_of(source, parsed, named_foldings(parsed, plain), with_marks)
    if named.beats(best) { best = named }
  }

  folded = take best.text
  if Unroller.compare(folded, source, with_names, with_marks) is not :same {
    fail UnrollsDifferently {}
  }

  folded
}

// What one section is folded into.
data Folded { parts: List<Part>, style: Style }

// What a search made of each section, and the effort that it took.
data Searched { foldings: List<Folded>, effort: Effort }

fn plain_search(parsed: Recording) -> Searched {
  taken_names = Frozen.of(Set.of(parsed.names))
  lines = parsed.sections.map(section => section.lines.map(code.from_line))
  var effort = Effort.for_lines(lines.flat_map(each => each))

  // Short sections go first, so that a long one can't use up their share of the effort.
  foldings = filled_by_rank(lines.map(each => Int(each.size)), number => {
    section = parsed.sections[number]
    is_below_import = parsed.import_at is some(at) and section.lines[0].start >= at
    style = Style {
      indent: section.indent,
      line_break: parsed.line_break,
      taken_names,
      builtins_prefix: if is_below_import { "" } else { parsed.builtins_prefix },
      private_prefix: section.private_prefix,
      max_depth: section.max_depth,
    }

    Folded { parts: search.fold(lines[number], style, edit effort), style }
  })

  Searched { foldings, effort }
}

// The search is a heuristic, and could miss a plain loop once more lines look alike.
fn named_foldings(parsed: Recording, plain: Searched) -> List<Folded> {
  var effort = plain.effort.for_second_search()
  filled_by_rank(parsed.sections.map(section => Int(section.lines.size)), at => {
    (section, known) = (parsed.sections[at], plain.foldings[at])
    lines = section.named_lines.map(code.from_line)
    if lines.is_empty() or not differ_in_names(lines, section) { return known }
    Folded { ..known, parts: search.fold(lines, known.style, edit effort, known.parts) }
  })
}

// If each name and string is the same wherever its line repeats, a second search would find
// nothing.
fn differ_in_names(named_lines: [Code], section: Section) -> Bool {
  plain_shapes = section.lines.map(line => code.shape_of(code.from_line(line)))
  repeats.ids_of(named_lines.map(code.shape_of)) != repeats.ids_of(plain_shapes)
    or strings.any_differ_in_numbers(named_lines)
}

data Script { text: Text, saving: Int }

// Neither test implies the other, since a dropped blank line shortens the text but saves nothing.
// By size alone, blank lines could pay for the loops of --names. By saving alone, those could
// lengthen the script, if the plain loops drop more blank lines.
fn Script.beats(self, other: Script) -> Bool {
  @text.size < other.text.size and @saving > other.saving
}

fn script_of(source: Str, parsed: Recording, foldings: [Folded], with_marks: Bool) -> Script {
  claim result.text.size < source.size or result.text == source
  claim any changes: [Replacement] {
    result.text.bytes == spliced(source.bytes, changes)
      and are_allowed(changes, parsed)
      and if with_marks { are_marked(changes, source, parsed) }
  }

  var changes = changes_to(source, parsed, foldings, with_marks)

  // The import may cost more than the loops save.
  saving = changes.sum(each => each.saving())
  if saving <= 0 { changes = [] }
  Script { text: splice(source, changes), saving: max(saving, 0) }
}

// New text for the bytes `start..end`. Of those, `blank_size` are blank lines, which don't count as
// text saved.
data Replacement { start: Size, end: Size, text: Text, blank_size: Size = 0 }

fn Replacement.saving(self) -> Int { @end - @start - @blank_size - @text.size }

data Loop { replacement: Replacement, code: Code }

spec fn is_shorter(replacement: Replacement) -> Bool {
  replacement.start + replacement.text.size + replacement.blank_size < replacement.end
}

// It begins and ends with lines of this section.
spec fn is_within(replacement: Replacement, section: Section) -> Bool {
  (any line in section.lines { line.start == replacement.start })
    and any line in section.lines { line.end == replacement.end }
}

spec fn replaces_a_run(replacement: Replacement, parsed: Recording) -> Bool {
  any section in parsed.sections { is_within(replacement, section) }
}

spec fn is_loop(change: Replacement, parsed: Recording) -> Bool {
  is_shorter(change) and replaces_a_run(change, parsed)
}

spec fn adds_the_import(change: Replacement, parsed: Recording) -> Bool {
  parsed.import_at == change.start
    and change.end == change.start
    and any names in ["enumerate, range", "enumerate", "range"] {
      change.text == "from builtins import " + names + parsed.line_break
    }
}

// All are loops, except that one may add the import.
spec fn are_allowed(changes: [Replacement], parsed: Recording) -> Bool {
  any odd: Int {
    every at, change in changes {
      is_loop(change, parsed) or (at == odd and adds_the_import(change, parsed))
    }
  }
}

// It begins with a line that gives the first and last lines that it replaces, and then the indent.
spec fn is_marked(change: Replacement, source: Str, parsed: Recording) -> Bool {
  first = line_numbers.line_at(source.bytes, change.start)
  last = line_numbers.line_at(source.bytes, change.end)
  any section in parsed.sections {
    is_within(change, section)
      and change.text.starts_with(
        "# Recorded lines {first}-{last}" + parsed.line_break + section.indent
      )
  }
}

// The import is the only change that replaces nothing.
spec fn are_marked(changes: [Replacement], source: Str, parsed: Recording) -> Bool {
  every change in changes {
    change.start == change.end or is_marked(change, source, parsed)
  }
}

// Works from the end, so that no replacement moves the bytes of the next.
spec fn spliced(source: [u8], replacements: [Replacement]) -> [u8] {
  last = replacements.last() else return source
  if not (last.start <= last.end <= source.size) { return [] }
  spliced(source[..last.start], replacements[..replacements.size - 1])
    + last.text.bytes
    + source[last.end..]
}

// The loops, and the import that those below it need, in order.
fn changes_to(
  source: Str,
  parsed: Recording,
  foldings: [Folded],
  with_marks: Bool,
) -> List<Replacement> {
  claim are_allowed(result, parsed)
  claim if with_marks { are_marked(result, source, parsed) }

  loops = loops_in(source, parsed, foldings, with_marks)
  var changes = loops.map(each => each.replacement)
  at = parsed.import_at else return changes
  first_below = changes.find_where(each => each.start >= at) else return changes
  below = loops[first_below..]
  names = match (any_calls(below, "enumerate"), any_calls(below, "range")) {
    (true, true) => "enumerate, range"
    (true, false) => "enumerate"
    (false, true) => "range"
    (false, false) => return changes
  }

  text = "from builtins import " + names + parsed.line_break
  changes.insert(first_below, Replacement { start: at, end: at, text })
  changes
}

fn any_calls(loops: [Loop], builtin: Str) -> Bool {
  loops.any(each => render.calls(each.code, builtin))
}

fn loops_in(source: Str, parsed: Recording, foldings: [Folded], with_marks: Bool) -> List<Loop> {
  claim every each in result { is_loop(each.replacement, parsed) }
  claim every each in result {
    if with_marks { is_marked(each.replacement, source, parsed) }
  }

  numbers = if with_marks { line_numbers.of(source) } else { List<Int>() }
  var loops = List<Loop>()
  for at, section in parsed.sections {
    for each in loops_in_section(source, section, foldings[at]) {
      loops.push(
        if with_marks { marked(each, numbers, parsed.line_break, section.indent) } else { each }
      )
    }
  }

  // The search leaves out the comments of --mark. It also takes all line breaks to be one size,
  // which a file with LF and CR LF doesn't have.
  loops.retain(each => each.replacement.saving() > 0)
  loops
}

// The comment takes the indent that's before the run, so the loop needs another.
fn marked(plain: Loop, numbers: [Int], line_break: Str, indent: Str) -> Loop {
  Replacement { start, end, text, blank_size } = plain.replacement
  comment = "# Recorded lines {numbers[start]}-{numbers[end]}"
  Loop {
    ..plain,
    replacement: Replacement { start, end, text: comment + line_break + indent + text, blank_size },
  }
}

fn loops_in_section(source: Str, section: Section, folded: Folded) -> List<Loop> {
  claim every each in result { is_within(each.replacement, section) }

  var loops = List<Loop>(), done = 0
  for part in folded.parts {
    first = done
    done += part.line_count
    if part.line_count > 1 {
      replacement = Replacement {
        start: section.lines[first].start,
        end: section.lines[done - 1].end,
        text: folded.style.text_of(part.code),
        blank_size: blank_size_in(source, section.lines[first..done], section.indent),
      }

      loops.push(Loop { replacement, code: part.code })
    }
  }

  loops
}

// Between two lines of a run are the first one's break, any blank lines, and the next one's indent.
fn blank_size_in(source: Str, run: [Line], indent: Str) -> Size {
  var size = 0
  for at in 1..run.size {
    gap = source[run[at - 1].end..run[at].start]
    size += gap.size - indent.size - if gap.starts_with("\r\n") { 2 } else { 1 }
  }

  size
}

fn splice(source: Str, replacements: [Replacement]) -> Text {
  proved require every each in replacements { each.start <= each.end }
  claim result.bytes == spliced(source.bytes, replacements)
  claim result.size <= source.size - replacements.sum(each => each.saving())

  var text = "", done = 0
  for at, replacement in replacements {
    invariant every end in done..=source.size {
      spliced(source.bytes[..end], replacements[..at]) == text.bytes + source.bytes[done..end]
    }

    invariant text.size <= done - replacements[..at].sum(each => each.saving())

    text.add(source[done..replacement.start])
    text.add(replacement.text)
    done = replacement.end
  }

  text + source[done..]
}

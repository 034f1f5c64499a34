// Turns what the search found into changes, each of which puts a loop in place of a run.
import ./change { Change, is_within }
import ./code { Code }
import ./line_numbers
import ./marks
import ./recording { Line, Recording, Section }
import ./sections { FoldedSection }

pub data Loop { change: Change, code: Code }

spec fn is_shorter(change: Change) -> Bool {
  change.start + change.text.size + change.blank_size < change.end
}

spec fn replaces_a_run(change: Change, parsed: Recording) -> Bool {
  any section in parsed.sections { is_within(change, section) }
}

pub spec fn is_loop(change: Change, parsed: Recording) -> Bool {
  is_shorter(change) and replaces_a_run(change, parsed)
}

// The outermost loops that save text, in order.
pub fn outermost(
  source: Str,
  parsed: Recording,
  folded: [FoldedSection],
  with_marks: Bool,
) -> List<Loop> {
  claim every each in result { is_loop(each.change, parsed) }
  claim every each in result {
    if with_marks { marks.is_marked(each.change, source, parsed) }
  }

  numbers = if with_marks { line_numbers.of(source) } else { List<Int>() }
  var loops = List<Loop>()
  for at, section in parsed.sections {
    for each in loops_in_section(source, section, folded[at]) {
      change = if with_marks {
        marks.marked(each.change, numbers, parsed.line_break, section.indent)
      } else {
        each.change
      }

      loops.push(Loop { ..each, change })
    }
  }

  // The search leaves out the comments of --mark. It also takes all line breaks to be one size,
  // which a file with LF and CR LF doesn't have.
  loops.retain(each => each.change.saving() > 0)
  loops
}

fn loops_in_section(source: Str, section: Section, folded: FoldedSection) -> List<Loop> {
  claim every each in result { is_within(each.change, section) }

  var loops = List<Loop>(), done = 0
  for part in folded.parts {
    first = done
    done += part.line_count
    if part.line_count > 1 {
      change = Change {
        start: section.lines[first].start,
        end: section.lines[done - 1].end,
        text: folded.style.text_of(part.code),
        blank_size: blank_size_in(source, section.lines[first..done], section.indent),
      }

      loops.push(Loop { change, code: part.code })
    }
  }

  loops
}

// Between two lines of a run are the first one's break, any blank lines, and the next one's indent.
fn blank_size_in(source: Str, run: [Line], indent: Str) -> Size {
  var size = 0
  for at in 1..run.size {
    gap = source[run[at - 1].end..run[at].start]
    size += gap.size - indent.size - if gap.starts_with("\r\n") { 2 } else { 1 }
  }

  size
}

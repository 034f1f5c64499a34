// The comments of --mark, which give the recorded lines that each outermost loop replaces.
import ./change { Change, is_within }
import ./line_numbers
import ./recording { Recording }

// It begins with a line that gives the first and last lines that it replaces, and then the indent.
pub spec fn is_marked(change: Change, source: Str, parsed: Recording) -> Bool {
  first = line_numbers.line_at(source.bytes, change.start)
  last = line_numbers.line_at(source.bytes, change.end)
  any section in parsed.sections {
    is_within(change, section)
      and change.text.starts_with(
        "# Recorded lines {first}-{last}" + parsed.line_break + section.indent
      )
  }
}

// The import is the only change that replaces nothing.
pub spec fn are_marked(changes: [Change], source: Str, parsed: Recording) -> Bool {
  every change in changes {
    change.start == change.end or is_marked(change, source, parsed)
  }
}

// `numbers` has each byte's line. The comment takes the indent that's before the run, so the loop
// needs another.
pub fn marked(plain: Change, numbers: [Int], line_break: Str, indent: Str) -> Change {
  comment = "# Recorded lines {numbers[plain.start]}-{numbers[plain.end]}"
  Change { ..plain, text: comment + line_break + indent + plain.text }
}

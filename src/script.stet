// Turns a recording into a folded script: searches it, chooses the best script, and has that
// checked.
import ./builtins_import
import ./change { Change, splice, spliced }
import ./loops
import ./marks
import ./recording { Parser, Recording }
import ./sections { FoldedSection }
import ./unroller { Unroller }

// Only a bug in this program can cause this.
pub data UnrollsDifferently {}

pub fn fold(source: Str, with_names: Bool = false, with_marks: Bool = false) -> Text {
  claim if succeeds {
    Unroller.compare(result, source, with_names, with_marks) returned :same
  }

  // The script is shorter than the recording, or else is the recording.
  claim if succeeds { result.size < source.size or result == source }

  // It's the recording with some runs replaced, each by shorter text, and maybe one import added.
  // Every other byte is kept. With --mark, each run's new text begins by giving the run's lines.
  claim if succeeds {
    any Parser.parse(_, _) returned parsed {
      any changes: [Change] {
        result.bytes == spliced(source.bytes, changes)
          and are_allowed(changes, parsed)
          and if with_marks { marks.are_marked(changes, source, parsed) }
      }
    }
  }

  // With --names, the script is shorter than the one without it, or else is that one.
  claim if succeeds {
    any Parser.parse(_, _) returned parsed {
      plain = script_of(source, parsed, sections.plain_search(parsed).folded, with_marks)
      result == plain.text or (with_names and result.size < plain.text.size)
    }
  }

  // The script doesn't depend on how fast the machine is.
  claim never uses Clock

  // Only the parser and the final check can refuse a recording.
  claim if Parser.parse returned _ and Unroller.compare returned :same { succeeds }
  claim Parser.parse(source, with_names) called
  claim after Parser.parse(_, _) returned _ { Unroller.compare called }

  parsed = Parser.parse(source, with_names)
  plain = sections.plain_search(parsed)
  var best = script_of(source, parsed, plain.folded, with_marks)
  if with_names {
    // Shorter loops may need a longer import, or more comments.
    named = script_of(source, parsed, sections.named_search(parsed, plain), with_marks)
    if named.beats(best) { best = named }
  }

  folded = take best.text
  if Unroller.compare(folded, source, with_names, with_marks) is not :same {
    fail UnrollsDifferently {}
  }

  folded
}

data Script { text: Text, saving: Int }

// Neither test implies the other, since a dropped blank line shortens the text but saves nothing.
// By size alone, blank lines could pay for the loops of --names. By saving alone, those could
// lengthen the script, if the plain loops drop more blank lines.
fn Script.beats(self, other: Script) -> Bool {
  @text.size < other.text.size and @saving > other.saving
}

fn script_of(source: Str, parsed: Recording, folded: [FoldedSection], with_marks: Bool) -> Script {
  claim result.text.size < source.size or result.text == source
  claim any changes: [Change] {
    result.text.bytes == spliced(source.bytes, changes)
      and are_allowed(changes, parsed)
      and if with_marks { marks.are_marked(changes, source, parsed) }
  }

  var changes = changes_to(source, parsed, folded, with_marks)

  // The import may cost more than the loops save.
  saving = changes.sum(each => each.saving())
  if saving <= 0 { changes = [] }
  Script { text: splice(source, changes), saving: max(saving, 0) }
}

// All are loops, except that one may add the import.
spec fn are_allowed(changes: [Change], parsed: Recording) -> Bool {
  any odd: Int {
    every at, change in changes {
      loops.is_loop(change, parsed)
        or (at == odd and builtins_import.adds_the_import(change, parsed))
    }
  }
}

// The loops, and the import that those below it need, in order.
fn changes_to(
  source: Str,
  parsed: Recording,
  folded: [FoldedSection],
  with_marks: Bool,
) -> List<Change> {
  claim are_allowed(result, parsed)
  claim if with_marks { marks.are_marked(result, source, parsed) }

  found = loops.outermost(source, parsed, folded, with_marks)
  var changes = found.map(each => each.change)
  if builtins_import.needed_by(found, parsed) is some(line) {
    changes.insert(changes.count(each => each.start < line.start), line)
  }

  changes
}

// A change to some of the recording's bytes, and the text that a list of them gives.
import ./recording { Section }

// New text for the bytes `start..end`. Of those, `blank_size` are blank lines, which don't count as
// text saved.
pub data Change { start: Size, end: Size, text: Text, blank_size: Size = 0 }

pub fn Change.saving(self) -> Int { @end - @start - @blank_size - @text.size }

// It begins and ends with lines of this section.
pub spec fn is_within(change: Change, section: Section) -> Bool {
  (any line in section.lines { line.start == change.start })
    and any line in section.lines { line.end == change.end }
}

// Works from the end, so that no change moves the bytes of the next.
pub spec fn spliced(source: [u8], changes: [Change]) -> [u8] {
  last = changes.last() else return source
  if not (last.start <= last.end <= source.size) { return [] }
  spliced(source[..last.start], changes[..changes.size - 1]) + last.text.bytes + source[last.end..]
}

pub fn splice(source: Str, changes: [Change]) -> Text {
  proved require every each in changes { each.start <= each.end }
  claim result.bytes == spliced(source.bytes, changes)
  claim result.size <= source.size - changes.sum(each => each.saving())

  var text = "", done = 0
  for at, change in changes {
    invariant every end in done..=source.size {
      spliced(source.bytes[..end], changes[..at]) == text.bytes + source.bytes[done..end]
    }

    text.add(source[done..change.start])
    text.add(change.text)
    done = change.end
  }

  text + source[done..]
}

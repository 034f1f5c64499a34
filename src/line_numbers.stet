// Numbers a text's lines as an editor shows them.

// Lines are counted from 1. Each LF ends one, and so does each CR that has no LF after it.
pub spec fn line_at(text: [u8], offset: Int) -> Int {
  if not (0 < offset <= text.size) { return 1 }
  follows_break = match text[offset - 1] {
    '\n' => true
    '\r' => offset == text.size or text[offset] != '\n'
    else => false
  }

  line_at(text, offset - 1) + if follows_break { 1 } else { 0 }
}

// The line that each byte is on, and then the one on which the text ends.
pub fn of(text: [u8]) -> List<Int> {
  claim result.size == text.size + 1
  claim every offset, number in result { number == line_at(text, offset) }

  var numbers: List<Int> = [1]
  for at, byte in text {
    ends_line = byte == '\n' or (byte == '\r' and text.get(at + 1) != '\n')
    numbers.push(numbers[at] + if ends_line { 1 } else { 0 })
  }

  numbers
}

expect of("a\n\nb") == [1, 1, 2, 3, 3]
expect of("\r\n\r\r\n") == [1, 1, 2, 3, 3, 4]
expect of("\u{c}\u{2028}").last() == 1

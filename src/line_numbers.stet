// Numbers a text's lines as an editor shows them.

// The line that each byte is on, and then the one on which the text ends.
pub fn of(text: [u8]) -> List<Int> {
  var numbers: List<Int> = [1]
  for at, byte in text {
    ends_line = byte == '\n' or (byte == '\r' and text.get(at + 1) != '\n')
    numbers.push(numbers[at] + if ends_line { 1 } else { 0 })
  }

  numbers
}

expect of("a\n\nb") == [1, 1, 2, 3, 3]
expect of("\r\n\r\r\n") == [1, 1, 2, 3, 3, 4]
expect of("\u{c}\u{2028}").last() == 1

// Decides how many zeros go before the numbers in a string.

// The widths that some numbers can be padded to, as in `:04d`, and come out as they were recorded.
pub data Padding { least: Size, most: Size } where least <= most

spec fn allows(padding: Padding, width: Size) -> Bool { padding.least <= width <= padding.most }

// For a number of `digit_count` digits, which was recorded with zeros before it to fill `size`.
pub fn Padding.of(digit_count: Size, size: Size) -> Padding {
  require digit_count <= size
  claim every width: Size { allows(result, width) == (max(width, digit_count) == size) }

  Padding { least: if digit_count < size { size } else { 0 }, most: size }
}

pub fn Padding.shared_with(self, other: Padding) -> Padding? {
  // It has just the widths that suit both, so its least is 0 unless one of them needs zeros.
  claim every width: Size {
    (result is some(both) and allows(both, width)) == (allows(self, width) and allows(other, width))
  }

  (least, most) = (max(@least, other.least), min(@most, other.most))
  if least <= most { Padding { least, most } } else { none }
}

test "repeats are found inside repeats" {
  expect find("xaabaaba".bytes) == [
    Repeat { start: 1, end: 3, period: 1 },
    Repeat { start: 4, end: 6, period: 1 },
    Repeat { start: 1, end: 8, period: 3 },
  ]
  expect find(each("", "a", "abc").bytes) == []
}

fn has_period(items: [Bool], period: Size) -> Bool {
  every at in period..items.size { items[at] == items[at - period] }
}

test "matches trying every range" (items: List<Bool>) {
  var expected = List<Repeat>()
  for period in 1..=items.size {
    for start in 0..items.size {
      for end in start + 2 * period..=items.size {
        if not has_period(items[start..end], period) { break }
        can_grow = (start > 0 and has_period(items[start - 1..end], period))
          or (end < items.size and has_period(items[start..end + 1], period))
        has_shorter = any shorter in 1..period { has_period(items[start..end], shorter) }
        if not can_grow and not has_shorter { expected.push(Repeat { start, end, period }) }
      }
    }
  }

  expect find(items) == expected
}

test "a long run takes little time" {
  expect find(("x" + "a".repeat(300_000)).bytes) == [Repeat { start: 1, end: 300_001, period: 1 }]
}

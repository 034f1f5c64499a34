test "runs with the most rounds get room first, and the order is kept" {
  (long, many, short) = (
    Run { start: 0, period: 10, rounds: 2 },
    Run { start: 0, period: 4, rounds: 5 },
    Run { start: 3, period: 2, rounds: 2 },
  )

  expect affordable([long, many, short], 16) == [long, many, short]
  expect affordable([long, many, short], 15) == [long, many]
  expect affordable([long, many, short], 13) == [many, short]
}

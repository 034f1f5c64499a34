fn ints(values: [Units]) -> List<Number> { values.map(units => Number { units, places: 0 }) }
fn float(units: Units, places: Size) -> Number { Number { units, places } }

test "steady integers become a counter" {
  expect Counter.fit(ints([10, 7, 4, 1, -2])) == Counter { start: 10, step: -3, places: 0 }
  expect Counter.fit(ints([10, 7])) is none
}

test "one wrong step spoils it, wherever it is" {
  var numbers = ints([0, 10, 20, 30, 40])
  numbers[each(0..5)].units += 1
  expect Counter.fit(numbers) is none
}

test "floats fit by their decimal digits" {
  quarters = [float(5, 1), float(75, 2), float(10, 1)]
  expect Counter.fit(quarters) == Counter { start: 50, step: 25, places: 2 }
  expect Counter.fit([float(1, 1), float(2, 1), float(30000000000000004, 17)]) is none
}

test "ints and floats don't share a counter" {
  expect Counter.fit(ints([1]) + [float(15, 1), float(20, 1)]) is none
}

test "extreme numbers don't overflow" {
  most = 999_999_999_999_999_999
  expect Counter.fit(ints([-most, 0, most])) == Counter { start: -most, step: most, places: 0 }
  expect Counter.fit(ints([-most, most, -most])) is none
  expect Counter.fit([float(1, 300), float(1, 1), float(2, 1)]) is none
}

test "equal steps compare equal, however their ends are written" {
  expect step_between(float(25, 2), float(75, 2)) == float(5, 1)
  expect step_between(float(5, 1), float(10, 1)) == float(5, 1)
}

// Decides whether some numbers advance steadily.
import ./recording { Number, Units }

// Any two numbers would fit, so it takes three to show that they advance steadily.
pub const min_steady_count = 3

// Its value in round i is `(start + step * i) / 10^places`. Python rounds that division just as it
// rounds a literal, so a float comes out exactly as recorded, where `0.1 * i` would drift.
pub data Counter { start: Units, step: Units, places: Size }

// The counter gives exactly this number in this round, and an int only for an int.
spec fn gives(counter: Counter, round: Int, number: Number) -> Bool {
  number.places <= counter.places
    and (number.places == 0) == (counter.places == 0)
    and counter.start + counter.step * round
      == number.units * 10.power(counter.places - number.places)
}

pub fn Counter.fit(numbers: [Number]) -> Counter? {
  // Every step fits.
  claim if result is some(counter) {
    every round, number in numbers { gives(counter, round, number) }
  }

  // Steady integers are never missed.
  claim if numbers.size >= 3 and are_steady_integers(numbers) { result is not none }

  if numbers.size < min_steady_count { return none }
  places = try numbers.map(number => number.places).max()
  start = try units_at(numbers[0], places)
  second = try units_at(numbers[1], places)
  step = try Units.of(second - start)
  for round, number in numbers {
    units = try units_at(number, places)
    if i128(units) != i128(start) + i128(step) * i128(round) { return none }
  }

  Counter { start, step, places }
}

spec fn are_steady_integers(numbers: [Number]) -> Bool {
  numbers.size >= 2 and every round, number in numbers {
    number.places == 0
      and number.units == numbers[0].units + (numbers[1].units - numbers[0].units) * round
  }
}

// Returns none if the number would be too long, or would turn from an int into a float.
fn units_at(number: Number, places: Size) -> Units? {
  if number.places == places { return number.units }
  if number.places == 0 { return none }
  shifted(number.units, places - number.places)
}

// Adds zeros to the end of a number.
pub fn shifted(units: Units, zeros: Int) -> Units? {
  Units.of(try units.checked_mul(try 10.checked_pow(zeros)))
}

// The step from one number to the next, with no trailing zeros, so that equal steps compare equal.
pub fn step_between(first: Number, second: Number) -> Number? {
  var places = max(first.places, second.places)
  var units = (try units_at(second, places)) - (try units_at(first, places))
  while places > 1 and units % 10 == 0 {
    units /= 10
    places -= 1
  }

  Number { units: try Units.of(units), places }
}

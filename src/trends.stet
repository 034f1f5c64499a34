// Follows each value of a run from round to round.
import ./code { Code }
import ./counter
import ./recording { Number }
import ./repeats { Repeat }
import ./roll
import ./runs { Run }

// How far each number in a value moved since the last round.
type Step = List<Number>

// The history of one value that isn't constant.
pub type Trend {
  values: List<Code>,
  steps: List<Step?>,       // From each round to the next, or none if more than numbers changed.
  steady_from: List<Size>,  // For each round, where the equal steps that lead to it began.
  width_before: List<Int>,  // The running total of the values' widths.
  // If any value is numbered text, these have where the like strings that lead to each round began,
  // and the running total of the widths of just the numbers that change.
  alike_from: List<Size> = [],
  digits_before: List<Int> = [],
}

pub fn of_run(items: [Code], run: Run) -> List<Trend> {
  var found = List<Trend>()
  for at in run.start..run.start + run.period {
    collect(List.filled_by(run.rounds, round => items[at + round * run.period]), edit found)
  }

  found
}

// Cuts a run into the pieces that need no table, and leaves out the rest.
pub fn steady_pieces(items: [Code], run: Run) -> List<Run> {
  if run.rounds < counter.min_steady_count { return [] }
  values = of_run(items, run)
  var pieces = List<Run>(), start = 0
  while start < run.rounds {
    var end = start + 1
    while end < run.rounds and values.all(value => value.steady_from[end] <= start) { end += 1 }
    if end - start < counter.min_steady_count {
      start += 1
    } else {
      pieces.push(Run { ..run, start: run.start + start * run.period, rounds: end - start })
      start = end
    }
  }

  pieces
}

fn collect(take column: List<Code>, edit found: List<Trend>) {
  if roll.is_constant(column) { return }
  if not roll.has_matching_parts(column) { return found.push(Trend(column)) }
  for at in 0..column[0].children.size { collect(roll.parts_at(column, at), edit found) }
}

fn Trend.new(take values: List<Code>) -> Trend {
  steps = List.filled_by(values.size - 1, round => step_between(values[round], values[round + 1]))
  var steady_from: List<Size> = [0], width_before: List<Int> = [0]
  for round, step in steps {
    continues = round > 0 and steps[round - 1] == step
    steady_from.push(
      if step is none { round + 1 } else if continues { steady_from[round] } else { round }
    )
  }

  for round, value in values { width_before.push(width_before[round] + value.width) }
  var trend = Trend { values, steps, steady_from, width_before }
  if trend.values.any(value => value.form is :numbered_text(_, _)) { trend.follow_text() }
  trend
}

fn Trend.follow_text(edit self) {
  @digits_before.push(0)
  for round, value in @values {
    is_alike = round > 0 and are_like_strings(@values[round - 1], value)
    @alike_from.push(if is_alike { @alike_from[round - 1] } else { round })
    var width = 0
    for at, number in value.children {
      if not (is_alike and code.same(@values[round - 1].children[at], number)) {
        width += number.width
      }
    }

    @digits_before.push(@digits_before[round] + width)
  }
}

fn are_like_strings(first: Code, second: Code) -> Bool {
  first.form is :numbered_text(_, _) and code.same_form(first, second)
}

fn step_between(first: Code, second: Code) -> Step? {
  if first.number() is some(number) {
    return [try counter.step_between(number, try second.number())]
  }

  if not code.same_form(first, second) { return none }
  var step: Step = []
  for at, child in first.children { step.append(try step_between(child, second.children[at])) }
  step
}

// How many counters the value needs in the rounds `start..end`, or none if it needs a table.
pub fn Trend.counter_count(self, start: Size, end: Size) -> Int? {
  require end - start >= 2

  if @steady_from[end - 1] > start { return none }
  count = (try @steps[start]).count(moved => moved.units != 0)
  if count > 0 and end - start < counter.min_steady_count { none } else { count }
}

// About how many bytes the first `count` of the rounds `start..end` take in a table of them all.
pub fn Trend.width(self, start: Size, end: Size, count: Size) -> Int {
  if @alike_from.get(end - 1) is some(from) and from <= start {
    return @digits_before[start + count] - @digits_before[start]
  }

  @width_before[start + count] - @width_before[start]
}

// The cycles of each of a run's values, and of all of them together.
pub fn cycles_in(values: [Trend]) -> List<Repeat> {
  values.flat_map(value => value.cycles()) + joint_cycles(values)
}

// The longer rhythms in a value, counted in rounds, as when the dabs of a grid start a new row.
fn Trend.cycles(self) -> List<Repeat> {
  // The values may come again, as in 0 5 9 0 5 9.
  var found = repeats.find(@values.map(atoms_in))

  // Or strings may come again with other numbers, as in left_7 right_2 left_9 right_4.
  if not @alike_from.is_empty() { found.append(repeats.find(@values.map(without_numbers))) }

  // Or else several steady values may take turns, as in 49 51 48 52 47 53.
  found.append(repeats.find_where(@values.size, 2, (at, period) => {
    middle = @values[at + period]
    step_between(@values[at], middle) is some(step)
      and step_between(middle, @values[at + 2 * period]) == step
  }))

  // Or else the step may change at regular intervals, as in 0 1 2 70 72 74 31 32 33.
  is_steady = List.filled_by(@steps.size - 1, at => @steady_from[at + 2] <= at)
  for repeat in repeats.find(is_steady) {
    inside = is_steady[repeat.start..repeat.end]
    first = inside.find(true) else continue
    last = inside.find_last_where(each => each) else continue
    (start, end) = (repeat.start + first, repeat.start + last + 3)
    if end - start >= 2 * repeat.period { found.push(Repeat { start, end, period: repeat.period }) }
  }

  found.filter(repeat => repeat.period > 1)
}

// Where all the values go through their steps again, as cycles of 3 and 4 rounds do after 12.
fn joint_cycles(values: [Trend]) -> List<Repeat> {
  if values.size < 2 { return [] }
  moves = List.filled_by(values[0].steps.size, round => values.map(value => value.move_from(round)))
  repeats.find(moves)
    .filter(repeat => repeat.period > 1)
    .map(repeat => Repeat { ..repeat, end: repeat.end + 1 })
}

// The step to the next round, or else the value itself.
fn Trend.move_from(self, round: Size) -> (Step?, List<Text>) {
  if @steps[round] is some(step) { (step, []) } else { (none, atoms_in(@values[round])) }
}

fn without_numbers(value: Code) -> List<Text> {
  if value.form is :numbered_text(wording, _) { wording.pieces } else { atoms_in(value) }
}

fn atoms_in(value: Code) -> List<Text> {
  if value.spelling() is some(text) { [text] } else { value.children.flat_map(atoms_in) }
}

// Cuts a long run where its values change their ways, as when one row of dabs ends and another
// begins. Rolling every possible piece would take cubic time, so this estimates their sizes.
import ./counter
import ./roll
import ./runs { Run }
import ./trends { Trend }

// This is on the low side, so that a doubtful piece gets measured.
const header_size = "for a in []:\n".size

// The best way found to write the rounds before some point. `loop_start` is where the loop that
// ends there begins, if there is one.
data Prefix { size: Int, loop_start: Size? }

// `round_sizes` has the size of each round's text as it stands.
pub fn pieces_of(run: Run, round_sizes: [Int], values: [Trend]) -> List<Run> {
  var prefixes: List<Prefix> = [Prefix { size: 0, loop_start: none }], starts = List<Size>()
  for end in 1..=run.rounds {
    if end >= 2 { starts.push(end - 2) }
    var best = Prefix { size: prefixes[end - 1].size + round_sizes[end - 1], loop_start: none }
    for start in starts {
      size = prefixes[start].size
        + header_size
        + round_sizes[start]
        + added_to_body(values, start, end)
        + table_size(values, start, end)
      if size < best.size { best = Prefix { size, loop_start: start } }
    }

    // Once a loop's table alone costs this much, starting a new loop here is at least as good.
    starts.retain(
      start => prefixes[start].size + table_size(values, start, end) < best.size
        or end - start < counter.min_steady_count
    )
    prefixes.push(best)
  }

  trace_back(run, prefixes)
}

// What the first round gains or loses as its values turn into counters and names.
fn added_to_body(values: [Trend], start: Size, end: Size) -> Int {
  values.sum(value => match value.counter_count(start, end) {
    some(count) => count * " + 5 * i".size
    none => roll.name_width - value.width(start, start + 1)
  })
}

fn table_size(values: [Trend], start: Size, end: Size) -> Int {
  var size = 0, columns = 0
  for value in values {
    if value.counter_count(start, end) is none {
      size += value.width(start, end)
      columns += 1
    }
  }

  if columns > 1 { size + "()".size * (end - start) } else { size }
}

fn trace_back(run: Run, prefixes: [Prefix]) -> List<Run> {
  var pieces = List<Run>(), end = run.rounds
  while end > 0 {
    if prefixes[end].loop_start is some(start) {
      pieces.push(Run {
        start: run.start + start * run.period,
        period: run.period,
        rounds: end - start,
      })

      end = start
    } else {
      end -= 1
    }
  }

  pieces.reversed()
}

// Cuts a long run where its values change their ways, as when one row of dabs ends and another
// begins. Rolling every possible piece would take cubic time, so this estimates their sizes.
import ./counter
import ./effort { Effort }
import ./roll
import ./runs { Run }
import ./trends { Trend }

// This is on the low side, so that a doubtful piece gets measured.
const header_size = "for a in []:\n".size

// A nested loop over the rounds `start..end`, which the pieces may leave room for.
pub data Measured { start: Size, end: Size, size: Int }

// The best way found to write the rounds before some point. It adds to the prefix `previous`.
data Prefix { size: Int, previous: Size, adds_piece: Bool = false }

// `round_sizes` has the size of each round's text as it stands.
pub fn pieces_of(
  run: Run,
  round_sizes: [Int],
  values: [Trend],
  nested: [Measured],
  edit effort: Effort,
) -> List<Run> {
  nested_by_end = nested.group_by(each => each.end)

  // Values that are steady all along add the same to any piece that can count, and need no table.
  var all = List<read Trend>(), unsteady = List<read Trend>()
  for value in values {
    all.push(value)
    if value.counter_count(0, run.rounds) is none { unsteady.push(value) }
  }

  steady_size = added_to_body(all, 0, run.rounds) - added_to_body(unsteady, 0, run.rounds)
  var prefixes: List<Prefix> = [Prefix { size: 0, previous: 0 }], starts = List<Size>()
  for end in 1..=run.rounds {
    if end >= 2 { starts.push(end - 2) }
    var best = Prefix { size: prefixes[end - 1].size + round_sizes[end - 1], previous: end - 1 }
    for measured in nested_by_end.get(end) else [] {
      size = prefixes[measured.start].size + measured.size
      if size < best.size { best = Prefix { size, previous: measured.start } }
    }

    effort.spend_on_estimates(starts.size * unsteady.size)
    for start in starts {
      values_size = if end - start < counter.min_steady_count {
        added_to_body(all, start, end) + table_size(all, start, end)
      } else {
        steady_size + added_to_body(unsteady, start, end) + table_size(unsteady, start, end)
      }

      size = prefixes[start].size + header_size + round_sizes[start] + values_size
      if size < best.size { best = Prefix { size, previous: start, adds_piece: true } }
    }

    // Once a loop's table alone costs this much, starting a new loop here is at least as good.
    starts.retain(
      start => prefixes[start].size + table_size(unsteady, start, end) < best.size
        or end - start < counter.min_steady_count
    )
    prefixes.push(best)
  }

  trace_back(run, prefixes)
}

// What the first round gains or loses as its values turn into counters and names.
fn added_to_body(values: [read Trend], start: Size, end: Size) -> Int {
  values.sum(value => match value.counter_count(start, end) {
    some(count) => count * " + 5 * i".size
    none => roll.name_width - value.width(start, end, 1)
  })
}

fn table_size(values: [read Trend], start: Size, end: Size) -> Int {
  var size = 0, columns = 0
  for value in values {
    if value.counter_count(start, end) is none {
      size += value.width(start, end, end - start)
      columns += 1
    }
  }

  if columns > 1 { size + "()".size * (end - start) } else { size }
}

fn trace_back(run: Run, prefixes: [Prefix]) -> List<Run> {
  var pieces = List<Run>(), end = run.rounds
  while end > 0 {
    start = prefixes[end].previous
    if prefixes[end].adds_piece {
      pieces.push(Run {
        start: run.start + start * run.period,
        period: run.period,
        rounds: end - start,
      })
    }

    end = start
  }

  pieces.reversed()
}

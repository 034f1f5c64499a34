// Suggests the runs that are worth trying as loops. A poor suggestion only wastes time, since each
// is then rolled and measured.
import ./repeats { Repeat }

const max_stray_items = 3

// In a repeat of up to this many items, every run is tried.
const short_repeat_size = 10

// `rounds` rounds of `period` items each.
pub data Run { start: Size, period: Size, rounds: Size } where period > 0 and rounds >= 2

pub fn Run.end(self) -> Size { @start + @period * @rounds }

pub fn Run.round_at(self, item: Size) -> Size { (item - @start) / @period }

// Takes a run that's counted in this one's rounds, and counts it in items.
pub fn Run.regrouped(self, outer: Run) -> Run {
  Run {
    start: @start + outer.start * @period,
    period: outer.period * @period,
    rounds: outer.rounds,
  }
}

pub fn is_short(repeat: Repeat) -> Bool { repeat.end - repeat.start <= short_repeat_size }

// The repeat's longest runs, one for each place where a round might begin. Lines just outside the
// real rounds can look like part of one, but seldom more than a few.
pub fn longest_in(repeat: Repeat) -> List<Run> {
  var found = List<Run>()
  for skipped in 0..repeat.period {
    size = repeat.end - repeat.start - skipped
    if size >= 2 * repeat.period and min(skipped, size % repeat.period) <= max_stray_items {
      found.push(Run {
        start: repeat.start + skipped,
        period: repeat.period,
        rounds: size / repeat.period,
      })
    }
  }

  found
}

// Keeps as many runs as `budget` has room for the first rounds of, in their order. Those with the
// most rounds get room first, since they can save the most for their size.
pub fn affordable(suggested: [Run], budget: Int) -> List<Run> {
  var left = budget, kept = Set<Run>()
  for run in suggested.sorted_by(run => (-run.rounds, -run.period)) {
    if run.period > left { continue }
    left -= run.period
    kept.add(run)
  }

  suggested.filter(run => kept.has(run))
}

spec fn is_inside(run: Run, repeat: Repeat) -> Bool {
  run.period % repeat.period == 0
    and repeat.start <= run.start
    and run.start + run.period * run.rounds <= repeat.end
}

pub fn all_in(repeat: Repeat) -> List<Run> {
  // No run is left out.
  claim every run: Run {
    if is_inside(run, repeat) { result.has(run) }
  }

  var found = List<Run>()
  for period in 1..(repeat.end - repeat.start) / 2 + 1 {
    invariant every run: Run {
      if is_inside(run, repeat) and run.period < period { found.has(run) }
    }

    if period % repeat.period == 0 { found.append(all_with_period(repeat, period)) }
  }

  found
}

fn all_with_period(repeat: Repeat, period: Size) -> List<Run> {
  require period > 0
  claim every run: Run {
    if is_inside(run, repeat) and run.period == period { result.has(run) }
  }

  var found = List<Run>()
  for start in repeat.start..repeat.end {
    invariant every run: Run {
      if is_inside(run, repeat) and run.period == period and run.start < start { found.has(run) }
    }

    most = (repeat.end - start) / period
    here = List.filled_by(max(most - 1, 0), at => Run { start, period, rounds: at + 2 })
    prove every run: Run {
      if is_inside(run, repeat) and run.period == period and run.start == start {
        run.rounds <= most and here[run.rounds - 2] == run
      }
    }

    found.append(here)
  }

  found
}

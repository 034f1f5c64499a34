// Suggests the runs that are worth trying as loops. A poor suggestion only wastes time, since each
// is then rolled and measured.
import ./repeats { Repeat }

const max_stray_items = 3

// `rounds` rounds of `period` items each.
pub data Run { start: Size, period: Size, rounds: Size } where period > 0 and rounds >= 2

pub fn Run.end(self) -> Size { @start + @period * @rounds }

pub fn Run.round_at(self, item: Size) -> Size { (item - @start) / @period }

// Takes a run that's counted in this one's rounds, and counts it in items.
pub fn Run.regrouped(self, outer: Run) -> Run {
  Run {
    start: @start + outer.start * @period,
    period: outer.period * @period,
    rounds: outer.rounds,
  }
}

// The repeat's longest runs, one for each place where a round might begin. Lines just outside the
// real rounds can look like part of one, but seldom more than a few.
pub fn longest_in(repeat: Repeat) -> List<Run> {
  var found = List<Run>()
  for skipped in 0..repeat.period {
    size = repeat.end - repeat.start - skipped
    if size >= 2 * repeat.period and min(skipped, size % repeat.period) <= max_stray_items {
      found.push(Run {
        start: repeat.start + skipped,
        period: repeat.period,
        rounds: size / repeat.period,
      })
    }
  }

  found
}

pub fn all_in(repeat: Repeat) -> List<Run> {
  var found = List<Run>()
  for period in repeat.period..=(repeat.end - repeat.start) / 2 by repeat.period {
    for start in repeat.start..repeat.end {
      for rounds in 2..=(repeat.end - start) / period { found.push(Run { start, period, rounds }) }
    }
  }

  found
}

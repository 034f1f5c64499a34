// Suggests the runs that are worth trying as loops. A poor suggestion only wastes time, since each
// is then rolled and measured.
import ./repeats { Repeat }

// `rounds` rounds of `period` items each.
pub data Run { start: Size, period: Size, rounds: Size } where period > 0 and rounds >= 2

pub fn Run.end(self) -> Size { @start + @period * @rounds }

// The longest run from the repeat's start.
pub fn whole(repeat: Repeat) -> Run {
  Run {
    start: repeat.start,
    period: repeat.period,
    rounds: (repeat.end - repeat.start) / repeat.period,
  }
}

pub fn all_in(repeat: Repeat) -> List<Run> {
  var found = List<Run>()
  for period in repeat.period..=(repeat.end - repeat.start) / 2 by repeat.period {
    for start in repeat.start..repeat.end {
      for rounds in 2..=(repeat.end - start) / period { found.push(Run { start, period, rounds }) }
    }
  }

  found
}

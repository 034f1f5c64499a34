// Limits how long the search takes. Work is counted by the code that it goes through, and never by
// the clock, so a recording gets the same script on any machine. A unit is roughly a nanosecond's.
import ./code { Code }

const base_allowance = 14_000_000_000
const allowance_per_line = 250_000

// Python's parsing and the final check take this much for each node, which the search has to spare.
const reading_cost = 40_000

const base_reserve = 4_000_000_000
const reserve_per_node = 5_000

// The work that each job takes, for a node of the code.
pub table Job     | cost: Int {
  rolling         | 100
  splitting       | 100
  finding_repeats | 800
  finding_cycles  | 800
}

// Starting a job takes as much as this many nodes.
const start_weight = 20

// The work of judging one value, for one piece of a run.
const estimate_cost = 50

// The search tries everything until the allowance is spent, and then less until the reserve is too.
// After that, it only rolls the runs whose lines repeat. All of a recording's sections share one.
pub type Effort { allowance: Int, reserve: Int, spent: Int = 0 }

pub fn Effort.new(allowance: Int, reserve: Int) -> Effort { Effort { allowance, reserve } }

pub fn Effort.for_lines(lines: [Code]) -> Effort {
  weight = weight_of(lines)
  allowance = base_allowance + allowance_per_line * lines.size - reading_cost * weight
  Effort(max(allowance, 0), base_reserve + reserve_per_node * weight)
}

// It has what's left of the allowance, and at least enough for the short runs.
pub fn Effort.for_second_search(self) -> Effort {
  Effort(max(@allowance - @spent, @reserve / 4), @reserve)
}

fn weight_of(items: [Code]) -> Int { items.size + items.sum(item => item.weight) }

pub fn Effort.spend(edit self, job: Job, items: [Code]) {
  @spent += job.cost * (start_weight + weight_of(items))
}

pub fn Effort.spend_on_estimates(edit self, count: Int) { @spent += estimate_cost * count }

// Folding a loop's body before judging the loop costs by far the most, so it's the first to go.
pub fn Effort.can_look_ahead(self) -> Bool { @spent < @allowance }

pub fn Effort.is_exhausted(self) -> Bool { @spent >= @allowance + @reserve }

// Like `List.filled_by`, but begins with the lowest ranks, so that the effort goes to those first.
pub fn filled_by_rank<T>(ranks: [Int], item_at: fn(Size) -> T) -> List<T> {
  var done = List<(Size, T)>(), items = List<T>()
  for at in List.filled_by(ranks.size, at => at).sorted_by(at => ranks[at]) {
    done.push((at, item_at(at)))
  }

  done.sort_by(each => each.0)
  for (_, item) in take done { items.push(item) }
  items
}

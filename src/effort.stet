// Limits how long the search takes. Work is counted by the code that it goes through, and never by
// the clock, so a recording gets the same script on any machine. A unit is roughly a nanosecond's.
//
// There are two limits, and neither would do alone. `body_budget` is for one run, and holds from
// the start, so that a run with cycles at every scale tries just its best ones. But each body
// that's tried has runs with budgets of their own, so that work multiplies. An `Effort` limits the
// total.
import ./code { Code }
import ./runs { Run }

const body_budget_per_item = 2
const spare_body_budget = 1500

// How many items the bodies that are tried within one run may have in all.
pub fn body_budget(run: Run) -> Int {
  body_budget_per_item * (run.end() - run.start) + spare_body_budget
}

const base_allowance = 14_000_000_000
const allowance_per_line = 250_000

// Python's parsing and the final check take this much for each node, which the search has to spare.
const reading_cost = 40_000

const base_reserve = 4_000_000_000
const reserve_per_node = 5_000

// The work that each job takes, for a node of the code.
pub table Job     | cost: Int {
  rolling         | 100
  splitting       | 100
  finding_repeats | 800
  finding_cycles  | 800
}

// Starting a job takes as much as this many nodes.
const start_weight = 20

// The work of judging one value, for one piece of a run.
const estimate_cost = 50

// The search tries everything until the allowance is spent, and then less until the reserve is too.
// After that, it only rolls the runs whose lines repeat. All of a recording's sections share one.
pub type Effort { allowance: Int, reserve: Int, spent: Int = 0 }

pub fn Effort.new(allowance: Int, reserve: Int) -> Effort { Effort { allowance, reserve } }

pub fn Effort.for_lines(lines: [Code]) -> Effort {
  weight = weight_of(lines)
  allowance = base_allowance + allowance_per_line * lines.size - reading_cost * weight
  Effort(max(allowance, 0), base_reserve + reserve_per_node * weight)
}

// It has what's left of the allowance, and at least enough for the short runs.
pub fn Effort.for_second_search(self) -> Effort {
  Effort(max(@allowance - @spent, @reserve / 4), @reserve)
}

fn weight_of(items: [Code]) -> Int { items.size + items.sum(item => item.weight) }

pub fn Effort.spend(edit self, job: Job, items: [Code]) {
  @spent += job.cost * (start_weight + weight_of(items))
}

pub fn Effort.spend_on_estimates(edit self, count: Int) { @spent += estimate_cost * count }

// Whether the search may still fold this many levels of a loop's body before it judges the loop.
// That costs by far the most, so it's the first to go.
pub fn Effort.affords(self, lookahead: Size) -> Bool { lookahead == 0 or @spent < @allowance }

pub fn Effort.is_exhausted(self) -> Bool { @spent >= @allowance + @reserve }

// Rolls the runs whose rounds are alike all together, whether or not each one pays. If a floor and
// its tower end with the same call, a floor could be taken to begin or to end with it, and the
// towers only come to look alike if that's decided once for all of them.
import ./code { Code }
import ./effort { Effort }
import ./parts { Part }
import ./render { Style }
import ./rounds { repeats_in }
import ./runs { Run }
import ./trends

// A run that needs no table counts for this many of any other.
const steady_weight = 3

// Outer first suits inner runs that might take their neighbors' lines. Inner first suits outer
// rounds of which several in a row have the same length, and might be rolled without the others.
type Order = outer_first | inner_first

// Runs whose rounds have the same shapes in the same order.
data Family { period: Size, runs: List<Run> = [], score: Int = 0 } where period > 0

fn Family.priority(self, order: Order) -> Int {
  match order {
    :outer_first => @score
    :inner_first => @score / @period
  }
}

// The parts as they stand after each level of loops is rolled, in either order.
pub fn levels(lines: [Part], style: Style, edit effort: Effort) -> List<List<Part>> {
  levels_after(lines, Order.all, style, edit effort)
}

fn levels_after(
  current: [Part],
  orders: [Order],
  style: Style,
  edit effort: Effort,
) -> List<List<Part>> {
  if effort.is_exhausted() { return [] }
  families = families_in(current.map(part => part.code), edit effort)
  var found = List<List<Part>>()

  // The orders share their work for as long as they agree.
  for chosen, agreeing in orders.group_by(order => chosen_runs(families, order, current.size)) {
    level = parts.with_rolled(current, chosen, style)
    if level.size < current.size {
      found.append([level] + levels_after(level, agreeing, style, edit effort))
    }
  }

  found
}

fn chosen_runs(families: [Family], order: Order, item_count: Size) -> List<Run> {
  var is_claimed = List.filled(item_count, false), chosen = List<Run>()
  for family in families.sorted_by(family => -family.priority(order)) {
    // A family that meets a better one waits for a later level, and so do those that meet it.
    must_wait = family.runs.any(run => is_claimed[run.start..run.end()].has(true))
    for run in family.runs {
      if not must_wait and not is_claimed[run.start..run.end()].has(true) { chosen.push(run) }
      for edit each in is_claimed[run.start..run.end()] { each = true }
    }
  }

  chosen.sorted_by(run => run.start)
}

// Whole runs and their steady pieces are rivals, since a few values may be steady by chance.
fn families_in(items: [Code], edit effort: Effort) -> List<Family> {
  effort.spend(:finding_repeats, items)
  shapes = items.map(code.shape_of)
  var steady = Map<List<Text>, Family>(), whole = Map<List<Text>, Family>()
  for repeat in repeats_in(items) {
    for run in runs.longest_in(repeat) {
      add_run(edit whole, shapes, run, score_of(items, run))
      for piece in steady_runs_in(items, run, edit effort) {
        add_run(edit steady, shapes, piece, steady_weight * score_of(items, piece))
      }
    }
  }

  steady.values() + whole.values()
}

fn add_run(edit families: Map<List<Text>, Family>, shapes: [Text], run: Run, score: Int) {
  round = shapes[run.start..run.start + run.period]
  edit family = families.get_or_insert(round, Family { period: run.period })
  family.runs.push(run)
  family.score += score
}

// The pieces of a run that need no table, either round by round or cycle by cycle.
fn steady_runs_in(items: [Code], run: Run, edit effort: Effort) -> List<Run> {
  if effort.is_exhausted() { return [] }
  effort.spend(:finding_cycles, items[run.start..run.end()])
  cycles = trends.cycles_in(trends.of_run(items, run))
  groupings = Set.of([run] + cycles.map(cycle => run.regrouped(runs.longest_in(cycle)[0])))
  groupings.keys().flat_map(grouping => {
    if effort.is_exhausted() { return List<Run>() }
    effort.spend(:splitting, items[grouping.start..grouping.end()])
    trends.steady_pieces(items, grouping)
  })
}

// A run scores for each item that it would remove, unless that's just the one before it again. So a
// call that's simply repeated goes last, once its neighbors have taken what belongs to them.
fn score_of(items: [Code], run: Run) -> Int {
  var score = 0
  for at in run.start + run.period..run.end() {
    if not code.same(items[at - 1], items[at]) { score += 1 }
  }

  score
}

// Adds inner loops to a finished nest. The search judges a body by its recorded lines, but those
// grow once they hold the outer counters' arithmetic, so this measures each new loop in its place.
import ./choice { Offer }
import ./code { Code }
import ./parts { Part }
import ./render { Style }
import ./rounds { repeats_in }
import ./runs { Run }
import ./trends

pub fn refined(part: Part, style: Style) -> Part {
  claim result.size <= part.size

  var best = copy part
  loop {
    best = best.trimmed(style)
    size = best.size
    for route in parts.routes_in(best) + [[]] {
      if deepened(best, route, style) is some(other) and other.size < best.size { best = other }
    }

    if best.size == size { return best }
  }
}

// The shortest way found to put new loops in the one that `route` leads to.
fn deepened(part: Part, route: [Size], style: Style) -> Part? {
  :rolled(period, sample) = last_at(part, route).plan else return none
  items = sample.value.map(inner => inner.code)
  var ways = cycle_lengths(items, period).map(count => {
    parts.changed_at(part, route, style, each => regrouped(each, count, style))
  })

  paying = paying_runs(part, route, items.last_items(period), style)
  if not paying.is_empty() {
    ways.push(parts.changed_at(part, route, style, each => with_inner_loops(each, paying, style)))
  }

  ways.filter_map(way => way).min_by(way => way.size)
}

// The last round is a better sample than the first, where values are often 0 and alike by chance.
fn last_at(part: Part, route: [Size]) -> Part {
  at = route.first() else return part
  :rolled(period, run) = part.plan else panic("a route only passes through loops")
  last_at(run.value.last_items(period)[at], route[1..])
}

// The lengths, in rounds, of the cycles that last from a loop's first round to its last.
fn cycle_lengths(items: [Code], period: Size) -> List<Size> {
  rounds = items.size / period
  cycles = trends.cycles_in(trends.of_run(items, Run { start: 0, period, rounds }))
  lasting = cycles.filter(cycle => cycle.end - cycle.start == rounds)
  Set.of(lasting.map(cycle => cycle.period)).keys()
}

// Makes two loops of one. The inner one takes `count` of its rounds.
fn regrouped(part: Part, count: Size, style: Style) -> Part? {
  :rolled(period, run) = part.plan else return none
  if run.value.size % (count * period) != 0 { return none }
  var groups = List<Part>()
  for group in run.value.chunks(count * period) {
    groups.push(try Part.of_loop(group, period, style))
  }

  Part.of_loop(groups, 1, style)
}

// The runs of a loop's body that save the most text once they're rolled in every round.
fn paying_runs(part: Part, route: [Size], body: [Code], style: Style) -> List<Run> {
  suggested = runs_in(body)
  if suggested.is_empty() { return [] }
  nest = parts.isolated(part, route, style) else return []
  var offers = List<Offer>()
  for id, run in suggested {
    saving = saving_of(run, nest, parts.route_once_isolated(route), style) else continue
    offers.push(Offer { start: run.start, end: run.end(), saving, id })
  }

  choice.best_of(offers, body.size).map(offer => suggested[offer.id])
}

fn runs_in(body: [Code]) -> List<Run> {
  var found = List<Run>()
  for repeat in repeats_in(body) {
    if runs.is_short(repeat) {
      found.append(runs.all_in(repeat))
    } else {
      for run in runs.longest_in(repeat) { found.append([run] + trends.steady_pieces(body, run)) }
    }
  }

  found
}

// The rest of the body is left out, since measuring it for each run would take quadratic time.
fn saving_of(run: Run, nest: Part, route: [Size], style: Style) -> Int? {
  written = try parts.changed_at(nest, route, style, each => {
    parts.narrowed(each, style, round => copy round[run.start..run.end()])
  })

  alone = Run { ..run, start: 0 }
  rolled =
    try parts.changed_at(written, route, style, each => with_inner_loops(each, [alone], style))
  written.size - rolled.size
}

// Rolls the same runs in each round of the loop, or returns none if any can't be rolled.
fn with_inner_loops(part: Part, inner_runs: [Run], style: Style) -> Part? {
  :rolled(period, run) = part.plan else return none
  new_period = period - inner_runs.sum(inner => inner.end() - inner.start - 1)
  var rounds = List<Part>()
  for round in run.value.chunks(period) {
    rolled = parts.with_rolled(round, inner_runs, style)
    if rolled.size != new_period { return none }
    rounds.append(rolled)
  }

  Part.of_loop(rounds, new_period, style)
}

// A section is a list of parts, each of them a line or a loop. A loop remembers how it was rolled,
// so that other lines can be rolled in the same way, and its inner loops can be unfolded again.
import ./code { Code }
import ./recording { Span }
import ./render { Style }
import ./roll
import ./runs { Run }

// Measuring a whole nest again for each of its loops takes quadratic time, so with more inner loops
// than this, it's only done for those that don't pay by themselves.
const small_nest_size = 30

pub type Part {
  pub readonly code: Code,
  pub readonly line_count: Size,  // How many lines it stands for.
  pub readonly size: Int,         // The size of its text.
  depth: Size,                    // How many loops nest in it.
  pub readonly plan: Plan,
}

pub type Plan = line | rolled(period: Size, run: Frozen<List<Part>>)

pub fn Part.of_line(line: Code, style: Style) -> Part {
  Part { code: line, line_count: 1, size: style.size_of(line), depth: 0, plan: :line }
}

pub fn Part.of_loop(run: [Part], period: Size, style: Style) -> Part? {
  depth = 1 + (try run[..period].map(part => part.depth).max())
  if depth > style.max_depth { return none }
  rolled = try roll.loop_of(run.map(part => part.code), period)
  Part {
    code: rolled,
    line_count: run.sum(part => part.line_count),
    size: style.size_of(rolled),
    depth,
    plan: :rolled(period, Frozen.of(copy run)),
  }
}

// Puts a loop in place of each run, or leaves it as it is if it can't be rolled. The runs have to
// be in order, and apart.
pub fn with_rolled(current: [Part], chosen: [Run], style: Style) -> List<Part> {
  var rolled = List<Part>(), done = 0
  for run in chosen {
    part = Part.of_loop(current[run.start..run.end()], run.period, style) else continue
    rolled.extend(current[done..run.start])
    rolled.push(part)
    done = run.end()
  }

  rolled.extend(current[done..])
  rolled
}

// Folds each round as the first was folded into `body`, and then rolls the rounds.
pub fn Part.of_nested_loop(run: [Part], body: [Part], style: Style) -> Part? {
  var folded = List<Part>(), next: Size = 0
  while next < run.size {
    for model in body { folded.push(try follow(model.plan, run, edit next, style)) }
  }

  Part.of_loop(folded, body.size, style)
}

fn follow(plan: Plan, run: [Part], edit next: Size, style: Style) -> Part? {
  :rolled(period, models) = plan else {
    next += 1
    return run[next - 1]
  }

  var inner = List<Part>()
  for model in models.value { inner.push(try follow(model.plan, run, edit next, style)) }
  Part.of_loop(inner, period, style)
}

// An inner loop is rolled for the text of its own run, and may stop paying once an outer loop has
// moved that text into a table. This measures each one again, in its place.
pub fn Part.trimmed(self, style: Style) -> Part {
  claim result.size <= @size
  claim inner_loops_pay(result, style)

  var best = copy self
  loop { best = trim_once(best, style) else return best }
}

// Writing out any one inner loop would make the part longer.
pub spec fn inner_loops_pay(part: Part, style: Style) -> Bool {
  routes_in(part).size > small_nest_size or every route in routes_in(part) {
    if unfolded_at(part, route, style) is some(other) { part.size < other.size }
  }
}

// Returns none if there's nothing to unfold.
fn trim_once(part: Part, style: Style) -> Part? {
  claim match result {
    some(trimmed) => trimmed.size <= part.size
    none => inner_loops_pay(part, style)
  }

  routes = routes_in(part)
  var best = copy part, has_changed = false
  for route in routes {
    invariant has_changed or identical(best, part)

    if routes.size > small_nest_size and pays_alone(best, route, style) { continue }
    if unfolded_at(best, route, style) is some(other) and other.size <= best.size {
      best = other
      has_changed = true
    }
  }

  if has_changed { best } else { none }
}

// Whether an inner loop would pay if the loops around it held nothing else.
fn pays_alone(part: Part, route: [Size], style: Style) -> Bool {
  nest = isolated(part, route, style) else return false
  other = unfolded_at(nest, route_once_isolated(route), style) else return true
  nest.size < other.size
}

// The nest with nothing in it but the loop that `route` leads to.
pub fn isolated(part: Part, route: [Size], style: Style) -> Part? {
  at = route.first() else return part
  narrowed(part, style, round => [try isolated(round[at], route[1..], style)])
}

// The route to the same loop in its isolated nest, where it comes first in each body on the way.
pub fn route_once_isolated(route: [Size]) -> List<Size> { List.filled(route.size, 0) }

// The loop with only what `keep` makes of each round, which has to be as many parts each time.
pub fn narrowed(part: Part, style: Style, keep: fn([Part]) -> List<Part>?) -> Part? {
  :rolled(period, run) = part.plan else return none
  var rounds = List<Part>()
  for round in run.value.chunks(period) { rounds.append(in_place_of(round, try keep(round))) }
  Part.of_loop(rounds, rounds.size / (run.value.size / period), style)
}

// Lets some of a round be measured without the rest, and keep the round's variables as its own.
fn in_place_of(round: [Part], take kept: List<Part>) -> List<Part> {
  if not kept.any(part => part.code.has_variables) { return kept }
  stretched(kept, Span {
    start: round[0].code.span.start,
    end: round[round.size - 1].code.span.end,
  })
}

// This goes down to the lines, so that it lasts when their loops are rolled again.
fn stretched(take run: List<Part>, span: Span) -> List<Part> {
  var parts = run
  parts[0].set_span(Span { ..parts[0].code.span, start: span.start })
  last = parts.size - 1
  parts[last].set_span(Span { ..parts[last].code.span, end: span.end })
  parts
}

fn Part.set_span(edit self, span: Span) {
  if span == @code.span { return }
  @code = @code.with_span(span)
  if @plan is :rolled(period, run) {
    @plan = :rolled(period, Frozen.of(stretched(copy run.value, span)))
  }
}

// The route to each inner loop, as its place in each body on the way. Later and deeper loops come
// first, so that unfolding one leaves the routes after it as they were.
pub fn routes_in(part: Part) -> List<List<Size>> {
  :rolled(period, run) = part.plan else return []
  var routes = List<List<Size>>()
  for at, inner in reverse run.value[..period] {
    if inner.plan is :line { continue }
    for route in routes_in(inner) { routes.push([at] + route) }
    routes.push([at])
  }

  routes
}

// Changes the loop that `route` leads to, in every round of the loops around it.
pub fn changed_at(part: Part, route: [Size], style: Style, change: fn(Part) -> Part?) -> Part? {
  at = route.first() else return change(part)
  :rolled(period, run) = part.plan else return none
  var changed = copy run.value
  for inner in at..changed.size by period {
    changed[inner] = try changed_at(changed[inner], route[1..], style, change)
  }

  Part.of_loop(changed, period, style)
}

// Writes out an inner loop in every round. Returns none if the rounds would then differ.
fn unfolded_at(part: Part, route: [Size], style: Style) -> Part? {
  :rolled(period, run) = part.plan else return none
  var rounds = List<List<Part>>()
  for round in run.value.chunks(period) {
    inner = round[route[0]]
    :rolled(_, inner_run) = inner.plan else return none
    written: List<Part> = if route.size == 1 {
      inner_run.value
    } else {
      [try unfolded_at(inner, route[1..], style)]
    }

    rounds.push(round[..route[0]] + written + round[route[0] + 1..])
  }

  if rounds.any(round => round.size != rounds[0].size) { return none }
  Part.of_loop(rounds.flat_map(round => round), rounds[0].size, style)
}

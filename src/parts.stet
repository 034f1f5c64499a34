// A section is a list of parts, each of them a line or a loop. A loop remembers how it was rolled,
// so that other lines can be rolled in the same way.
import ./code { Code }
import ./render { Style }
import ./roll

pub type Part {
  pub readonly code: Code,
  pub readonly line_count: Size,  // How many lines it stands for.
  pub readonly size: Int,         // The size of its text.
  depth: Size,                    // How many loops nest in it.
  plan: Plan,
}

type Plan = line | rolled(period: Size, plans: Frozen<List<Plan>>)

pub fn Part.of_line(line: Code, style: Style) -> Part {
  Part { code: line, line_count: 1, size: style.size_of(line), depth: 0, plan: :line }
}

pub fn Part.of_loop(run: [Part], period: Size, style: Style) -> Part? {
  depth = 1 + (try run[..period].map(part => part.depth).max())
  if depth > style.max_depth { return none }
  rolled = try roll.loop_of(run.map(part => part.code), period)
  Part {
    code: rolled,
    line_count: run.sum(part => part.line_count),
    size: style.size_of(rolled),
    depth,
    plan: :rolled(period, Frozen.of(run.map(part => part.plan))),
  }
}

// Folds each round as the first was folded into `body`, and then rolls the rounds.
pub fn Part.of_nested_loop(run: [Part], body: [Part], style: Style) -> Part? {
  var folded = List<Part>(), next: Size = 0
  while next < run.size {
    for model in body { folded.push(try follow(model.plan, run, edit next, style)) }
  }

  Part.of_loop(folded, body.size, style)
}

fn follow(plan: Plan, run: [Part], edit next: Size, style: Style) -> Part? {
  :rolled(period, plans) = plan else {
    next += 1
    return run[next - 1]
  }

  var inner = List<Part>()
  for inner_plan in plans.value { inner.push(try follow(inner_plan, run, edit next, style)) }
  Part.of_loop(inner, period, style)
}

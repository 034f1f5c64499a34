// Numbered text is rolled into an f-string wherever it can be. This measures each one in its
// finished loop, and goes back to a table of whole strings if that's as short.
import ./code { Code }
import ./parts { Part }
import ./recording { Wording }
import ./render { Style }

// The pieces of an f-string, which stand for all the strings that are written like it.
type Pieces = List<Text>

// Measuring a whole loop again for each f-string takes quadratic time, so with more than this many,
// each is measured with its own line alone.
const few_f_strings = 30

pub fn whole_where_as_short(part: Part, style: Style) -> Part {
  claim result.size <= part.size

  found = Set.of(f_strings_in(part.code)).keys()
  var choices: List<List<Pieces>> = if found.size <= few_f_strings {
    found.map(pieces => [pieces])
  } else {
    [routes_to_lines(part).flat_map(route => not_paying_at(part, route, style))]
  }

  // Together they may spare the loop its counter.
  if found.size > 1 { choices.push(found) }
  var best = copy part
  for chosen in choices {
    if made_whole(best, Set.of(chosen), style) is some(other) and other.size <= best.size {
      best = other
    }
  }

  best
}

fn routes_to_lines(part: Part) -> List<List<Size>> {
  :rolled(period, run) = part.plan else return [[]]
  var routes = List<List<Size>>()
  for at, inner in run.value[..period] {
    for route in routes_to_lines(inner) { routes.push([at] + route) }
  }

  routes
}

fn not_paying_at(part: Part, route: [Size], style: Style) -> List<Pieces> {
  nest = parts.isolated(part, route, style) else return []
  f_strings_in(nest.code).filter(pieces => {
    made_whole(nest, Set.of([pieces]), style) is some(other) and other.size <= nest.size
  })
}

// Returns none if the loop has no f-string.
pub fn all_whole(part: Part, style: Style) -> Part? {
  found = f_strings_in(part.code)
  if found.is_empty() { none } else { made_whole(part, Set.of(found), style) }
}

pub fn any_differ_in_numbers(lines: [Code]) -> Bool {
  var first_by_pieces = Map<Pieces, Text>()
  lines.flat_map(wordings_in).any(wording => {
    first_by_pieces.get_or_insert(wording.pieces, wording.recorded) != wording.recorded
  })
}

fn wordings_in(item: Code) -> List<Frozen<Wording>> {
  if item.form is :numbered_text(wording, _) {
    [wording]
  } else {
    item.children.flat_map(wordings_in)
  }
}

fn f_strings_in(item: Code) -> List<Pieces> {
  if item.is_literal { return [] }
  if item.form is :numbered_text(wording, _) { return [copy wording.pieces] }
  item.children.flat_map(f_strings_in)
}

// Rolls the part's lines again in the same way, with the chosen strings as plain values.
fn made_whole(part: Part, chosen: Set<Pieces>, style: Style) -> Part? {
  :rolled(period, run) = part.plan else {
    if not has_any(part.code, chosen) { return part }
    return Part.of_line(with_atoms(part.code, chosen), style)
  }

  var changed = List<Part>()
  for inner in run.value { changed.push(try made_whole(inner, chosen, style)) }
  Part.of_loop(changed, period, style)
}

fn has_any(item: Code, chosen: Set<Pieces>) -> Bool {
  if item.form is :numbered_text(wording, _) { return chosen.has(wording.pieces) }
  item.children.any(child => has_any(child, chosen))
}

fn with_atoms(item: Code, chosen: Set<Pieces>) -> Code {
  if not has_any(item, chosen) { return item }
  if item.form is :numbered_text(wording, _) { return code.node(:atom(wording.recorded, none)) }
  code.node(copy item.form, item.children.map(child => with_atoms(child, chosen)), item.span)
}

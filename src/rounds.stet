// Finds where lines and loops repeat. They need the same shapes, and each of their variables has to
// be the same in every round, or else its round's own.
import ./code { Code }
import ./recording { Span }
import ./repeats { Repeat }

// A variable, and the items that it's mentioned in, unless it's also mentioned beyond them all.
data Mention { variable: Span, reach: Reach? }

// The first item and the last, and the variable's place among the first one's mentions.
data Reach { first: Size, last: Size, place: Size }

pub fn repeats_in(items: [Code]) -> List<Repeat> {
  if not items.any(item => item.has_variables) { return repeats.find(items.map(code.shape_of)) }
  shapes = repeats.ids_of(items.map(code.shape_of))
  mentions = mentions_in(items)
  found = repeats.find_where(items.size, 1, (at, period) => {
    shapes[at] == shapes[at + period] and every place, mention in mentions[at] {
      recurs(mention, mentions[at + period][place], period)
    }
  })

  found.filter_map(repeat => from_first_round(repeat, mentions))
}

fn mentions_in(items: [Code]) -> List<List<Mention>> {
  spans = items.map(variables_in)
  var reaches = Map<Span, Reach>()
  for at, variables in spans {
    for place, variable in variables {
      reaches.get_or_insert(variable, Reach { first: at, last: at, place }).last = at
    }
  }

  reaches.retain((variable, reach) => code.span_of(items[reach.first..=reach.last]).holds(variable))
  spans.map(variables => variables.map(variable => Mention {
    variable,
    reach: reaches.get(variable),
  }))
}

fn variables_in(item: Code) -> List<Span> {
  if not item.has_variables { return [] }
  if item.form is :variable(variable) {
    [variable.span]
  } else {
    item.children.flat_map(variables_in)
  }
}

// Its reach, if that's short enough for one round.
fn Mention.reach_within(self, period: Size) -> Reach? {
  reach = try @reach
  if reach.last - reach.first < period { reach } else { none }
}

fn recurs(mention: Mention, next: Mention, period: Size) -> Bool {
  reach = mention.reach_within(period) else return mention.variable == next.variable
  next.reach == Reach { ..reach, first: reach.first + period, last: reach.last + period }
}

// A round can't begin between two mentions of a variable that it merges.
fn from_first_round(repeat: Repeat, mentions: [List<Mention>]) -> Repeat? {
  var start = repeat.start, at = repeat.start
  while at < start + repeat.period {
    for mention in mentions[at] {
      if mention.reach_within(repeat.period) is some(reach) and reach.first < start {
        start = max(start, reach.last + 1)
      }
    }

    if repeat.end - start < 2 * repeat.period { return none }
    at += 1
  }

  Repeat { ..repeat, start }
}

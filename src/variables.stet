// Decides which numbered variables become one.
import ./recording { Span, Variable }

// The variables that a loop merges. Each is a list of the recorded ones, one for each round.
pub type Merges {
  pub readonly merged: List<List<Variable>> = [],
  index_by_span: Map<Span, Size> = Map(),  // A variable's span tells it from any other.
}

pub fn Merges.new() -> Merges { Merges {} }

// Returns which merged variable stands for `column[round]` in each round, or none if none can.
pub fn Merges.add(edit self, column: [Variable], rounds: [Span]) -> Size? {
  require column.size == rounds.size > 0

  // A variable that's mentioned outside its own round is never renamed.
  claim if result is not none {
    every round, variable in column {
      rounds[round].start <= variable.span.start and variable.span.end <= rounds[round].end
    }
  }

  for round, variable in column {
    if not rounds[round].holds(variable.span) { return none }
  }

  // Its mentions have to be in the same places in every round.
  known = @index_by_span.get(column[0].span).map(index => index)
  if column.any(variable => @index_by_span.get(variable.span) != known) { return none }
  if known is not none { return known }
  for variable in column { @index_by_span[variable.span] = @merged.size }
  @merged.push(column)
  @merged.size - 1
}

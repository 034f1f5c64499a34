// Looks for the loops that shorten a section the most.
import ./alike
import ./bodies
import ./choice { Offer }
import ./code { Code }
import ./effort { Effort, body_budget }
import ./lists { filled_by_rank }
import ./parts { Part }
import ./render { Style }
import ./rounds { repeats_in }
import ./runs { Run }
import ./split
import ./strings
import ./trends { Trend }

// Each level multiplies the work. Deeper loops are still found, from the inside out.
const max_lookahead = 2

// When runs are rolled eagerly, a steady round counts for this many of any other kind.
const steady_weight = 4

// Refining takes time, and seldom saves a folding that's over this many times as long as another.
const max_rival_ratio = 2

// `known` is another folding of the same text, whose loops compete too, and win a tie.
pub fn fold(lines: [Code], style: Style, edit effort: Effort, known: [Part] = []) -> List<Part> {
  claim every part in result { parts.inner_loops_pay(part, style) }

  unfolded = lines.map(line => Part.of_line(line, style))
  searched = fold_lines(lines, style, max_lookahead, edit effort)
  var foldings = foldings_in(searched)

  // Rolling like runs all in one way suits rounds that differ in length, where it's unclear which
  // loop a line belongs to. Any level may be the last one that's worth rolling so.
  for level in alike.levels(unfolded, style, edit effort) {
    if effort.is_exhausted() { break }
    rival = fold_in_passes(level, style, 0, edit effort)
    if total_size(rival) <= max_rival_ratio * total_size(searched) {
      foldings.append(foldings_in(rival))
    }
  }

  // One loop is often found several times, and refining it once is enough.
  var seen = Set<(Size, Size, Int)>()
  foldings.retain(each => seen.add((each.start, each.end, each.part.size)))
  for edit each in foldings {
    each.part = strings.whole_where_as_short(bodies.refined(each.part, style), style)
  }

  with_best(unfolded, foldings_in(known) + foldings).map(part => part.trimmed(style))
}

fn fold_lines(lines: [Code], style: Style, lookahead: Size, edit effort: Effort) -> List<Part> {
  unfolded = lines.map(line => Part.of_line(line, style))

  // Starting with the innermost loops suits rounds whose inner runs differ in length.
  inside_out = fold_in_passes(unfolded, style, 0, edit effort)
  if lookahead == 0 { return inside_out }

  // Looking ahead suits inner loops that only pay once an outer loop shares them.
  var foldings = foldings_for(unfolded, style, lookahead, edit effort)
  foldings.append(foldings_in(inside_out))

  // Rolling every inner run, whether or not it pays, suits those that differ in length
  // and are also too short to pay alone.
  var eager = copy unfolded
  for _ in 0..lookahead {
    if effort.is_exhausted() { break }
    eager = roll_eagerly(eager, style) else break
    foldings.append(foldings_in(fold_in_passes(copy eager, style, 0, edit effort)))
  }

  if foldings.is_empty() { return unfolded }
  fold_in_passes(with_best(unfolded, foldings), style, lookahead, edit effort)
}

// Each pass treats the last one's loops as lines, and so finds the repeats around them.
fn fold_in_passes(
  take start: List<Part>,
  style: Style,
  lookahead: Size,
  edit effort: Effort,
) -> List<Part> {
  var current = start
  loop {
    affordable = if effort.affords(lookahead) { lookahead } else { 0 }
    foldings = foldings_for(current, style, affordable, edit effort)
    if foldings.is_empty() { return current }
    current = with_best(current, foldings)
  }
}

// A loop that could replace the parts `start..end`.
data Folding { start: Size, end: Size, part: Part }

fn foldings_in(folded: [Part]) -> List<Folding> {
  var found = List<Folding>(), start = 0
  for part in folded {
    if part.line_count > 1 {
      found.push(Folding { start, end: start + part.line_count, part })
    }

    start += part.line_count
  }

  found
}

// Rolls as many rounds as it can, and steady ones first, so that outer rounds come to look alike.
fn roll_eagerly(current: [Part], style: Style) -> List<Part>? {
  items = current.map(part => part.code)
  var suggested = List<Run>(), offers = List<Offer>()
  for repeat in repeats_in(items) {
    for run in runs.longest_in(repeat) {
      steady = trends.steady_pieces(items, run)
      weight = if steady.is_empty() { 1 } else { steady_weight }
      for piece in if steady.is_empty() { [run] } else { steady } {
        offers.push(Offer {
          start: piece.start,
          end: piece.end(),
          saving: weight * (piece.rounds - 1),
          id: suggested.size,
        })

        suggested.push(piece)
      }
    }
  }

  chosen = choice.best_of(offers, current.size).map(offer => suggested[offer.id])
  rolled = parts.with_rolled(current, chosen, style)
  if rolled.size < current.size { rolled } else { none }
}

// `lookahead` is how many levels of loop bodies are folded before a loop is measured.
type Pass { parts: [Part], items: [Code], style: read Style, lookahead: Size }

fn foldings_for(
  current: [Part],
  style: Style,
  lookahead: Size,
  edit effort: Effort,
) -> List<Folding> {
  items = current.map(part => part.code)
  Pass { parts: current, items, style, lookahead }.foldings(edit effort)
}

// In case the effort runs out, short runs are tried first, and each repeat's first run before its
// others.
data Candidate { run: Run, can_cut: Bool, rank: Int }

fn Pass.foldings(self, edit effort: Effort) -> List<Folding> {
  effort.spend(:finding_repeats, @items)
  var candidates = List<Candidate>()
  for repeat in repeats_in(@items) {
    can_cut = not runs.is_short(repeat)
    for at, run in if can_cut { runs.longest_in(repeat) } else { runs.all_in(repeat) } {
      candidates.push(Candidate { run, can_cut, rank: (run.end() - run.start) * (at + 1) })
    }
  }

  found = filled_by_rank(candidates.map(each => each.rank), at => {
    Candidate { run, can_cut, .. } = candidates[at]
    if not effort.affords(@lookahead) { return List<Folding>() }
    if can_cut { @foldings_within(run, edit effort) } else { @foldings_of([run], edit effort) }
  })

  found.flat_map(foldings => foldings)
}

fn Pass.items_in(self, run: Run) -> [Code] { @items[run.start..run.end()] }

// In a grid, every line has the same shape, and only the values show where an outer round ends.
fn Pass.foldings_within(self, run: Run, edit effort: Effort) -> List<Folding> {
  values = trends.of_run(@items, run)
  if effort.is_exhausted() { return @folded_pieces(run, values, [], edit effort) }
  effort.spend(:finding_cycles, @items_in(run))
  var outer_runs = Set<Run>()
  for cycle in trends.cycles_in(values) {
    outer_runs.extend(runs.longest_in(cycle).map(outer => run.regrouped(outer)))
  }

  // The outer runs with the most rounds are tried first, in case the effort runs out.
  outers = runs.affordable(outer_runs.keys(), body_budget(run))
  found = filled_by_rank(outers.map(outer => -outer.rounds), at => {
    if not effort.affords(@lookahead) or effort.is_exhausted() { return List<Folding>() }
    @folded_pieces(outers[at], trends.of_run(@items, outers[at]), [], edit effort)
  })

  nested = found.flat_map(foldings => foldings)
  @folded_pieces(run, values, nested, edit effort) + nested
}

fn Pass.folded_pieces(
  self,
  run: Run,
  values: [Trend],
  nested: [Folding],
  edit effort: Effort,
) -> List<Folding> {
  effort.spend(:splitting, @items_in(run))
  round_sizes = @parts[run.start..run.end()].chunks(run.period).map(total_size)
  measured = nested.map(folding => split.Measured {
    start: run.round_at(folding.start),
    end: run.round_at(folding.end),
    size: folding.part.size,
  })

  var pieces = split.pieces_of(run, round_sizes, values, measured, edit effort)
  pieces.push_unique(run)
  @foldings_of(pieces, edit effort)
}

fn Pass.foldings_of(self, pieces: [Run], edit effort: Effort) -> List<Folding> {
  pieces.filter_map(piece => @folding_of(piece, edit effort))
}

fn Pass.folding_of(self, run: Run, edit effort: Effort) -> Folding? {
  effort.spend(:rolling, @items_in(run))
  replaced = @parts[run.start..run.end()]
  var best = try Part.of_loop(replaced, run.period, @style)
  if @nested_loop_of(run, edit effort) is some(nested) and nested.size < best.size { best = nested }

  if best.size >= total_size(replaced) { best = try strings.all_whole(best, @style) }
  if best.size >= total_size(replaced) { return none }
  Folding { start: run.start, end: run.end(), part: best }
}

fn Pass.nested_loop_of(self, run: Run, edit effort: Effort) -> Part? {
  if @lookahead == 0 or run.period == 1 or not effort.affords(@lookahead) { return none }
  body = fold_lines(@items_in(run)[..run.period], @style.indented(), @lookahead - 1, edit effort)
  if body.size == run.period { return none }
  effort.spend(:rolling, @items_in(run))
  Part.of_nested_loop(@parts[run.start..run.end()], body, @style)
}

fn total_size(run: [Part]) -> Int { run.sum(part => part.size) }

spec fn text_size(run: [Part]) -> Int { run.sum(part => part.size) }

// The offer is for one of the foldings, and says what that really saves.
spec fn is_honest(offer: Offer, current: [Part], foldings: [Folding]) -> Bool {
  folding = foldings.get(offer.id) else return false
  offer.start == folding.start
    and offer.end == folding.end <= current.size
    and offer.saving == text_size(current[offer.start..offer.end]) - folding.part.size
}

fn with_best(current: [Part], foldings: [Folding]) -> List<Part> {
  // No other choice of the foldings leaves less text.
  claim every other: [Offer] {
    if choice.are_apart(other) and (every offer in other { is_honest(offer, current, foldings) }) {
      text_size(result) <= text_size(current) - choice.total_saving(other)
    }
  }

  // And that isn't because any part was dropped.
  claim any made: [Offer] {
    choice.are_apart(made)
      and (every offer in made { is_honest(offer, current, foldings) })
      and text_size(result) == text_size(current) - choice.total_saving(made)
  }

  offers = List.filled_by(foldings.size, id => {
    Folding { start, end, part } = foldings[id]
    Offer { start, end, saving: total_size(current[start..end]) - part.size, id }
  })

  prove every offer: Offer {
    if is_honest(offer, current, foldings) { offers[offer.id] == offer }
  }

  chosen = choice.best_of(offers, current.size)
  var folded = List<Part>(), done = 0
  for at, offer in chosen {
    invariant text_size(folded) == text_size(current[..done]) - choice.total_saving(chosen[..at])

    folded.extend(current[done..offer.start])
    folded.push(foldings[offer.id].part)
    done = offer.end
  }

  folded.extend(current[done..])
  folded
}

// Looks for the loops that shorten a section the most.
import ./choice { Offer }
import ./code { Code }
import ./render { Style }
import ./repeats
import ./roll
import ./runs { Run }
import ./split
import ./trends

// In a repeat of up to this many items, every run is tried.
const short_repeat_size = 10

// A line or a loop, with the number of lines that it stands for and the size of its text.
pub data Part { code: Code, line_count: Size, size: Int }

// A loop that could replace a run of parts.
data Folding { run: Run, part: Part, saving: Int }

pub fn fold(lines: [Code], style: Style) -> List<Part> {
  var parts = lines.map(line => Part { code: line, line_count: 1, size: style.size_of(line) })

  // Each pass treats the last one's loops as lines, and so finds the repeats around them.
  loop {
    foldings = foldings_in(parts, style)
    if foldings.is_empty() { return parts }
    parts = with_best(parts, foldings)
  }
}

fn foldings_in(parts: [Part], style: Style) -> List<Folding> {
  items = parts.map(part => part.code)
  var tried = List<Run>()
  for repeat in repeats.find(items.map(code.shape_of)) {
    if repeat.end - repeat.start <= short_repeat_size {
      tried.append(runs.all_in(repeat))
      continue
    }

    for run in runs.longest_in(repeat) {
      round_sizes =
        parts[run.start..run.end()].chunks(run.period).map(round => round.sum(part => part.size))
      var pieces = split.pieces_of(run, round_sizes, trends.of_run(items, run))
      pieces.push_unique(run)
      tried.append(pieces)
    }
  }

  tried.filter_map(run => folding_of(parts, run, style))
}

// Returns none unless the loop is shorter than the run.
fn folding_of(parts: [Part], run: Run, style: Style) -> Folding? {
  replaced = parts[run.start..run.end()]
  rolled = try roll.loop_of(replaced.map(part => part.code), run.period)
  size = style.size_of(rolled)
  saving = replaced.sum(part => part.size) - size
  if saving <= 0 { return none }
  Folding {
    run,
    part: Part { code: rolled, line_count: replaced.sum(part => part.line_count), size },
    saving,
  }
}

fn with_best(parts: [Part], foldings: [Folding]) -> List<Part> {
  offers = List.filled_by(foldings.size, id => {
    folding = foldings[id]
    Offer { start: folding.run.start, end: folding.run.end(), saving: folding.saving, id }
  })

  var folded = List<Part>(), done = 0
  for offer in choice.best_of(offers, parts.size) {
    folded.extend(parts[done..offer.start])
    folded.push(foldings[offer.id].part)
    done = offer.end
  }

  folded.extend(parts[done..])
  folded
}

// Slow searches that try everything, to judge the real one by. They share the rolling of a given
// run and the measuring of its text with it, but nothing that suggests or chooses runs.
import random
import ./code { Code }
import ./helpers { lines_of, plain_style, searched, text_of }
import ./roll

fn size_of(items: [Code]) -> Int {
  style = plain_style()
  items.sum(item => style.size_of(item))
}

// Every loop that has just these items as its rounds.
fn loops_of(items: [Code]) -> List<Code> {
  var loops = List<Code>()
  for period in 1..=items.size / 2 {
    if items.size % period == 0 and roll.loop_of(items, period) is some(rolled) {
      loops.push(rolled)
    }
  }

  loops
}

// The shortest script, given every loop that could replace the lines `start..end`.
fn shortest(lines: [Code], loops_for: fn(Size, Size) -> List<Code>) -> List<Code> {
  var best: List<(Int, List<Code>)> = [(0, [])]
  for end in 1..=lines.size {
    var ways = List<(Int, List<Code>)>()
    for start in 0..end {
      for item in if end - start == 1 { [lines[start]] } else { loops_for(start, end) } {
        ways.push((best[start].0 + size_of([item]), best[start].1 + [item]))
      }
    }

    best.push(ways.min_by(way => way.0) else panic("a line can stay as it is"))
  }

  best[lines.size].1
}

fn shortest_unnested(lines: [Code]) -> List<Code> {
  shortest(lines, (start, end) => loops_of(lines[start..end]))
}

fn shortest_of_all(lines: [Code]) -> List<Code> {
  // For each stretch of lines, every way to write it as one item, and as any number of them.
  var singles = Map<(Int, Int), List<Code>>(), ways = Map<(Int, Int), List<List<Code>>>()
  for end in 1..=lines.size {
    for start in reverse 0..end {
      var several = List<List<Code>>()
      for middle in start + 1..end {
        for before in ways[(start, middle)] {
          for last in singles[(middle, end)] { several.push(before + [last]) }
        }
      }

      items: List<Code> = if end - start == 1 {
        [lines[start]]
      } else {
        several.flat_map(way => loops_of(way))
      }

      ways[(start, end)] = several + items.map(item => List.filled(1, item))
      singles[(start, end)] = items
    }
  }

  shortest(lines, (start, end) => singles[(start, end)])
}

// Each ? is a value. The short calls hardly pay for a loop, and the long one always does.
const calls: [Str] = [
  "f(?)",
  "pen.up()",
  "canvas.dab(?)",
  "canvas.dab(?, ?)",
  "document.active_layer.stroke(x=?, y=?, pressure=0.5)",
]

// Rounds of a few calls, with values that stay, count, go in cycles or wander.
fn drawn_run(edit rng: random.Rng, forms: [Str], size: Size) -> List<Text> {
  period = 1 + rng.below(3) * rng.below(3)
  var lines: List<Text> = List.filled(size, "")
  for first in 0..period {
    for at, piece in forms[rng.below(forms.size)].split('?').list() {
      (kind, start, step, cycle) = (rng.below(6), rng.below(200), rng.below(30), 2 + rng.below(4))
      for line in first..size by period {
        round = line / period
        value = match kind {
          0 => start
          1 => start + step * round
          2 => start + step * (round % cycle)
          3 => start + step * (round / cycle)
          4 => start * (round / cycle) + step * (round % cycle)
          else => rng.below(1000)
        }

        lines[line].add(if at == 0 { piece } else { "{value}{piece}" })
      }
    }
  }

  lines
}

fn drawn(seed: Int, size: Size) -> List<Code> {
  var rng = random.new(seed), lines = List<Text>()
  forms = List.filled_by(1 + rng.below(3), _ => calls[rng.below(calls.size)])
  while lines.size < size {
    lines.append(drawn_run(edit rng, forms, 1 + rng.below(size)))
  }

  lines_of(lines[..size].join("\n"))
}

test "on up to ten lines, no choice of unnested loops is shorter" (seed: u32) {
  lines = drawn(seed, each(4, 7, 10))
  (found, best) = (searched(lines), shortest_unnested(lines))
  expect text_of(if size_of(best) < size_of(found) { best } else { found }) == text_of(found)
}

// Beyond that, the search is a heuristic. These are the seeds that it misses, and by how many
// bytes.
fn misses(seeds: Size, size: Size, best_for: fn([Code]) -> List<Code>) -> List<(Int, Int)> {
  var found = List<(Int, Int)>()
  for seed in 0..seeds {
    lines = drawn(seed, size)
    excess = size_of(searched(lines)) - size_of(best_for(lines))
    if excess > 0 { found.push((seed, excess)) }
  }

  found
}

test "on ten lines, trying every nesting seldom does better" {
  set_time_limit(120s)
  expect misses(200, 10, shortest_of_all) == [(14, 35), (74, 7)]
}

test "on thirty lines, trying every unnested loop seldom does better" {
  set_time_limit(120s)
  expect misses(100, 30, shortest_unnested)
    == [(2, 3), (5, 7), (14, 50), (38, 1), (49, 3), (74, 11), (96, 8), (99, 6)]
}

// A value for each of `size` lines, which counts, or goes in a cycle of up to six.
fn drawn_rhythm(edit rng: random.Rng, size: Size) -> List<Text> {
  (kind, step, cycle) = (rng.below(4), 1 + rng.below(30), 2 + rng.below(5))
  choices = List.filled_by(cycle, _ => rng.below(1000))
  List.filled_by(size, at => match kind {
    0 => "{step * at}"
    1 => "{step * (at / cycle) + choices[at % cycle]}"
    2 => "{choices[at % cycle]}"
    else => "'tip {choices[at % cycle]}'"
  })
}

test "a long run of rhythms is no longer than its best single loop, of any period" {
  set_time_limit(120s)
  var rng = random.new(each(0..20))
  values = List.filled_by(2 + rng.below(2), _ => drawn_rhythm(edit rng, 240))
  calls_made = List.filled_by(240, at => "f({values.map(value => value[at]).join(", ")})")
  lines = lines_of(calls_made.join("\n"))
  found = size_of(searched(lines))
  for rolled in loops_of(lines) { expect found <= size_of([rolled]) }
}

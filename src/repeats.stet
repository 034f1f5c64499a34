// Finds where a sequence repeats itself.

// Each item of `start..end` equals the one `period` before it, if that's in the range too. There
// are at least two rounds, and the last may be incomplete.
pub data Repeat { start: Size, end: Size, period: Size }
  where period > 0 and end - start >= 2 * period

// Returns each repeat at its full length and with its shortest period, with short periods first.
pub fn find<T: Key + Copy>(items: [T]) -> List<Repeat> {
  var id_by_item = Map<T, Size>(), ids = List<Size>()
  for item in items { ids.push(id_by_item.get_or_insert(item, id_by_item.size)) }
  find_in_ids(ids)
}

fn find_in_ids(ids: [Size]) -> List<Repeat> {
  var found = List<Repeat>()

  // For each position, the repeat around it that reaches furthest.
  var covers: List<Repeat?> = List.filled(ids.size, none)
  for period in 1..=ids.size / 2 {
    // The first round of any repeat includes a multiple of its period.
    var end = 0
    for anchor in 0..ids.size - period by period {
      if anchor + period < end or ids[anchor] != ids[anchor + period] { continue }

      // Measuring a known repeat again for each multiple of its period would take quadratic time.
      if covers[anchor] is some(known)
          and anchor + period < known.end
          and period % known.period == 0 {
        end = known.end
        continue
      }

      var start = anchor
      while start > 0 and ids[start - 1] == ids[start - 1 + period] { start -= 1 }
      end = anchor + period
      while end < ids.size and ids[end] == ids[end - period] { end += 1 }
      if end - start < 2 * period { continue }

      repeat = Repeat { start, end, period }
      found.push(repeat)
      for edit cover in covers[start..end] {
        if not (cover is some(known) and known.end >= end) { cover = repeat }
      }
    }
  }

  found
}

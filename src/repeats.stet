// Finds where a sequence repeats itself.

// The items `start..end` go in rounds of `period`. There are two or more, and maybe part of
// another.
pub data Repeat { start: Size, end: Size, period: Size }
  where period > 0 and end - start >= 2 * period

// Returns each repeat at its full length and with its shortest period, with short periods first.
pub fn find<T: Key + Copy>(items: [T]) -> List<Repeat> {
  ids = ids_of(items)
  find_where(ids.size, 1, (at, period) => ids[at] == ids[at + period])
}

// Equal items get equal numbers, which are quicker to compare.
pub fn ids_of<T: Key + Copy>(items: [T]) -> List<Size> {
  var id_by_item = Map<T, Size>(), ids = List<Size>()
  for item in items { ids.push(id_by_item.get_or_insert(item, id_by_item.size)) }
  ids
}

// Like `find`, for any test of the items `at`, `at + period` and so on, up to `steps` periods
// ahead.
pub fn find_where(size: Size, steps: Size, matches: fn(Size, Size) -> Bool) -> List<Repeat> {
  require steps > 0

  var found = List<Repeat>()

  // For each position, the repeat around it that reaches furthest.
  var covers: List<Repeat?> = List.filled(size, none)
  for period in 1..=size / (steps + 1) {
    reach = steps * period

    // The first round of any repeat includes a multiple of its period.
    var end = 0
    for anchor in 0..size - reach by period {
      if anchor + reach < end or not matches(anchor, period) { continue }

      // Measuring a known repeat again for each multiple of its period would take quadratic time.
      if covers[anchor] is some(known)
          and anchor + reach < known.end
          and period % known.period == 0 {
        end = known.end
        continue
      }

      var start = anchor
      while start > 0 and matches(start - 1, period) { start -= 1 }
      end = anchor + reach + 1
      while end < size and matches(end - reach, period) { end += 1 }
      if end - start < reach + period { continue }

      repeat = Repeat { start, end, period }
      found.push(repeat)
      for edit cover in covers[start..end] {
        if not (cover is some(known) and known.end >= end) { cover = repeat }
      }
    }
  }

  found
}

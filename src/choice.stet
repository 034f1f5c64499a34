// Chooses among foldings that compete for the same lines, by weighted interval scheduling.

// An offer to fold the lines `start..end`. `id` is for the caller.
pub data Offer { start: Size, end: Size, saving: Int, id: Size } where start < end

pub spec fn are_apart(offers: [Offer]) -> Bool {
  every at in 1..offers.size { offers[at - 1].end <= offers[at].start }
}

pub spec fn total_saving(offers: [Offer]) -> Int { offers.sum(offer => offer.saving) }

pub fn best_of(offers: [Offer], line_count: Size) -> List<Offer> {
  require every offer in offers { offer.end <= line_count }

  // No line is folded twice, and the lines stay in order.
  claim are_apart(result)

  // A folding is only chosen if it saves text.
  claim every offer in result { offers.has(offer) and offer.saving > 0 }

  // No other choice saves more.
  claim every other: [Offer] {
    if are_apart(other) and (every offer in other { offers.has(offer) }) {
      total_saving(other) <= total_saving(result)
    }
  }

  prefixes = best_prefixes(offers.sorted_by(offer => offer.end), line_count)
  prove every other: [Offer] {
    if are_apart(other) and (every offer in other { offers.has(offer) }) {
      total_saving(other) <= prefixes[line_count].saving
    }
  } by {
    nothing_saves_more(prefixes, other, line_count)
  }

  trace_back(prefixes)
}

// The best choice for the lines before some point, with the offer that ends there, if it has one.
data Prefix { saving: Int, last: Offer? }

// Each prefix's saving comes from a shorter one.
spec fn is_reachable(prefixes: [Prefix]) -> Bool {
  prefixes.size > 0 and prefixes[0].saving == 0 and every end in 1..prefixes.size {
    match prefixes[end].last {
      some(offer) => offer.end == end
        and offer.saving > 0
        and prefixes[end].saving == prefixes[offer.start].saving + offer.saving
      none => prefixes[end].saving == prefixes[end - 1].saving
    }
  }
}

spec fn never_falls(prefixes: [Prefix]) -> Bool {
  every end in 0..prefixes.size {
    every start in 0..end { prefixes[start].saving <= prefixes[end].saving }
  }
}

spec fn accounts_for(prefixes: [Prefix], offer: Offer) -> Bool {
  offer.end < prefixes.size
    and prefixes[offer.start].saving + offer.saving <= prefixes[offer.end].saving
}

fn best_prefixes(offers: [Offer], line_count: Size) -> List<Prefix> {
  proved require every offer in offers { offer.end <= line_count }
  proved require every later in 0..offers.size {
    every at in 0..later { offers[at].end <= offers[later].end }
  }

  claim result.size == line_count + 1 and is_reachable(result) and never_falls(result)
  claim every offer in offers { accounts_for(result, offer) }
  claim every prefix in result {
    if prefix.last is some(offer) { offers.has(offer) }
  }

  var prefixes: List<Prefix> = [Prefix { saving: 0, last: none }], next = 0
  for end in 1..line_count + 1 {
    invariant prefixes.size == end and is_reachable(prefixes) and never_falls(prefixes)
    invariant every at in 0..next { accounts_for(prefixes, offers[at]) }
    invariant every at in next..offers.size { offers[at].end >= end }

    first = next
    while next < offers.size and offers[next].end == end { next += 1 }

    prefixes.push(next_prefix(prefixes, offers[first..next]))
  }

  prefixes
}

// `ending` has the offers that end with the next line.
fn next_prefix(prefixes: [Prefix], ending: [Offer]) -> Prefix {
  proved require prefixes.size > 0 and every offer in ending { offer.end == prefixes.size }
  spec without = prefixes[prefixes.size - 1].saving
  claim every offer in ending { prefixes[offer.start].saving + offer.saving <= result.saving }
  claim match result.last {
    some(offer) =>
      ending.has(offer) and without < result.saving == prefixes[offer.start].saving + offer.saving
    none => result.saving == without
  }

  var best = Prefix { saving: prefixes[prefixes.size - 1].saving, last: none }
  for offer in ending {
    saving = prefixes[offer.start].saving + offer.saving
    if saving > best.saving { best = Prefix { saving, last: offer } }
  }

  best
}

fn trace_back(prefixes: [Prefix]) -> List<Offer> {
  proved require is_reachable(prefixes)
  claim are_apart(result) and total_saving(result) == prefixes[prefixes.size - 1].saving
  claim every offer in result {
    offer.saving > 0 and any prefix in prefixes { prefix.last == offer }
  }

  var chosen = List<Offer>(), end = prefixes.size - 1
  while end > 0 {
    invariant total_saving(chosen) + prefixes[end].saving == prefixes[prefixes.size - 1].saving
    invariant every offer in chosen {
      end <= offer.start and offer.saving > 0 and any prefix in prefixes { prefix.last == offer }
    }

    if prefixes[end].last is some(offer) {
      chosen.push(offer)
      end = offer.start
    } else {
      end -= 1
    }
  }

  chosen.reversed()
}

proof fn nothing_saves_more(prefixes: [Prefix], chosen: [Offer], end: Int) {
  require 0 <= end < prefixes.size and prefixes[0].saving == 0 and never_falls(prefixes)
  require are_apart(chosen) and every offer in chosen { accounts_for(prefixes, offer) }
  require if chosen.last() is some(last) { last.end <= end }
  claim total_saving(chosen) <= prefixes[end].saving

  if chosen.last() is some(last) {
    nothing_saves_more(prefixes, chosen[..chosen.size - 1], last.start)
  }
}

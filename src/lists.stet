// What the prelude's lists lack.

// Like `List.filled_by`, but makes the items with the lowest ranks first.
pub fn filled_by_rank<T>(ranks: [Int], item_at: fn(Size) -> T) -> List<T> {
  var done = List<(Size, T)>(), items = List<T>()
  for at in List.filled_by(ranks.size, at => at).sorted_by(at => ranks[at]) {
    done.push((at, item_at(at)))
  }

  done.sort_by(each => each.0)
  for (_, item) in take done { items.push(item) }
  items
}

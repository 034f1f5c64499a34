test "items are made in order of rank, and come back in their own order" {
  var order = List<Size>()
  items = filled_by_rank([5, -1, 5, 0], at => {
    order.push(at)
    10 * at
  })

  expect items == [0, 10, 20, 30]
  expect order == [1, 3, 0, 2]
}

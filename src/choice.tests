// Each offer is a start, an end and a saving. Returns the positions of the chosen ones.
fn chosen(offers: [(Size, Size, Int)]) -> List<Size> {
  numbered = List.filled_by(offers.size, id => {
    (start, end, saving) = offers[id]
    Offer { start, end, saving, id }
  })

  best_of(numbered, 10).map(offer => offer.id)
}

test "two smaller savings beat the largest one" {
  expect chosen([(5, 10, 6), (2, 8, 10), (0, 5, 6)]) == [2, 0]
  expect chosen([(5, 10, 6), (2, 8, 13), (0, 5, 6)]) == [1]
}

test "a folding that saves nothing isn't chosen" {
  expect chosen([(0, 2, 0), (2, 4, -1)]) == []
  expect chosen([]) == []
}

test "a tie goes to the first offer" { expect chosen([(0, 4, 5), (0, 4, 5)]) == [0] }

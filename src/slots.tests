// Returns a new slot's width after each of these page numbers.
fn widths(needs: [Width]) -> List<Int> {
  var slot = Slot {}, history = List<Int>()
  for needed in needs {
    slot = slot.fitted(needed)
    history.push(slot.width)
  }

  history
}

test "a reference that keeps flipping gets the room for its longer form" {
  expect widths([4, 2, 4, 2, 4, 2, 4, 2]) == [4, 2, 4, 2, 4, 4, 4, 4]
}

test "a slot that has stopped narrowing can still grow" {
  expect widths([3, 2, 1, 2, 1, 5, 1]) == [3, 2, 1, 2, 2, 5, 5]
}

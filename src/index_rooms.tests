// Returns a new room's length after each of these needs.
fn lengths(needs: [Size]) -> List<Int> {
  var room = Room {}, history = List<Int>()
  for needed in needs {
    room = room.fitted(needed)
    history.push(room.length)
  }

  history
}

test "an index that keeps flipping keeps its greatest length, and can still grow" {
  expect lengths([5, 4, 5, 4, 5, 4, 5, 6, 1]) == [5, 4, 5, 4, 5, 5, 5, 6, 6]
  expect lengths([4, 3, 5, 4, 3, 5, 4, 3]) == [4, 3, 5, 4, 3, 5, 5, 5]
}

test "an index that only shrinks isn't flipping" {
  expect lengths([9, 8, 8, 7, 6, 6, 5, 4]) == [9, 8, 8, 7, 6, 6, 5, 4]
}

// For each of these, the index has a line, or a bare term and a subterm.
type Shape = List<Bool> where 1 <= it.size <= 6

fn lines_of(shape: Shape) -> List<IndexLine> {
  var listed = List<IndexLine>()
  for is_bare in shape {
    if is_bare {
      listed.push(IndexLine { text: "term", keeps_with_next: true })
    }

    listed.push(IndexLine { text: "entry" })
  }

  listed
}

// This is why a book settles once its rooms have.
test "where the text after an index falls depends on its room, and not on its entries" (
  first: Shape,
  second: Shape,
) {
  blocks = markup.parse("{"a\n\n".repeat(each(0..3))}\{index}\nb\n\{index}\n# c\nd")
  format = Format { width: 20, lines: each(4, 5), numerals: :arabic }
  reserved = [Room { length: 19, flips: flips_to_reserve }; 2]

  // Page numbers can't change whether the first term is bare.
  layouts = [first, second].map(shape => {
    indexes = fit(blocks, format, Map(), lines_of(first[..1]) + lines_of(shape), reserved)
    typeset.set_pages(blocks, format, 1, Map(), indexes.lines)
      .map(page => page.items.filter(item => item is not :entry(_) | :text("")))
  })

  expect layouts[0] == layouts[1]
}

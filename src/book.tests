import ./citations { Citation }
import ./pages { Item, Reference }
import ./terms { IndexMark }

fn arabic(number: Int) -> Folio { Folio { number, numerals: :arabic } }
fn page(number: Int, items: [Item] = []) -> Page { Page { folio: arabic(number), items } }

fn reference_to(folio: Folio?, serial: Size? = none) -> Item {
  :reference(Reference { citation: Citation { label: "x", serial }, folio })
}

fn citing(folio: Folio?) -> List<List<Page>> {
  [
    [page(1, [:text("see "), reference_to(folio), :line_end]), page(2)],
    [page(3), page(4, [:label("x"), :text("here"), :line_end])],
  ]
}

test "pages that agree make a book" {
  bound = bind(citing(arabic(4))) else panic("it was refused")
  expect bound.openings == [0, 2]
  margin = " ".repeat(19)
  expect bound.text(20).split('\u{c}').list()
    == ["see 4\n\n{margin}1\n", "\n2\n", "\n{margin}3\n", "here\n\n4\n"]
}

test "a \{where:NAME} prints the words for the page that it's on, and is checked as a number is" {
  pointer = reference_to(arabic(4), serial: 0)
  var set = List.filled_by(6, i => page(i + 1, [pointer, :line_end]))
  set[3].items.push(:label("x"))
  bound = bind([set]) else panic("it was refused")
  expect bound.text(20).split('\u{c}').map(printed => printed.lines()[0])
    == ["page 4", "page 4", "overleaf", "this page", "opposite", "page 4"]

  set[3].items.truncate(2)
  set[4].items.push(:label("x"))
  expect bind([set]) is none
}

test "a reference to the wrong page, or to none, is refused" {
  expect bind(citing(arabic(3))) is none
  expect bind(citing(Folio { number: 4, numerals: :roman })) is none
  expect bind(citing(none)) is none
  expect bind(citing(arabic(4))[..1]) is none
}

test "a gap, an overlap or a chapter that opens on the left is refused" {
  expect bind([[page(1), page(2)], [page(5), page(6)]]) is none
  expect bind([[page(1), page(2)], [page(1), page(2)]]) is none
  expect bind([[page(3), page(4)]]) is none
  expect bind([[page(1)], [page(2)]]) is none
  expect bind([[page(1), page(2)], []]) is none
}

// The book has a mark on page 2, a true index before it, and these items after it.
fn index_checked_with(items: [Item]) -> List<Text>? {
  marked = page(2, [:index_mark(IndexMark { kind: :here, written: "rain" })])
  bound = bind([[page(1, [:index, :entry("rain, 2")]), marked, page(3, items), page(4)]])
  (bound else panic("it has no references")).checked_index(20)
}

test "each index has to have just the lines that the marks on the pages call for" {
  expect index_checked_with([]) is some(["rain, 2"])
  expect index_checked_with([:index, :entry("rain, 2")]) is some(["rain, 2"])
  expect index_checked_with([:index, :entry("rain, 3")]) is none
  expect index_checked_with([:index]) is none
  expect index_checked_with([:entry("snow, 1")]) is none
  expect index_checked_with([:index_mark(IndexMark { kind: :here, written: "rain" })]) is none
}

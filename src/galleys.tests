import ./board { Chapter }
import ./folios { Numerals }
import ./pages { Format }
import ./reports { Place }
import ./samples { filler, flipping_index, flipping_text, flipping_where }

fn board_for(source: Str, numerals: Numerals, report: Report?) -> Board {
  format = Format { width: 20, lines: 4, numerals }
  Board([Chapter { name: "a", source: reports.digest(source), format, report }])
}

// Lays out a book of one chapter until it isn't stale, and returns each attempt.
pub fn attempts(source: Str, numerals: Numerals) -> List<Galley> {
  var made = List<Galley>()
  loop {
    view = board_for(source, numerals, made.last()?.report)
    if view.jobs().is_empty() { return made }
    expect made.size < 20
    made.push(lay_out(view, 0, source, "first"))
  }
}

fn printed_references(made: [Galley]) -> List<Text> {
  made.map(galley => galley.report.assumptions[0].reference.folio?.text() else "?")
}

test "a report says where the labels fell, and what the references assumed" {
  made = attempts("\{page:x} \{page:x}\n{filler(8)}\{label:x}a", :arabic)
  expect printed_references(made) == ["?", "3"]
  expect made[1].report.places == [Place { label: "x", offset: 2 }]
  expect made[1].report.page_count == 4 and made[1].report.assumptions.size == 1
  expect made[1].pages[0].text(20).starts_with("3 3\n")
}

test "a reference that keeps flipping settles, with room reserved" {
  made = attempts(flipping_text(), :roman)
  expect printed_references(made) == ["?", "viii", "ix", "viii", "ix", "viii", "ix"]

  settled = made[made.size - 1]
  expect settled.report.assumptions[0].slot.width == 4
  expect settled.pages[0].text(20).starts_with("See what is on p.\nix\n")
  expect settled.pages[8].text(20).starts_with("TARGET\n")
}

test "reserved room is given back after an edit" {
  view = board_for(flipping_text(), :roman, attempts(flipping_text(), :roman).last()?.report)
  expect lay_out(view, 0, flipping_text(), "second").report.assumptions[0].slot.width == 2
}

test "a report says where the marks fell" {
  marks = attempts("a\{index:x}\n{filler(8)}\{index:y}b", :arabic)[0].report.marks
  expect marks.map(place => "{place.mark.written} {place.offset}") == ["x 0", "y 2"]
}

test "an index's reserved room is given back after an edit" {
  settled = attempts(flipping_index(), :roman).last()?.report
  expect settled is some(report) and report.index_rooms[0].length == 2

  view = board_for(flipping_index(), :roman, settled)
  expect lay_out(view, 0, flipping_index(), "second").report.index_rooms[0].length == 1
}

fn slot_widths(galley: Galley) -> List<Int> {
  galley.report.assumptions.map(assumed => assumed.slot.width)
}

test "each \{where:NAME} gets just the room for its own words, even in the first layout" {
  made = attempts(
    "\{page:x} \{where:x}\n{filler(3)}\{where:x}\n{filler(3)}\{label:x}\{where:x}",
    :arabic,
  )
  expect made.map(galley => slot_widths(galley)) == [[1, 6, 8, 9], [1, 6, 8, 9]]
  expect made[1].pages[..3].map(page => Text(page.text(20).lines()[0]))
    == ["3 page 3", "opposite", "this page"]
}

test "a \{where:NAME} that pushes itself on to the next page gets reserved room, and no other does" {
  settled = attempts("{flipping_where()}\n\{where:x}", :arabic).last() else panic("it was laid out")
  expect slot_widths(settled) == [9, 6]
  expect settled.pages[0].text(20).lines()[3] == "It is back on"
  expect settled.pages[1].text(20).starts_with("page 1\n\npage 1\n")
}

test "a \{where:NAME} is fitted to where the index has pushed it" {
  marks = `{index:a}{index:b}{index:c}`
  settled = attempts("\{label:x}\n\{index}\n\{where:x}{marks}", :arabic).last()
    else panic("it was laid out")
  expect slot_widths(settled) == [6] and settled.pages[1].text(20).starts_with("page 1\n")
}

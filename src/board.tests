import ./citations { Citation }
import ./pages { Reference }
import ./reports { Assumption, MarkPlace, PageCount, Place }
import ./slots { Slot }
import ./terms { IndexMark }

const format = Format { width: 20, lines: 4, numerals: :arabic }

pub fn reported(first_page: Int, page_count: PageCount) -> Report {
  Report {
    source: "text",
    format,
    first_page,
    assumptions: [],
    page_count,
    places: [],
    edition: "",
  }
}

pub fn assuming(label: Str, number: Int?, serial: Size? = none) -> Assumption {
  folio = number.map(n => Folio { number: n, numerals: :arabic })
  Assumption { reference: Reference { citation: Citation { label, serial }, folio }, slot: Slot {} }
}

pub fn labeled(label: Str, page_count: PageCount, offset: Size) -> Report {
  Report { ..reported(1, page_count), places: [Place { label, offset }] }
}

fn marking(first_page: Int, offset: Size) -> Report {
  mark = IndexMark { kind: :here, written: "rain" }
  Report { ..reported(first_page, 2), marks: [MarkPlace { mark, offset }] }
}

pub fn board_of(posted: [Report?]) -> Board {
  Board(posted.map(report => Chapter { name: "a", source: "text", format, report }))
}

test "a chapter that grows moves only those after it" {
  expect board_of([reported(1, 2), reported(3, 4), reported(7, 2)]).jobs().is_empty()
  grown = board_of([reported(1, 2), reported(3, 6), reported(7, 2)])
  expect grown.first_pages == [1, 3, 9]
  expect grown.jobs() == [Job { position: 2, reason: :moved }]
}

test "chapters of unknown length come before those that have only moved" {
  edited = Report { ..reported(3, 2), source: "older" }
  narrower = Report { ..reported(5, 2), format: Format { ..format, width: 30 } }
  expect board_of([none, edited, narrower, reported(99, 2)]).jobs().map(job => job.reason)
    == [:new, :edited, :reformatted]
}

test "a chapter is redone when a label that it refers to moves, appears or goes" {
  target = Report { ..reported(3, 2), places: [Place { label: "x", offset: 1 }] }
  citing = Report { ..reported(1, 2), assumptions: [assuming("x", 4)] }
  expect board_of([citing, target]).jobs().is_empty()

  redo = [Job { position: 0, reason: :target_moved("x") }]
  expect board_of([Report { ..citing, assumptions: [assuming("x", 3)] }, target]).jobs() == redo
  expect board_of([Report { ..citing, assumptions: [assuming("x", none)] }, target]).jobs() == redo
  expect board_of([citing, reported(3, 2)]).jobs() == redo
}

test "a reference to a label that's nowhere isn't redone for ever" {
  citing = Report { ..reported(1, 2), assumptions: [assuming("x", none)] }
  expect board_of([citing]).jobs().is_empty()
}

test "a chapter's marks move with it, even before it's laid out again" {
  entries = board_of([marking(1, 1), reported(3, 4), marking(5, 0)]).entries
  expect entries.size == 1 and entries[0].runs.map(run => run.first) == [2, 7]
}

test "an index is redone when the entries change, once the other chapters agree" {
  listing = Report { ..reported(3, 2), entries: board_of([marking(1, 0)]).entries }
  expect board_of([marking(1, 0), listing]).jobs().is_empty()
  expect board_of([marking(1, 1), listing]).jobs()
    == [Job { position: 1, reason: :entries_changed }]
  expect board_of([marking(1, 1), listing, reported(9, 2)]).jobs()
    == [Job { position: 2, reason: :moved }]
}

test "a board that's updated is as if the newer report had been read with the others" {
  var posted: List<Report?> = [labeled("x", 2, 0), labeled("y", 4, 3), labeled("z", 2, 1)]
  var view = board_of(posted)
  position = each(0..3)
  newer = labeled(["x", "y", "z"][position], each(2, 6), each(0, 1))
  expect view.update(position, newer)
  posted[position] = newer
  expect view == board_of(posted)

  expect not view.update(position, labeled("other", 8, 0)) and view == board_of(posted)
}

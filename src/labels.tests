import ./board { Chapter }
import ./galleys
import ./pages { Format }
import ./reports
import ./samples { flipping_text, flipping_where }

// Lays out chapters named 0, 1 and so on, until they agree.
fn settled(texts: [Text]) -> Board {
  format = Format { width: 20, lines: 4, numerals: :roman }
  var chapters = List.filled_by(texts.size, i => {
    Chapter { name: "{i}", source: reports.digest(texts[i]), format, report: none }
  })

  loop {
    view = Board(chapters)
    job = view.jobs().first() else return view
    chapters[job.position].report =
      galleys.lay_out(view, job.position, texts[job.position], "").report
  }
}

test "labels that are missing or repeated are all reported" {
  expect mistakes(settled([`a{label:x} b{label:x} {page:y}`, `c{label:x} {page:x}`])) == [
    `0: {label:x} is already in 0`,
    `0: {page:y} has no label in any chapter`,
    `1: {label:x} is already in 0`,
  ]
}

test "a missing label is reported once for each chapter and kind of reference" {
  expect mistakes(settled([`{where:y} {page:y} {where:y} {where:z} {page:y}`, `{where:y}`])) == [
    `0: {where:y} has no label in any chapter`,
    `0: {page:y} has no label in any chapter`,
    `0: {where:z} has no label in any chapter`,
    `1: {where:y} has no label in any chapter`,
  ]
}

test "a repeated label is reported, even if a \{where:NAME} is beside one of them" {
  expect mistakes(settled([`a{label:x} {where:x}`, `b{label:x} {where:x}`]))
    == [`1: {label:x} is already in 0`]
}

test "there's nothing to say about an ordinary book" {
  view = settled([`{page:x} {where:x} a{label:unused}`, `b{label:x} {where:x}`])
  expect mistakes(view).is_empty() and reservations(view).is_empty()
}

test "reserved room is reported" {
  expect reservations(settled([flipping_text()]))
    == [`0: {page:x} kept flipping, so 4 columns are reserved for ix`]
  expect reservations(settled([flipping_where()]))
    == [`0: {where:x} kept flipping, so 9 columns are reserved for page i`]
}

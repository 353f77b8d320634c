import ./manuscript { Source }
import ./pages { Format }

fn manuscript_of(texts: [Text]) -> Manuscript {
  format = Format { width: 20, lines: 4, numerals: :arabic }
  sources = texts.map(text => Source { name: text, digest: reports.digest(text), format })
  Manuscript { width: 20, sources }
}

// Lays out every chapter in each round, on the reports of the round before.
fn after_rounds(count: Int, texts: [Text]) -> List<Galley> {
  var made = List<Galley>()
  for _ in 0..count {
    view = board_of(manuscript_of(texts), List.filled_by(texts.size, i => made.get(i)?.report))
    made = List.filled_by(texts.size, i => galleys.lay_out(view, i, texts[i], ""))
  }

  made
}

const linked: List<Text> = [`See {page:x}`, `Here{label:x}`]

test "galleys make a book once they agree, and not before" {
  expect reach(manuscript_of(linked), after_rounds(1, linked)) is none

  posted = after_rounds(2, linked)
  agreed = reach(manuscript_of(linked), posted) else panic("they agree")
  expect agreed.bound.pages == posted[0].pages + posted[1].pages
}

test "galleys that agree with each other don't make a book that has been edited" {
  expect reach(manuscript_of([`Cf. {page:x}`, linked[1]]), after_rounds(2, linked)) is none
}

test "galleys don't make a book while its index is stale" {
  texts: List<Text> = [`Here{index:rain}`, `{index}`]
  posted = after_rounds(2, texts)
  expect reach(manuscript_of(texts), posted)?.index is some(["rain, 1"])

  edited: List<Text> = [`Here{index:snow}`, `{index}`]
  expect reach(manuscript_of(edited), [after_rounds(2, edited)[0], posted[1]]) is none
}

import ./terms { Kind }

// Pages up to this one are front matter.
const last_roman = 4

fn folio_of(number: Int) -> Folio {
  Folio { number, numerals: if number <= last_roman { :roman } else { :arabic } }
}

fn sighting(kind: Kind, written: Str, number: Int) -> Sighting {
  Sighting { mark: IndexMark { kind, written }, folio: folio_of(number) }
}

fn outline(marks: [Sighting]) -> List<Text> {
  entries_of(marks).map(entry => "{entry.term.main} {entry.runs.map(run => (run.first, run.last))}")
}

test "pages in a row are joined, but not front matter to main pages" {
  expect outline([1, 3, 3, 4, 5, 7, 8, 9].map(number => sighting(:here, "a", number)))
    == ["a [(1, 1), (3, 4), (5, 5), (7, 9)]"]
}

test "a span has all its pages, whatever is marked inside it" {
  expect outline([
    sighting(:from, "b", 5),
    sighting(:from, "a", 6),
    sighting(:here, " b", 7),
    sighting(:to, "b ", 10),
    sighting(:to, "a", 12),
    sighting(:here, "b", 12),
  ]) == ["a [(6, 12)]", "b [(5, 10), (12, 12)]"]
}

type Name = a | b | c
type Step = turn_page | mark(Name) | open_or_close(Name)

// The model turns the pages one at a time, and notes each under every term whose span is open.
test "an entry has just the pages that are marked, in order and in as few runs as can be" (
  steps: List<Step>,
) {
  var marks = List<Sighting>(), open = List<Name>(), expected = Set<(Text, Folio)>(), page = 1
  for step in steps + [Step.turn_page] {
    match step {
      :mark(name) => marks.push(sighting(:here, name.name, page))
      :open_or_close(name) => {
        marks.push(sighting(if open.has(name) { :to } else { :from }, name.name, page))
        if open.has(name) { open.retain(other => other != name) } else { open.push(name) }
      }
      :turn_page => {
        if page == last_roman {
          for name in replace(edit open, []) { marks.push(sighting(:to, name.name, page)) }
        }

        page += 1
        for name in open { expected.add((name.name, folio_of(page))) }
      }
    }
  }

  for name in open { marks.push(sighting(:to, name.name, page)) }
  for seen in marks { expected.add((seen.mark.written, seen.folio)) }

  var listed = Set<(Text, Folio)>()
  for entry in entries_of(marks) {
    for i, run in entry.runs {
      if i > 0 {
        expect run.first > entry.runs[i - 1].last + 1 or run.first == last_roman + 1
      }

      for number in run.first..=run.last {
        expect listed.add((entry.term.main, Folio { number, numerals: run.numerals }))
      }
    }
  }

  expect listed == expected
}

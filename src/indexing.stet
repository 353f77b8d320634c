// Works out the index's entries from the pages that the marks fall on.
import ./folios { Folio, Numerals }
import ./pages { Page }
import ./terms { IndexMark, Term }

pub data Sighting { mark: IndexMark, folio: Folio }

// One page, or several in a row.
pub data Run { first: Int, last: Int, numerals: Numerals }

pub data Entry { term: Term, runs: List<Run> }

pub fn marks_on(set: [Page]) -> List<Sighting> {
  var marks = List<Sighting>()
  for page in set {
    for item in page.items {
      if item is :mark(mark) { marks.push(Sighting { mark, folio: page.folio }) }
    }
  }

  marks
}

// The marks are in the book's order. A term that only has subterms gets no entry of its own.
pub fn entries_of(marks: [Sighting]) -> List<Entry> {
  var entries = List<Entry>()
  for term, own in marks.group_by(seen => seen.mark.term()) {
    entries.push(Entry { term, runs: runs_of(own) })
  }

  entries.sort_by(entry => entry.term.sort_key())
  entries
}

// The marks are all of one term.
fn runs_of(marks: [Sighting]) -> List<Run> {
  var runs = List<Run>(), is_in_span = false
  for seen in marks {
    Folio { number, numerals } = seen.folio
    if edit runs.last() is some(run)
        and run.numerals == numerals
        and (is_in_span or number - 1 <= run.last) {
      run.last = number
    } else {
      runs.push(Run { first: number, last: number, numerals })
    }

    if seen.mark.kind is not :here { is_in_span = seen.mark.kind is :from }
  }

  runs
}

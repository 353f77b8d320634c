// Works out the index's entries from the pages that the marks fall on.
import ./folios { Folio, Numerals }
import ./pages { Page }
import ./terms { IndexMark, Term }

pub data Sighting { mark: IndexMark, folio: Folio }

// One page, or several in a row.
pub data Run { first: Int, last: Int, numerals: Numerals }

pub data Entry { term: Term, runs: List<Run> }

pub spec fn sightings(set: [Page]) -> [Sighting] {
  set.flat_map(page => page.items.flat_map(item => {
    if item is :index_mark(mark) { [Sighting { mark, folio: page.folio }] } else { [] }
  }))
}

pub spec fn are_in_order(marks: [Sighting]) -> Bool {
  every j in 0..marks.size {
    every i in 0..j { marks[i].folio.number <= marks[j].folio.number }
  }
}

// The entries list that page under that term.
pub spec fn lists(entries: [Entry], term: Term, folio: Folio) -> Bool {
  any entry in entries { entry.term == term and has_page(entry.runs, folio) }
}

spec fn has_page(runs: [Run], folio: Folio) -> Bool {
  any run in runs {
    run.numerals == folio.numerals and run.first <= folio.number <= run.last
  }
}

// One of the term's marks or spans falls on that page.
pub spec fn falls_on(marks: [Sighting], term: Term, folio: Folio) -> Bool {
  covers(marks.filter(seen => seen.mark.term() == term), folio)
}

// The page has a mark, or is passed on the way from one mark to the next while a span is open.
spec fn covers(marks: [Sighting], folio: Folio) -> Bool {
  any i, seen in marks {
    seen.folio == folio
      or (is_span_open(marks[..i]) and is_between(marks[i - 1].folio, folio, seen.folio))
  }
}

spec fn is_span_open(marks: [Sighting]) -> Bool {
  claim if result { marks.size > 0 }

  last = marks.last() else return false
  if last.mark.kind is :here {
    is_span_open(marks[..marks.size - 1])
  } else {
    last.mark.kind is :from
  }
}

spec fn is_between(first: Folio, folio: Folio, last: Folio) -> Bool {
  first.number < folio.number < last.number and first.numerals == folio.numerals == last.numerals
}

// The runs are in order, and two only touch where the front matter meets the main pages.
spec fn are_apart(runs: [Run]) -> Bool {
  every i, run in runs {
    run.first <= run.last
      and (i == 0 or runs[i - 1].last + 1 < run.first or runs[i - 1].numerals != run.numerals)
  }
}

pub fn marks_on(set: [Page]) -> List<Sighting> {
  claim result == sightings(set)
  claim if every offset, page in set { page.folio.number == offset + 1 } { are_in_order(result) }

  var marks = List<Sighting>()
  for page in set {
    for item in page.items {
      if item is :index_mark(mark) { marks.push(Sighting { mark, folio: page.folio }) }
    }
  }

  marks
}

// The marks are in the book's order. A term that only has subterms gets no entry of its own.
pub fn entries_of(marks: [Sighting]) -> List<Entry> {
  claim if are_in_order(marks) {
    every term: Term {
      every folio: Folio { lists(result, term, folio) == falls_on(marks, term, folio) }
    }
  }

  var entries = List<Entry>()
  for term, own in marks.group_by(seen => seen.mark.term()) {
    entries.push(Entry { term, runs: runs_of(own) })
  }

  entries.sort_by(entry => entry.term.sort_key())
  entries
}

// The marks are all of one term.
fn runs_of(marks: [Sighting]) -> List<Run> {
  claim if are_in_order(marks) {
    are_apart(result) and every folio: Folio { has_page(result, folio) == covers(marks, folio) }
  }

  var runs = List<Run>(), is_in_span = false
  for i, seen in marks {
    invariant is_in_span == is_span_open(marks[..i])
    invariant runs.is_empty() == (i == 0)
    invariant if runs.last() is some(latest) {
      latest.last == marks[i - 1].folio.number and latest.numerals == marks[i - 1].folio.numerals
    }

    Folio { number, numerals } = seen.folio
    if edit runs.last() is some(run)
        and run.numerals == numerals
        and (is_in_span or number - 1 <= run.last) {
      run.last = number
    } else {
      runs.push(Run { first: number, last: number, numerals })
    }

    if seen.mark.kind is not :here { is_in_span = seen.mark.kind is :from }
  }

  runs
}

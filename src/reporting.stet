// Works out what a chapter's report says about its pages.
import ./citations { Citation }
import ./folios { Folio }
import ./lines { Insert, Inserts }
import ./pages { Page, Reference, has_label }
import ./reports { Assumption, MarkPlace, Place, Report }

// The report tells the whole truth about the pages' numbers, labels and references.
pub spec fn is_truthful(report: Report, set: [Page]) -> Bool {
  has_numbers_of(report, set)
    and are_places_in(report.places, set)
    and lists_references(report.assumptions, set)
}

pub spec fn has_numbers_of(report: Report, set: [Page]) -> Bool {
  report.page_count == set.size and every offset, page in set {
    page.folio.number == report.first_page + offset
      and page.folio.numerals == report.format.numerals
  }
}

// Each place has its label, and each label on the pages has its place.
pub spec fn are_places_in(places: [Place], set: [Page]) -> Bool {
  (every place in places {
    place.offset < set.size and has_label(set[place.offset], place.label)
  })
    and every offset, page in set {
      every item in page.items {
        if item is :label(label) {
          any place in places { place.label == label and place.offset == offset }
        }
      }
    }
}

pub spec fn lists_references(assumptions: [Assumption], set: [Page]) -> Bool {
  every page in set {
    every item in page.items {
      if item is :reference(reference) {
        any assumed in assumptions {
          assumed.reference.citation.label == reference.citation.label
            and assumed.reference.folio == reference.folio
        }
      }
    }
  }
}

pub fn assumptions_of(inserts: Inserts, set: [Page]) -> List<Assumption> {
  claim result.all_distinct(assumed => assumed.reference.citation)
  claim every assumed in result {
    inserts.get(assumed.reference.citation)
      == Insert { folio: assumed.reference.folio, slot: assumed.slot }
  }

  claim every citation, _ in inserts {
    any assumed in result { assumed.reference.citation == citation }
  }

  var where_folios = Map<Citation, Folio>()
  for page in set {
    for item in page.items {
      if item is :reference(reference) and reference.citation.is_where() {
        where_folios[reference.citation] = page.folio
      }
    }
  }

  inserts.map((citation, insert) => {
    Assumption {
      reference: Reference { citation, folio: insert.folio },
      slot: insert.slot,
      printed_on: where_folios.get(citation),
    }
  })
}

pub fn places_in(set: [Page]) -> List<Place> {
  claim are_places_in(result, set)

  var places = List<Place>()
  for offset, page in set {
    for item in page.items {
      if item is :label(label) { places.push(Place { label, offset }) }
    }
  }

  places
}

pub fn marks_in(set: [Page]) -> List<MarkPlace> {
  var marks = List<MarkPlace>()
  for offset, page in set {
    for item in page.items {
      if item is :index_mark(mark) { marks.push(MarkPlace { mark, offset }) }
    }
  }

  marks
}

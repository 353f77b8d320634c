// Lays out one chapter on what the board says about the others.
import ./board { Board }
import ./citations { Citation }
import ./folios { Folio }
import ./indexing { Entry }
import ./ink
import ./lines { Insert, Inserts }
import ./listing { IndexLine }
import ./markup { Block }
import ./pages { Page, Reference, has_label }
import ./where_slots
import ./reports { Assumption, Digest, MarkPlace, Place, Report }
import ./index_rooms { FittedIndexes, Room }
import ./slots { Slot }
import ./typeset

// A chapter's pages, and the report on them.
pub data Galley { report: Report, pages: List<Page> }

// The report tells the whole truth about the pages' numbers, labels and references.
pub spec fn is_truthful(report: Report, set: [Page]) -> Bool {
  has_numbers_of(report, set)
    and are_places_in(report.places, set)
    and lists_references(report.assumptions, set)
}

pub spec fn has_numbers_of(report: Report, set: [Page]) -> Bool {
  report.page_count == set.size and every offset, page in set {
    page.folio.number == report.first_page + offset
      and page.folio.numerals == report.format.numerals
  }
}

// Each place has its label, and each label on the pages has its place.
pub spec fn are_places_in(places: [Place], set: [Page]) -> Bool {
  (every place in places {
    place.offset < set.size and has_label(set[place.offset], place.label)
  })
    and every offset, page in set {
      every item in page.items {
        if item is :label(label) {
          any place in places { place.label == label and place.offset == offset }
        }
      }
    }
}

pub spec fn lists_references(assumptions: [Assumption], set: [Page]) -> Bool {
  every page in set {
    every item in page.items {
      if item is :reference(reference) {
        any assumed in assumptions {
          assumed.reference.citation.label == reference.citation.label
            and assumed.reference.folio == reference.folio
        }
      }
    }
  }
}

spec fn cites(blocks: [Block], citation: Citation) -> Bool {
  any block in blocks {
    any word in block.words {
      any piece in word { piece is :reference(found) and found == citation }
    }
  }
}

spec fn carries_on(earlier: [Assumption], later: [Assumption]) -> Bool {
  if earlier.all_distinct(assumed => assumed.reference.citation) {
    every was in earlier {
      every now in later {
        if now.reference.citation == was.reference.citation { slots.may_follow(was.slot, now.slot) }
      }
    }
  }
}

// Ordinary prose fits after fewer settings than this, and sooner than if it were fitted in order.
const usual_settings = 12

pub fn lay_out(view: Board, index: Size, source: [u8], edition: Digest) -> Galley {
  require index < view.chapters.size
  claim terminates

  // The report names the text that was really set, which may be newer than the one on the board.
  claim if succeeds { result.report.source == reports.digest(source) }

  // All that's in that text is on the pages, once and in order.
  claim if succeeds {
    ink.spelled(ink.of_pages(result.pages)) == markup.wording(source)
  }

  claim if succeeds and markup.parse(source) returns parsed {
    ink.of_pages(result.pages) == ink.of_blocks(parsed)
  }

  claim if succeeds { is_truthful(result.report, result.pages) }

  // It assumes just what the board says, so it's only stale once that or the text has changed.
  claim if succeeds {
    result.report.format == view.chapters[index].format
      and result.report.first_page == view.first_pages[index]
      and every assumed in result.report.assumptions {
        assumed.reference.folio == view.folio_of(assumed.reference.citation.label)
      }
  }

  // It only depends on the entries if it has an index, so other chapters are never redone for them.
  claim if succeeds and markup.parse(source) returns parsed {
    if any block in parsed { block.style is :index } {
      result.report.entries == view.entries
    } else {
      result.report.entries is none
    }
  }

  // It has one slot for each of the text's citations, and the pages were set with that room.
  claim if succeeds {
    result.report.assumptions.all_distinct(assumed => assumed.reference.citation)
  }

  claim if succeeds and markup.parse(source) returns parsed {
    every citation: Citation {
      cites(parsed, citation)
        == any assumed in result.report.assumptions { assumed.reference.citation == citation }
    }
  }

  claim if succeeds {
    any typeset.set_pages(_, asked, _, given, _) returned made {
      asked == result.report.format
        and made == result.pages
        and every assumed in result.report.assumptions {
          given.get(assumed.reference.citation)?.slot == assumed.slot
        }
    }
  }

  // Each page number fits in its room.
  claim if succeeds {
    every assumed in result.report.assumptions {
      assumed.reference.citation.is_where()
        or assumed.slot.width >= assumed.reference.citation.words(assumed.reference.folio).size
    }
  }

  // So do the words of each {where:NAME}, on the page where they fell, and with none to spare
  // unless they have kept flipping.
  claim if succeeds {
    last typeset.set_pages(_, _, _, given, _) returned made
      and made == result.pages
      and where_slots.are_fitted(given, made)
  }

  // Until the author edits the book, each slot carries on from the chapter's last report. So it
  // can only change a limited number of times, however many layouts there are.
  claim if succeeds { result.report.edition == edition }
  claim if succeeds and view.chapters[index].report is some(last) and last.edition == edition {
    carries_on(last.assumptions, result.report.assumptions)
  }

  // So does each index's room, which can only flip a limited number of times.
  claim if succeeds and view.chapters[index].report is some(last) and last.edition == edition {
    index_rooms.carry_on(last.index_rooms, result.report.index_rooms)
  }

  chapter = view.chapters[index]
  first_page = view.first_pages[index]
  blocks = markup.parse(source)
  earlier = chapter.report_to_carry_on(edition)
  var inserts = inserts_for(blocks, view, slots_in(earlier?.assumptions else []))

  var entries: List<Entry>? = none, listed = List<IndexLine>()
  if blocks.any(block => block.style is :index) {
    entries = view.entries
    listed = listing.lines_of(view.entries, chapter.format.width)
  }

  earlier_rooms = earlier?.index_rooms else []
  spec first_inserts = inserts
  var setting_count = 0
  loop {
    invariant where_slots.follow(first_inserts, inserts)
    decreases where_slots.changes_left(inserts)

    indexes = if entries is none {
      FittedIndexes {}
    } else {
      index_rooms.fit(blocks, chapter.format, inserts, listed, earlier_rooms)
    }

    set = typeset.set_pages(blocks, chapter.format, first_page, inserts, indexes.lines)
    setting_count += 1
    if where_slots.fit_to_chapter(edit inserts, set) {
      // It doesn't help if the labels that move are far ahead, so it isn't done every time.
      if setting_count % usual_settings == 0 {
        where_slots.fit_by_stretches(edit inserts, blocks, chapter.format, indexes.lines, set)
      }

      continue
    }

    report = Report {
      source: reports.digest(source),
      format: chapter.format,
      first_page,
      assumptions: assumptions_of(inserts, set),
      entries,
      index_rooms: indexes.rooms,
      page_count: set.size,
      places: places_in(set),
      marks: marks_in(set),
      edition,
    }

    return Galley { report, pages: set }
  }
}

// A {where:NAME} keeps its earlier slot, until the pages show what it needs.
fn inserts_for(blocks: [Block], view: Board, earlier_slots: Map<Citation, Slot>) -> Inserts {
  claim every citation: Citation { result.has(citation) == cites(blocks, citation) }
  claim every citation, insert in result {
    insert.folio == view.folio_of(citation.label)
      and slots.may_follow(earlier_slots.get(citation) else Slot {}, insert.slot)
      and (citation.is_where() or insert.slot.width >= citation.words(insert.folio).size)
  }

  var inserts = Map<Citation, Insert>()
  for citation in citations_in(blocks) {
    folio = view.folio_of(citation.label)
    earlier = earlier_slots.get(citation) else Slot {}
    slot = if citation.is_where() { earlier } else { earlier.fitted(citation.words(folio).size) }
    inserts[citation] = Insert { folio, slot }
  }

  inserts
}

fn assumptions_of(inserts: Inserts, set: [Page]) -> List<Assumption> {
  claim result.all_distinct(assumed => assumed.reference.citation)
  claim every assumed in result {
    inserts.get(assumed.reference.citation)
      == Insert { folio: assumed.reference.folio, slot: assumed.slot }
  }

  claim every citation, _ in inserts {
    any assumed in result { assumed.reference.citation == citation }
  }

  var where_folios = Map<Citation, Folio>()
  for page in set {
    for item in page.items {
      if item is :reference(reference) and reference.citation.is_where() {
        where_folios[reference.citation] = page.folio
      }
    }
  }

  inserts.map((citation, insert) => {
    Assumption {
      reference: Reference { citation, folio: insert.folio },
      slot: insert.slot,
      printed_on: where_folios.get(citation),
    }
  })
}

fn slots_in(earlier: [Assumption]) -> Map<Citation, Slot> {
  claim if earlier.all_distinct(assumed => assumed.reference.citation) {
    every assumed in earlier { result.get(assumed.reference.citation) == assumed.slot }
  }

  Map.of(earlier, assumed => (assumed.reference.citation, assumed.slot))
}

fn citations_in(blocks: [Block]) -> Set<Citation> {
  claim every citation: Citation { result.has(citation) == cites(blocks, citation) }

  var cited = Set<Citation>()
  for block in blocks {
    for word in block.words {
      for piece in word {
        if piece is :reference(citation) { cited.add(citation) }
      }
    }
  }

  cited
}

fn places_in(set: [Page]) -> List<Place> {
  claim are_places_in(result, set)

  var places = List<Place>()
  for offset, page in set {
    for item in page.items {
      if item is :label(label) { places.push(Place { label, offset }) }
    }
  }

  places
}

fn marks_in(set: [Page]) -> List<MarkPlace> {
  var marks = List<MarkPlace>()
  for offset, page in set {
    for item in page.items {
      if item is :mark(mark) { marks.push(MarkPlace { mark, offset }) }
    }
  }

  marks
}

// Lays out one chapter on what the board says about the others.
import ./board { Board }
import ./citations { Citation }
import ./composing
import ./index_rooms
import ./ink
import ./lines { Insert, Inserts }
import ./markup { Block }
import ./pages { Page }
import ./reporting
import ./reports { Assumption, Digest, Report }
import ./slots { Slot }
import ./typeset
import ./where_slots

// A chapter's pages, and the report on them.
pub data Galley { report: Report, pages: List<Page> }

spec fn cites(blocks: [Block], citation: Citation) -> Bool {
  any block in blocks {
    any word in block.words {
      any piece in word { piece is :reference(found) and found == citation }
    }
  }
}

spec fn carries_on(earlier: [Assumption], later: [Assumption]) -> Bool {
  if earlier.all_distinct(assumed => assumed.reference.citation) {
    every was in earlier {
      every now in later {
        if now.reference.citation == was.reference.citation { slots.may_follow(was.slot, now.slot) }
      }
    }
  }
}

pub fn lay_out(view: Board, position: Size, source: [u8], edition: Digest) -> Galley {
  require position < view.chapters.size
  claim terminates

  // The report names the text that was really set, which may be newer than the one on the board.
  claim if succeeds { result.report.source == reports.digest(source) }

  // All that's in that text is on the pages, once and in order.
  claim if succeeds {
    ink.spelled(ink.of_pages(result.pages)) == markup.wording(source)
  }

  claim if succeeds and markup.parse(source) returns parsed {
    ink.of_pages(result.pages) == ink.of_blocks(parsed)
  }

  claim if succeeds { reporting.is_truthful(result.report, result.pages) }

  // It assumes just what the board says, so it's only stale once that or the text has changed.
  claim if succeeds {
    result.report.format == view.chapters[position].format
      and result.report.first_page == view.first_pages[position]
      and every assumed in result.report.assumptions {
        assumed.reference.folio == view.folio_of(assumed.reference.citation.label)
      }
  }

  // It only depends on the entries if it has an index, so other chapters are never redone for them.
  claim if succeeds and markup.parse(source) returns parsed {
    if any block in parsed { block.style is :index } {
      result.report.entries == view.entries
    } else {
      result.report.entries is none
    }
  }

  // It has one slot for each of the text's citations, and the pages were set with that room.
  claim if succeeds {
    result.report.assumptions.all_distinct(assumed => assumed.reference.citation)
  }

  claim if succeeds and markup.parse(source) returns parsed {
    every citation: Citation {
      cites(parsed, citation)
        == any assumed in result.report.assumptions { assumed.reference.citation == citation }
    }
  }

  claim if succeeds {
    any typeset.set_pages(_, asked, _, given, _) returned made {
      asked == result.report.format
        and made == result.pages
        and every assumed in result.report.assumptions {
          given.get(assumed.reference.citation)?.slot == assumed.slot
        }
    }
  }

  // Each page number fits in its room.
  claim if succeeds {
    every assumed in result.report.assumptions {
      assumed.reference.citation.is_where()
        or assumed.slot.width >= assumed.reference.citation.words(assumed.reference.folio).size
    }
  }

  // So do the words of each {where:NAME}, on the page where they fell, and with none to spare
  // unless they have kept flipping.
  claim if succeeds {
    last typeset.set_pages(_, _, _, given, _) returned made
      and made == result.pages
      and where_slots.are_fitted(given, made)
  }

  // Until the author edits the book, each slot carries on from the chapter's last report. So it
  // can only change a limited number of times, however many layouts there are.
  claim if succeeds { result.report.edition == edition }
  claim if succeeds and view.chapters[position].report is some(last) and last.edition == edition {
    carries_on(last.assumptions, result.report.assumptions)
  }

  // So does each index's room, which can only flip a limited number of times.
  claim if succeeds and view.chapters[position].report is some(last) and last.edition == edition {
    index_rooms.carry_on(last.index_rooms, result.report.index_rooms)
  }

  chapter = view.chapters[position]
  first_page = view.first_pages[position]
  blocks = markup.parse(source)
  entries = if blocks.any(block => block.style is :index) { some(view.entries) } else { none }
  earlier = chapter.report_to_carry_on(edition)
  var inserts = inserts_for(blocks, view, slots_in(earlier?.assumptions else []))
  composed = composing.compose(
    blocks,
    chapter.format,
    first_page,
    edit inserts,
    entries,
    earlier?.index_rooms else [],
  )

  report = Report {
    source: reports.digest(source),
    format: chapter.format,
    first_page,
    assumptions: reporting.assumptions_of(inserts, composed.pages),
    entries,
    index_rooms: composed.index_rooms,
    page_count: composed.pages.size,
    places: reporting.places_in(composed.pages),
    marks: reporting.marks_in(composed.pages),
    edition,
  }

  Galley { report, pages: composed.pages }
}

// A {where:NAME} keeps its earlier slot, until the pages show what it needs.
fn inserts_for(blocks: [Block], view: Board, earlier_slots: Map<Citation, Slot>) -> Inserts {
  claim every citation: Citation { result.has(citation) == cites(blocks, citation) }
  claim every citation, insert in result {
    insert.folio == view.folio_of(citation.label)
      and slots.may_follow(earlier_slots.get(citation) else Slot {}, insert.slot)
      and (citation.is_where() or insert.slot.width >= citation.words(insert.folio).size)
  }

  var inserts = Map<Citation, Insert>()
  for citation in citations_in(blocks) {
    folio = view.folio_of(citation.label)
    earlier = earlier_slots.get(citation) else Slot {}
    slot = if citation.is_where() { earlier } else { earlier.fitted(citation.words(folio).size) }
    inserts[citation] = Insert { folio, slot }
  }

  inserts
}

fn slots_in(earlier: [Assumption]) -> Map<Citation, Slot> {
  claim if earlier.all_distinct(assumed => assumed.reference.citation) {
    every assumed in earlier { result.get(assumed.reference.citation) == assumed.slot }
  }

  Map.of(earlier, assumed => (assumed.reference.citation, assumed.slot))
}

fn citations_in(blocks: [Block]) -> Set<Citation> {
  claim every citation: Citation { result.has(citation) == cites(blocks, citation) }

  var cited = Set<Citation>()
  for block in blocks {
    for word in block.words {
      for piece in word {
        if piece is :reference(citation) { cited.add(citation) }
      }
    }
  }

  cited
}

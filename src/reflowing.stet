// Chooses the chapters to lay out one after another, when a book is slow to settle.
//
// If each chapter's layout decides the next one's, a round that lays them out side by side only
// puts one more of them right, and moves all the rest. It's much quicker to reflow them in order,
// taking in each new report, and to leave the chapters that only need new numbers for later.
import ./board { Board, Job }
import ./folios { Folio }
import ./reports { Digest }

// Returns the first chapter from `start` on that's stale in a way that may move its own text, and
// so may make others stale in turn. It's never one whose index is all that's stale, since the
// board's entries may be out of date.
pub fn next_job(view: Board, start: Size, edition: Digest) -> Job? {
  claim if result is some(job) {
    start <= job.position < view.chapters.size and not board.is_current(view, job.position)
  }

  for position in start..view.chapters.size {
    reason = view.staleness(position) else continue
    if reason is :moved | :target_moved(_) and not keeps_its_slots(view, position, edition) {
      return Job { position, reason }
    }
  }

  none
}

// Returns true if the chapter's next layout would give each reference the room that it has now.
fn keeps_its_slots(view: Board, position: Size, edition: Digest) -> Bool {
  report = view.chapters[position].report_to_carry_on(edition) else return false
  shift = view.first_pages[position] - report.first_page
  report.assumptions.all(assumed => {
    citation = assumed.reference.citation
    here = assumed.printed_on.map(folio => Folio { ..folio, number: folio.number + shift })
    assumed.slot.fitted(citation.words(view.folio_of(citation.label), here).size) == assumed.slot
  })
}

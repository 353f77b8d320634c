// Decides whether the galleys that were posted make the book that the author wrote.
import ./board { Board, Chapter }
import ./book { Book }
import ./galleys { Galley }
import ./labels
import ./manuscript { BookError, Manuscript }
import ./pages { Page }
import ./reporting
import ./reports { Report }

pub data Agreement { view: Board, bound: Book, index: List<Text> }

pub fn board_of(written: Manuscript, posted: [Report?]) -> Board {
  require posted.size == written.sources.size
  claim result.chapters.size == posted.size
  claim every i, chapter in result.chapters {
    chapter.name == written.sources[i].name
      and chapter.source == written.sources[i].digest
      and chapter.format == written.sources[i].format
      and chapter.report == posted[i]
  }

  Board(List.filled_by(posted.size, i => {
    source = written.sources[i]
    Chapter { name: source.name, source: source.digest, format: source.format, report: posted[i] }
  }))
}

// Returns none if a galley is stale.
pub fn reach(written: Manuscript, take posted: List<Galley>) -> Agreement? {
  require posted.size == written.sources.size

  // The book has just these galleys' pages, and each was set from its chapter as it's written now.
  claim if succeeds and result is some(agreed) {
    agreed.bound.pages == book.joined((old posted).map(galley => galley.pages))
      and every i, galley in old posted {
        galley.report.source == written.sources[i].digest
          and galley.report.format == written.sources[i].format
      }
  }

  // Its index has been checked against the marks on those pages.
  claim if succeeds and result is some(agreed) {
    agreed.bound.checked_index(written.width) == agreed.index
  }

  // It only fails for a mistake in the labels, and no book has one.
  claim if fails { last labels.mistakes returned found and not found.is_empty() }
  claim before book.bind(_) { last labels.mistakes returned found and found.is_empty() }

  // Galleys that are as `lay_out` made them can always be bound.
  claim before book.bind(chapters) {
    if every galley in old posted { reporting.is_truthful(galley.report, galley.pages) } {
      book.can_be_bound(chapters)
    }
  }

  var reported = List<Report?>(), chapters = List<List<Page>>()
  for i, galley in take posted {
    invariant reported.size == i and every j in 0..i { reported[j] == (old posted)[j].report }
    invariant chapters == (old posted)[..i].map(g => g.pages)

    reported.push(galley.report)
    chapters.push(galley.pages)
  }

  view = board_of(written, reported)
  if not view.jobs().is_empty() { return none }

  mistakes = labels.mistakes(view)
  if not mistakes.is_empty() { fail BookError { messages: mistakes } }

  proof agreeing_galleys_can_be_bound(view, chapters)
  bound = book.bind(chapters) else panic("pages whose reports agree keep the book's rules")
  index = bound.checked_index(written.width) else panic("an index that isn't stale is true")
  Agreement { view, bound, index }
}

// Each chapter's report is up to date, and tells the truth about its pages.
spec fn all_agree(view: Board, chapters: [List<Page>]) -> Bool {
  chapters.size == view.chapters.size and every i in 0..chapters.size {
    board.is_current(view, i)
      and view.chapters[i].report is some(report)
      and reporting.is_truthful(report, chapters[i])
  }
}

proof fn agreeing_galleys_can_be_bound(view: Board, chapters: [List<Page>]) {
  require labels.are_distinct(view.chapters) and labels.are_all_found(view.chapters, view)
  claim if all_agree(view, chapters) { book.can_be_bound(chapters) }

  if all_agree(view, chapters) {
    pages_follow_on(view, chapters)
    joins_the_pages(chapters)
    labels_are_where_the_board_says(view, chapters)
    references_print_what_the_board_says(view, chapters)
    the_board_is_true(view, chapters)
  }
}

proof fn pages_follow_on(view: Board, chapters: [List<Page>]) {
  require all_agree(view, chapters)
  claim book.are_numbered_in_turn(chapters)

  prove every i in 0..chapters.size { view.first_pages[i] == book.pages_in(chapters[..i]) + 1 }
}

proof fn joins_the_pages(chapters: [List<Page>]) {
  claim every page in book.joined(chapters) {
    any chapter in chapters { chapter.has(page) }
  }

  claim every chapter in chapters {
    every page in chapter { book.joined(chapters).has(page) }
  }
}

proof fn labels_are_where_the_board_says(view: Board, chapters: [List<Page>]) {
  require all_agree(view, chapters) and labels.are_distinct(view.chapters)
  claim every chapter in chapters {
    every page in chapter {
      every item in page.items {
        if item is :label(label) { view.folio_of(label) == page.folio }
      }
    }
  }
}

proof fn references_print_what_the_board_says(view: Board, chapters: [List<Page>]) {
  require all_agree(view, chapters) and labels.are_all_found(view.chapters, view)
  claim every chapter in chapters {
    every page in chapter {
      every item in page.items {
        if item is :reference(reference) {
          reference.folio is not none and view.folio_of(reference.citation.label) == reference.folio
        }
      }
    }
  }
}

proof fn the_board_is_true(view: Board, chapters: [List<Page>]) {
  require all_agree(view, chapters)
  claim every label: Text {
    if view.folio_of(label) is some(folio) {
      any chapter in chapters { book.has_label_on(chapter, label, folio) }
    }
  }
}

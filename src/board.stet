// One worker's view of the whole book: where the reports put each chapter, label and index mark,
// and which chapters were laid out on assumptions that no longer hold.
import ./folios { Folio }
import ./indexing { Entry, Sighting }
import ./pages { Format }
import ./reports { Digest, Report }

// `source` and `format` are what the author asks for now. The report may be about older ones.
pub data Chapter { name: Text, source: Digest, format: Format, report: Report? }

// Which of a chapter's `places` a label has. That stays true when the chapter is laid out again.
pub data Home { chapter: Size, place: Size }

pub type Board {
  pub readonly chapters: List<Chapter>,
  pub readonly first_pages: List<Size>,
  pub readonly homes: Map<Text, Home>,
  pub readonly entries: List<Entry>,
}
  claim follow_on(@chapters, @first_pages)
  claim every label, home in @homes { is_at(@chapters, label, home) }
  claim knows_every_label(@chapters, @homes)

// Why a chapter has to be laid out.
pub type Reason = new | edited | reformatted | moved | target_moved(label: Text) | entries_changed

// `position` counts chapters from 0.
pub data Job { position: Size, reason: Reason }

// The first chapter starts on page 1, and each of the others on the odd page after the one before.
spec fn follow_on(chapters: [Chapter], first_pages: [Size]) -> Bool {
  first_pages.size == chapters.size and every i in 0..chapters.size {
    first_pages[i] % 2 == 1
      and first_pages[i] == if i == 0 { 1 } else { first_pages[i - 1] + chapters[i - 1].length() }
  }
}

// Some chapter's report has the label on that page.
spec fn falls_on(chapters: [Chapter], first_pages: [Size], label: Str, folio: Folio) -> Bool {
  any i in 0..min(chapters.size, first_pages.size) {
    chapters[i].report is some(report) and any place in report.places {
      place.label == label
        and first_pages[i] + place.offset == folio.number
        and chapters[i].format.numerals == folio.numerals
    }
  }
}

spec fn is_at(chapters: [Chapter], label: Str, home: Home) -> Bool {
  home.chapter < chapters.size
    and chapters[home.chapter].report is some(report)
    and home.place < report.places.size
    and report.places[home.place].label == label
}

spec fn knows_every_label(chapters: [Chapter], homes: Map<Text, Home>) -> Bool {
  every chapter in chapters {
    if chapter.report is some(report) {
      every place in report.places { homes.has(place.label) }
    }
  }
}

// Nothing that the chapter's report assumed has changed.
pub spec fn is_current(board: Board, position: Int) -> Bool {
  0 <= position < board.chapters.size
    and board.chapters[position].report is some(report)
    and report.source == board.chapters[position].source
    and report.format == board.chapters[position].format
    and report.first_page == board.first_pages[position]
    and (report.entries is none or report.entries == board.entries)
    and every assumed in report.assumptions {
      assumed.reference.folio == board.folio_of(assumed.reference.citation.label)
    }
}

fn Chapter.length(self) -> Size {
  claim result == if @report is some(report) { report.page_count } else { 0 }

  @report?.page_count else 0
}

// Returns the report whose slots and index rooms the chapter's next layout carries on from. They're
// kept there because that layout may be another worker's. After an edit to the book they start
// afresh, since a number that narrows because the text changed isn't flipping.
pub fn Chapter.report_to_carry_on(self, edition: Digest) -> read Report? {
  report = try @report
  if report.edition == edition { report } else { none }
}

pub fn Board.new(take chapters: List<Chapter>) -> Board {
  claim result.chapters == old chapters

  first_pages = first_pages_of(chapters)
  homes = homes_of_labels(chapters)
  entries = indexing.entries_of(find_marks(chapters, first_pages))
  Board { chapters, first_pages, homes, entries }
}

// Takes in a newer report on one chapter. Returns false if it can't, as after an edit to the
// chapter's labels.
//
// First pages and labels are then current, but `entries` stays as it was, since working it out
// takes every mark in the book. That's safe because an updated board is only used for reflowing,
// which never takes the reports to agree. A chapter that's laid out on old entries has them in its
// report, so the next round's board, which is new, finds it stale. The book is only published from
// a new board too.
pub fn Board.update(edit self, position: Size, report: Report) -> Bool {
  require position < @chapters.size
  claim @chapters.size == (old @chapters).size
  claim every i, was in old @chapters {
    @chapters[i] == if result and i == position { Chapter { ..was, report } } else { was }
  }

  earlier = @chapters[position].report else return false
  if earlier.places.map(place => place.label) != report.places.map(place => place.label) {
    return false
  }

  has_resized = report.page_count != earlier.page_count
  @chapters[position].report = report
  if has_resized { @first_pages = first_pages_of(@chapters) }
  true
}

// Returns none if no report has the label.
pub fn Board.folio_of(self, label: Str) -> Folio? {
  claim (result is not none) == @homes.has(label)
  claim if result is some(folio) { falls_on(@chapters, @first_pages, label, folio) }

  home = try @homes.get(label)
  chapter = @chapters[home.chapter]
  report = chapter.report else panic("a label's home has a report")
  number = @first_pages[home.chapter] + report.places[home.place].offset
  Folio { number, numerals: chapter.format.numerals }
}

fn first_pages_of(chapters: [Chapter]) -> List<Size> {
  claim follow_on(chapters, result)

  var first_pages = List<Size>(), next = 1
  for chapter in chapters {
    first_pages.push(next)
    next += chapter.length()
  }

  first_pages
}

fn homes_of_labels(chapters: [Chapter]) -> Map<Text, Home> {
  claim every label, home in result { is_at(chapters, label, home) }
  claim knows_every_label(chapters, result)

  var found = Map<Text, Home>()
  for i, chapter in chapters {
    report = chapter.report else continue
    for j, place in report.places { found[place.label] = Home { chapter: i, place: j } }
  }

  found
}

fn find_marks(chapters: [Chapter], first_pages: [Size]) -> List<Sighting> {
  require first_pages.size == chapters.size

  var found = List<Sighting>()
  for i, chapter in chapters {
    report = chapter.report else continue
    for place in report.marks {
      folio = Folio { number: first_pages[i] + place.offset, numerals: chapter.format.numerals }
      found.push(Sighting { mark: place.mark, folio })
    }
  }

  found
}

pub fn Board.staleness(self, position: Size) -> Reason? {
  require position < @chapters.size
  claim (result is none) == is_current(self, position)

  chapter = @chapters[position]
  report = chapter.report else return :new
  if report.source != chapter.source { return :edited }
  if report.format != chapter.format { return :reformatted }
  if report.first_page != @first_pages[position] { return :moved }
  if report.entries is some(listed) and listed != @entries { return :entries_changed }
  wrong = try report.assumptions.first_where(assumed => {
    assumed.reference.folio != @folio_of(assumed.reference.citation.label)
  })

  :target_moved(wrong.reference.citation.label)
}

// Returns the chapters to lay out next. There are none once all the reports agree.
pub fn Board.jobs(self) -> List<Job> {
  claim every job in result {
    job.position < @chapters.size and not is_current(self, job.position)
  }

  claim result.is_empty() == every i in 0..@chapters.size { is_current(self, i) }

  var unmeasured = List<Job>(), misplaced = List<Job>(), indexed = List<Job>()
  for position in 0..@chapters.size {
    reason = @staleness(position) else continue
    match reason {
      :new | :edited | :reformatted => unmeasured.push(Job { position, reason })
      _ if @chapters[position].report?.entries is not none => indexed.push(Job { position, reason })
      :moved | :target_moved(_) | :entries_changed => misplaced.push(Job { position, reason })
    }
  }

  // While a length is still to come, moving the other chapters would likely be wasted work.
  if not unmeasured.is_empty() { return unmeasured }

  // An index waits for the other chapters, whose marks may yet move, or move back.
  if misplaced.is_empty() { indexed } else { misplaced }
}

// Binds the chapters' pages into a book. The rules are checked here on the pages themselves, so
// they don't depend on the reports, or on how the workers came to agree.
import ./folios { Folio }
import ./indexing { Entry }
import ./listing
import ./pages { Columns, Page, has_label }
import ./terms { Term }

// `openings` has the position of each chapter's first page.
pub type Book { pub readonly pages: List<Page>, pub readonly openings: List<Size> }
  claim has_no_gaps(@pages)
  claim opens_on_the_right(@pages, @openings)
  claim has_true_references(@pages)

spec fn has_no_gaps(set: [Page]) -> Bool {
  every position, page in set { page.folio.number == position + 1 }
}

spec fn opens_on_the_right(set: [Page], openings: [Size]) -> Bool {
  every position in openings { position < set.size and set[position].folio.number % 2 == 1 }
}

// Each reference prints the folio of a page that has its label.
pub spec fn has_true_references(set: [Page]) -> Bool {
  every page in set {
    every item in page.items {
      if item is :reference(reference) {
        reference.folio is some(folio) and has_label_on(set, reference.citation.label, folio)
      }
    }
  }
}

pub spec fn has_label_on(set: [Page], label: Str, folio: Folio) -> Bool {
  any page in set { page.folio == folio and has_label(page, label) }
}

// The chapters keep the rules, and no label is on two pages.
pub spec fn can_be_bound(chapters: [List<Page>]) -> Bool {
  are_numbered_in_turn(chapters)
    and has_true_references(joined(chapters))
    and has_each_label_on_one_page(joined(chapters))
}

pub spec fn joined(chapters: [List<Page>]) -> [Page] { chapters.flat_map(chapter => chapter) }

pub spec fn pages_in(chapters: [List<Page>]) -> Int { chapters.sum(chapter => chapter.size) }

pub spec fn are_numbered_in_turn(chapters: [List<Page>]) -> Bool {
  every i, chapter in chapters {
    chapter.size > 0 and pages_in(chapters[..i]) % 2 == 0 and every offset, page in chapter {
      page.folio.number == pages_in(chapters[..i]) + offset + 1
    }
  }
}

pub spec fn has_each_label_on_one_page(set: [Page]) -> Bool {
  every page in set {
    every other in set {
      every item in page.items {
        if item is :label(label) and has_label(other, label) { other.folio == page.folio }
      }
    }
  }
}

// Returns none if the pages break a rule.
pub fn bind(take chapters: List<List<Page>>) -> Book? {
  // Good pages are accepted, and the book has just those pages, as they were and in order.
  claim if can_be_bound(old chapters) { result is not none }
  claim if result is some(bound) { bound.pages == joined(old chapters) }

  // No chapter's opening escapes the rule.
  claim if result is some(bound) {
    bound.openings.size == (old chapters).size and every i, opening in bound.openings {
      opening == (old chapters)[..i].sum(chapter => chapter.size)
    }
  }

  var set = List<Page>(), openings = List<Size>()
  for i, chapter in take chapters {
    invariant set == joined((old chapters)[..i])
    invariant set.size == pages_in((old chapters)[..i])
    invariant if are_numbered_in_turn(old chapters) { has_no_gaps(set) }

    openings.push(set.size)
    set.append(chapter)
  }

  if not every position, page in set { page.folio.number == position + 1 } { return none }
  if not openings.all(position => position < set.size and position % 2 == 0) { return none }
  if not references_are_true(set) { return none }
  Book { pages: set, openings }
}

fn references_are_true(set: [Page]) -> Bool {
  claim if result { has_true_references(set) }
  claim if has_true_references(set) and has_each_label_on_one_page(set) { result }

  labels = folios_of_labels(set)
  for page in set {
    for item in page.items {
      :reference(reference) = item else continue
      folio = labels.get(reference.citation.label) else return false
      if reference.folio != folio { return false }
    }
  }

  true
}

pub fn folios_of_labels(set: [Page]) -> Map<Text, Folio> {
  claim every label, folio in result { has_label_on(set, label, folio) }
  claim every page in set {
    every item in page.items {
      if item is :label(label) { result.has(label) }
    }
  }

  var found = Map<Text, Folio>()
  for page in set {
    for item in page.items {
      if item is :label(label) { found[label] = page.folio }
    }
  }

  found
}

fn Book.entries(self) -> List<Entry> {
  // A page is listed under a term exactly when a mark or span of that term falls on it.
  claim every term: Term {
    every folio: Folio {
      indexing.lists(result, term, folio)
        == indexing.falls_on(indexing.sightings(@pages), term, folio)
    }
  }

  indexing.entries_of(indexing.marks_on(@pages))
}

// Returns the index's lines, for the marks that are on these very pages. Returns none if the pages
// have an index that says anything else.
pub fn Book.checked_index(self, width: Columns) -> List<Text>? {
  claim if result is some(checked) {
    checked == listing.lines_of(@entries(), width).map(line => line.text)
      and every printed in indexes_on(@pages) { printed == checked }
  }

  listed = listing.lines_of(@entries(), width).map(line => line.text)
  if indexes_on(@pages).all(printed => printed == listed) { listed } else { none }
}

// Returns the lines of each index.
fn indexes_on(set: [Page]) -> List<List<Text>> {
  var found = List<List<Text>>()
  for page in set {
    for item in page.items {
      if item is :index { found.push([]) }
      if item is :entry(text) { found[found.size - 1].push(text) }
    }
  }

  found
}

// A form feed separates the pages, as printers and pagers expect.
pub fn Book.text(self, width: Columns) -> Text {
  @pages.map(page => page.text(width)).join("\u{c}")
}

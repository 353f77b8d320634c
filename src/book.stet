// Binds the chapters' pages into a book. The rules are checked here on the pages themselves, so
// they don't depend on the reports, or on how the workers came to agree.
import ./folios { Folio }
import ./pages { Columns, Page }

// `openings` has the index of each chapter's first page.
pub type Book { pub readonly pages: List<Page>, pub readonly openings: List<Size> }
  claim has_no_gaps(@pages)
  claim opens_on_the_right(@pages, @openings)
  claim has_true_references(@pages)

spec fn has_no_gaps(set: [Page]) -> Bool {
  every index, page in set { page.folio.number == index + 1 }
}

spec fn opens_on_the_right(set: [Page], openings: [Size]) -> Bool {
  every index in openings { index < set.size and set[index].folio.number % 2 == 1 }
}

// Each reference prints the folio of a page that has its label.
spec fn has_true_references(set: [Page]) -> Bool {
  every page in set {
    every item in page.items {
      if item is :reference(reference) {
        reference.folio is some(folio) and has_label_on(set, reference.label, folio)
      }
    }
  }
}

spec fn has_label_on(set: [Page], label: Str, folio: Folio) -> Bool {
  any page in set {
    page.folio == folio and any item in page.items { item is :label(name) and name == label }
  }
}

// Returns none if the pages break a rule.
pub fn bind(take chapters: List<List<Page>>) -> Book? {
  // No chapter's opening escapes the rule.
  claim if result is some(bound) {
    bound.openings.size == (old chapters).size and every i, opening in bound.openings {
      opening == (old chapters)[..i].sum(chapter => chapter.size)
    }
  }

  var set = List<Page>(), openings = List<Size>()
  for chapter in take chapters {
    openings.push(set.size)
    set.append(chapter)
  }

  if not every index, page in set { page.folio.number == index + 1 } { return none }
  if not openings.all(index => index < set.size and index % 2 == 0) { return none }
  if not references_are_true(set) { return none }
  Book { pages: set, openings }
}

fn references_are_true(set: [Page]) -> Bool {
  claim if result { has_true_references(set) }

  labels = find_labels(set)
  for page in set {
    for item in page.items {
      :reference(reference) = item else continue
      folio = labels.get(reference.label) else return false
      if reference.folio != folio { return false }
    }
  }

  true
}

fn find_labels(set: [Page]) -> Map<Text, Folio> {
  claim every label, folio in result { has_label_on(set, label, folio) }

  var found = Map<Text, Folio>()
  for page in set {
    for item in page.items {
      if item is :label(label) { found[label] = page.folio }
    }
  }

  found
}

// A form feed separates the pages, as printers and pagers expect.
pub fn Book.text(self, width: Columns) -> Text {
  @pages.map(page => page.text(width)).join("\u{c}")
}

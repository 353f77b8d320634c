// A reference as the author wrote it: {page:NAME} or {where:NAME}.
import ./folios { Folio }

// A chapter's {page:NAME}s to one label all print alike, so they're one citation. Each {where:NAME}
// is a citation of its own, since its words depend on the page that it's on. So it has a `serial`
// number, which counts from 0 in each chapter.
pub data Citation { label: Text, serial: Size? = none }

pub fn Citation.is_where(self) -> Bool { @serial is not none }

pub fn Citation.written(self) -> Text {
  if @is_where() { "\{where:{@label}}" } else { "\{page:{@label}}" }
}

// Returns what it prints on the page `here`, if its label is on `target`. Only a {where:NAME} looks
// at `here`, and it gives the page's number unless both are known.
pub fn Citation.words(self, target: Folio?, here: Folio? = none) -> Text {
  // A {page:NAME} is measured before its page is known, so it has to print the same on any.
  claim if not @is_where() { result == number_of(target) }

  if not @is_where() { return number_of(target) }
  if target is some(folio) and here is some(page) { return folio.seen_from(page) }
  "page {number_of(target)}"
}

fn number_of(target: Folio?) -> Text { target?.text() else "?" }

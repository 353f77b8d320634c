// Fits each {where:NAME} to the words that it prints.
//
// Those depend on the page that it falls on, which depends on the room that it and the others are
// given. So a chapter is set again until no slot changes. A slot can only change so many times.
import ./book
import ./lines { Inserts }
import ./pages { Page, Reference }

// Returns true if a slot has changed, so that these pages have to be set again.
pub fn refit(edit inserts: Inserts, set: [Page]) -> Bool {
  if not inserts.any((citation, _) => citation.is_where()) { return false }

  // The board's folio for a label of this chapter is from its last layout. Measuring from these
  // pages to those would count flips that never happened.
  own_labels = book.find_labels(set)
  var has_changed = false
  for page in set {
    for item in page.items {
      :reference(reference) = item else continue
      if reference.serial is none { continue }
      folio = own_labels.get(reference.label) else reference.folio
      needed = Reference { ..reference, folio }.text(page.folio).size
      edit insert = inserts[reference.citation()]
      fitted = insert.slot.fitted(needed)
      if fitted != insert.slot { has_changed = true }
      insert.slot = fitted
    }
  }

  has_changed
}

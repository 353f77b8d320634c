// Fits each {where:NAME} to the words that it prints.
//
// Those depend on the page that it falls on, which depends on the room that it and the others are
// given. So a chapter is set again until no slot changes. A slot can only change so many times.
import ./book
import ./citations { Citation }
import ./folios { Folio }
import ./lines { Inserts }
import ./pages { Item, Page, has_label, where_text }
import ./slots { Width }

// Each {where:NAME} has the room for what it prints, unless these pages show its folio to be stale.
pub spec fn are_fitted(inserts: Inserts, set: [Page]) -> Bool {
  every page in set {
    every item in page.items { is_fitted(item, page.folio, inserts, set) }
  }
}

spec fn is_fitted(item: Item, here: Folio, inserts: Inserts, set: [Page]) -> Bool {
  :reference(reference) = item else return true
  reference.serial is none
    or (any page in set {
      has_label(page, reference.label) and reference.folio != page.folio
    })
    or (inserts.get(reference.citation()) is some(insert)
      and slots.suits(insert.slot, reference.text(here).size))
}

// Only the slot of a {where:NAME} may differ, and that has used up some of its changes.
pub spec fn follow(earlier: Inserts, later: Inserts) -> Bool {
  every citation: Citation {
    if earlier.get(citation) is some(was) {
      later.get(citation) is some(now)
        and now.folio == was.folio
        and slots.may_follow(was.slot, now.slot)
        and (citation.is_where() or now.slot == was.slot)
    } else {
      not later.has(citation)
    }
  }
}

pub spec fn changes_left(inserts: Inserts) -> Int {
  inserts.values().sum(insert => slots.changes_left(insert.slot))
}

// Returns true if a slot has changed, so that these pages have to be set again.
pub fn refit(edit inserts: Inserts, set: [Page]) -> Bool {
  proved require every page in set { lines.prints_inserts(page.items, inserts) }
  claim follow(old inserts, inserts)
  claim if result {
    0 <= changes_left(inserts) < changes_left(old inserts)
  } else {
    identical(inserts, old inserts) and are_fitted(inserts, set)
  }

  if not inserts.any((citation, _) => citation.is_where()) { return false }

  // The board's folio for a label of this chapter is from its last layout. Measuring from these
  // pages to those would count flips that never happened.
  own_labels = book.find_labels(set)
  var has_changed = false
  for i, page in set {
    invariant if has_changed {
      changes_left(inserts) < changes_left(old inserts)
    } else {
      identical(inserts, old inserts)
    }

    invariant has_changed or every done in set[..i] {
      every item in done.items { is_fitted(item, done.folio, old inserts, set) }
    }

    spec had_changed = has_changed
    for j, item in page.items {
      invariant follow(old inserts, inserts) and (has_changed or not had_changed)
      invariant if has_changed {
        changes_left(inserts) < changes_left(old inserts)
      } else {
        identical(inserts, old inserts)
      }

      invariant has_changed
        or every done in page.items[..j] { is_fitted(done, page.folio, old inserts, set) }

      :reference(reference) = item else continue
      if reference.serial is none { continue }
      folio = own_labels.get(reference.label) else reference.folio
      needed = where_text(folio, page.folio).size
      if fit_slot(edit inserts, reference.citation(), needed) { has_changed = true }
    }
  }

  has_changed
}

// Returns true if the slot has changed.
fn fit_slot(edit inserts: Inserts, citation: Citation, needed: Width) -> Bool {
  claim if citation.is_where() { follow(old inserts, inserts) }
  claim inserts.get(citation) is some(insert) and slots.suits(insert.slot, needed)
  claim if result {
    changes_left(inserts) < changes_left(old inserts)
  } else {
    identical(inserts, old inserts)
  }

  slot = inserts[citation].slot
  fitted = slot.fitted(needed)
  if fitted == slot { return false }
  inserts[citation].slot = fitted
  true
}

// Fits each {where:NAME} to the words that it prints.
//
// Those depend on the page that it falls on, which depends on the room that it and the others are
// given. So a chapter is set again until no slot changes. A slot can only change so many times.
//
// If each one's words decide the next one's page, a setting of the whole chapter only puts one more
// page right. Then it's much quicker to work through the chapter in stretches of a few pages.
import ./book
import ./citations { Citation }
import ./folios { Folio }
import ./lines { Inserts }
import ./listing { IndexLine }
import ./markup { Block }
import ./pages { Format, Item, Page, has_label }
import ./slots { Width }
import ./typeset { Bookmark }

// Each {where:NAME} has the room for what it prints, unless these pages show its folio to be stale.
pub spec fn are_fitted(inserts: Inserts, set: [Page]) -> Bool {
  every page in set {
    every item in page.items { is_fitted(item, page.folio, inserts, set) }
  }
}

spec fn is_fitted(item: Item, here: Folio, inserts: Inserts, set: [Page]) -> Bool {
  :reference(reference) = item else return true
  (any page in set {
    has_label(page, reference.citation.label) and reference.folio != page.folio
  }) or has_room_for(reference.citation, reference.folio, here, inserts)
}

spec fn has_room(item: Item, here: Folio, inserts: Inserts, own_labels: Map<Text, Folio>) -> Bool {
  :reference(reference) = item else return true
  folio = own_labels.get(reference.citation.label) else reference.folio
  has_room_for(reference.citation, folio, here, inserts)
}

spec fn has_room_for(citation: Citation, target: Folio?, here: Folio, inserts: Inserts) -> Bool {
  not citation.is_where()
    or (inserts.get(citation) is some(insert)
      and slots.suits(insert.slot, citation.words(target, here).size))
}

// Only the slot of a {where:NAME} may differ, and that has used up some of its changes.
pub spec fn follow(earlier: Inserts, later: Inserts) -> Bool {
  every citation: Citation {
    if earlier.get(citation) is some(was) {
      later.get(citation) is some(now)
        and now.folio == was.folio
        and slots.may_follow(was.slot, now.slot)
        and (citation.is_where() or now.slot == was.slot)
    } else {
      not later.has(citation)
    }
  }
}

pub spec fn changes_left(inserts: Inserts) -> Int {
  inserts.values().sum(insert => slots.changes_left(insert.slot))
}

// Returns true if a slot has changed, so that these pages have to be set again.
pub fn fit_to_chapter(edit inserts: Inserts, set: [Page]) -> Bool {
  proved require every page in set { lines.prints_inserts(page.items, inserts) }
  claim follow(old inserts, inserts)
  claim if result {
    0 <= changes_left(inserts) < changes_left(old inserts)
  } else {
    identical(inserts, old inserts) and are_fitted(inserts, set)
  }

  if not inserts.any((citation, _) => citation.is_where()) { return false }

  // The board's folio for a label of this chapter is from its last layout. Measuring from these
  // pages to those would count flips that never happened.
  fit_to_pages(edit inserts, set, book.folios_of_labels(set)) is not none
}

const stretch_pages = 6

// A slot can move a label to or from the page above, and that label may be "overleaf" from the page
// above that.
const pages_back = 2

// Fits the slots from the chapter's first page to its last, going back a little after each change.
// `set` has the chapter as it was last set. Only `fit_to_chapter` can say that they all fit, since
// the page of a label that's far ahead is a guess here.
pub fn fit_by_stretches(
  edit inserts: Inserts,
  blocks: [Block],
  format: Format,
  indexes: [List<IndexLine>],
  set: [Page],
) {
  claim follow(old inserts, inserts) and changes_left(inserts) <= changes_left(old inserts)

  last_set = book.folios_of_labels(set)
  var passed = Map<Text, Folio>(), tops: List<Bookmark> = [Bookmark.first_page()], at = 0

  // This allows for each slot to add a page. Any beyond that are left for the next call.
  most_pages = set.size + inserts.size
  while at < most_pages {
    invariant follow(old inserts, inserts) and changes_left(inserts) <= changes_left(old inserts)
    decreases (changes_left(inserts), most_pages - at)

    first_page = set[0].folio.number + at
    stretch =
      typeset.set_stretch(blocks, format, first_page, inserts, indexes, tops[at], stretch_pages)
    tops.truncate(at)
    tops.extend(stretch.tops)
    for label, folio in book.folios_of_labels(stretch.pages) { passed[label] = folio }

    // The last page has to wait, since it may refer to a label on the next.
    count = stretch.pages.size - if stretch.ends_chapter { 0 } else { 1 }
    if count <= 0 { return }
    own_labels = labels_seen_from(stretch.pages, passed, last_set)
    if fit_to_pages(edit inserts, stretch.pages[..count], own_labels) is some(changed) {
      at = max(at + changed - pages_back, 0)
    } else if stretch.ends_chapter {
      return
    } else {
      at += count
    }
  }
}

// Returns the page of each of the chapter's own labels that `near` refers to. Those that are still
// ahead are taken to be where they were last set, unless `near` has already gone past that.
fn labels_seen_from(
  near: [Page],
  passed: Map<Text, Folio>,
  last_set: Map<Text, Folio>,
) -> Map<Text, Folio> {
  first_page = near[0].folio.number
  var found = book.folios_of_labels(near)
  for page in near {
    for item in page.items {
      :reference(reference) = item else continue
      label = reference.citation.label
      if found.has(label) { continue }
      if passed.get(label) is some(folio) and folio.number < first_page {
        found[label] = folio
      } else if last_set.get(label) is some(folio) {
        found[label] = Folio { ..folio, number: max(folio.number, first_page + near.size) }
      }
    }
  }

  found
}

// Returns the position of the first page on which a slot has changed.
fn fit_to_pages(edit inserts: Inserts, set: [Page], own_labels: Map<Text, Folio>) -> Size? {
  claim follow(old inserts, inserts)
  claim if result is none {
    identical(inserts, old inserts) and every page in set {
      every item in page.items { has_room(item, page.folio, inserts, own_labels) }
    }
  } else {
    0 <= changes_left(inserts) < changes_left(old inserts)
  }

  var first_changed: Size? = none
  for i, page in set {
    spec had_changed = first_changed is not none
    for j, item in page.items {
      invariant follow(old inserts, inserts) and (first_changed is not none or not had_changed)
      invariant if first_changed is none {
        identical(inserts, old inserts)
      } else {
        changes_left(inserts) < changes_left(old inserts)
      }

      invariant first_changed is not none
        or every done in page.items[..j] { has_room(done, page.folio, old inserts, own_labels) }

      :reference(reference) = item else continue
      citation = reference.citation
      if not citation.is_where() { continue }
      folio = own_labels.get(citation.label) else reference.folio
      if fit_slot(edit inserts, citation, citation.words(folio, page.folio).size) {
        first_changed = first_changed else i
      }
    }
  }

  first_changed
}

// Returns true if the slot has changed.
fn fit_slot(edit inserts: Inserts, citation: Citation, needed: Width) -> Bool {
  claim if citation.is_where() { follow(old inserts, inserts) }
  claim inserts.get(citation) is some(insert) and slots.suits(insert.slot, needed)
  claim if result {
    changes_left(inserts) < changes_left(old inserts)
  } else {
    identical(inserts, old inserts)
  }

  slot = inserts[citation].slot
  fitted = slot.fitted(needed)
  if fitted == slot { return false }
  inserts[citation].slot = fitted
  true
}

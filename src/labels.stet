// What the author should be told about labels and reserved room, once the chapters' reports agree.
import ./board { Board, Chapter }
import ./reports { Place }

pub spec fn places_of(chapter: Chapter) -> [Place] {
  if chapter.report is some(report) { report.places } else { [] }
}

// No label is in two places.
pub spec fn are_distinct(chapters: [Chapter]) -> Bool {
  every i, chapter in chapters {
    places_of(chapter).all_distinct(place => place.label)
      and every place in places_of(chapter) { not is_in(chapters[..i], place.label) }
  }
}

// Each label that these chapters refer to is somewhere in the book.
pub spec fn are_all_found(chapters: [Chapter], view: Board) -> Bool {
  every chapter in chapters {
    if chapter.report is some(report) {
      every assumed in report.assumptions { is_in(view.chapters, assumed.reference.citation.label) }
    }
  }
}

pub spec fn is_in(chapters: [Chapter], label: Str) -> Bool {
  any chapter in chapters {
    any place in places_of(chapter) { place.label == label }
  }
}

// Returns a message for each label that's in two places, and each that's referred to but in none.
pub fn mistakes(view: Board) -> List<Text> {
  // No such mistake is missed, and a book without one isn't refused.
  claim result.is_empty() == (are_distinct(view.chapters) and are_all_found(view.chapters, view))

  var messages = List<Text>(), homes = Map<Text, Text>()
  for i, chapter in view.chapters {
    spec done = view.chapters[..i]

    invariant messages.is_empty() == (are_distinct(done) and are_all_found(done, view))
    invariant every label: Text { homes.has(label) == is_in(done, label) }

    report = chapter.report else continue
    spec was_empty = messages.is_empty()
    for j, place in report.places {
      invariant messages.is_empty()
        == (was_empty
          and report.places[..j].all_distinct(p => p.label)
          and every p in report.places[..j] { not is_in(done, p.label) })
      invariant every label: Text {
        homes.has(label) == (is_in(done, label) or any p in report.places[..j] { p.label == label })
      }

      if homes.get(place.label) is some(home) {
        messages.push("{chapter.name}: \{label:{place.label}} is already in {home}")
      } else {
        homes[place.label] = chapter.name
      }
    }

    var missing = Set<Text>()
    spec is_still_empty = messages.is_empty()
    for j, assumed in report.assumptions {
      invariant messages.is_empty()
        == (is_still_empty and every a in report.assumptions[..j] {
          is_in(view.chapters, a.reference.citation.label)
        })

      invariant missing.is_empty() or not messages.is_empty()

      prove view.homes.has(assumed.reference.citation.label)
        == is_in(view.chapters, assumed.reference.citation.label)
      if not view.homes.has(assumed.reference.citation.label) {
        written = assumed.reference.citation.written()
        if missing.add(written) {
          messages.push("{chapter.name}: {written} has no label in any chapter")
        }
      }
    }
  }

  messages
}

// Returns a message for each reference or index that has more room than it fills.
pub fn reservations(view: Board) -> List<Text> {
  var messages = List<Text>()
  for chapter in view.chapters {
    report = chapter.report else continue
    for assumed in report.assumptions {
      printed = assumed.reference.citation.words(assumed.reference.folio, assumed.printed_on)
      if assumed.slot.width > printed.size {
        messages.push(
          "{chapter.name}: {assumed.reference.citation.written()} kept flipping, so {assumed.slot.width} columns are reserved for {printed}"
        )
      }
    }

    for room in report.index_rooms {
      if room.length > room.used {
        messages.push(
          "{chapter.name}: \{index} kept flipping, so {room.length} lines are reserved for {room.used}"
        )
      }
    }
  }

  messages
}

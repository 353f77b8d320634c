// What the author should be told about labels, once the chapters' reports agree.
import ./board { Board }
import ./pages { Reference }

// Returns a message for each label that's in two places, and each that's referred to but in none.
pub fn mistakes(view: Board) -> List<Text> {
  var messages = List<Text>(), homes = Map<Text, Text>()
  for chapter in view.chapters {
    report = chapter.report else continue
    for place in report.places {
      if homes.get(place.label) is some(home) {
        messages.push("{chapter.name}: \{label:{place.label}} is already in {home}")
      } else {
        homes[place.label] = chapter.name
      }
    }

    for assumed in report.assumptions {
      if not view.label_folios.has(assumed.label) {
        messages.push("{chapter.name}: \{page:{assumed.label}} has no label in any chapter")
      }
    }
  }

  messages
}

// Returns a message for each reference that has more room than it fills.
pub fn reservations(view: Board) -> List<Text> {
  var messages = List<Text>()
  for chapter in view.chapters {
    report = chapter.report else continue
    for assumed in report.assumptions {
      printed = Reference { label: assumed.label, folio: assumed.folio }.text()
      if assumed.slot.width > printed.size {
        messages.push(
          "{chapter.name}: \{page:{assumed.label}} kept flipping, so {assumed.slot.width} columns are reserved for {printed}"
        )
      }
    }
  }

  messages
}

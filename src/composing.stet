// Sets a chapter's pages, again and again, until each index and {where:NAME} on them has its room.
//
// They depend on each other: an index pushes the references below it on to other pages, and their
// words move any later index.
import ./index_rooms { Room }
import ./indexing { Entry }
import ./lines { Inserts }
import ./listing
import ./markup { Block }
import ./pages { Format, Page }
import ./typeset
import ./where_slots

pub data Composed { pages: List<Page>, index_rooms: List<Room> }

// Ordinary prose fits after fewer settings than this, and sooner than it would by stretches.
const usual_settings = 12

// `entries` is none if the chapter has no index. `inserts` is left with the slots that were used.
pub fn compose(
  blocks: [Block],
  format: Format,
  first_page: Int,
  edit inserts: Inserts,
  entries: List<Entry>?,
  earlier_rooms: [Room],
) -> Composed {
  claim terminates
  claim where_slots.follow(old inserts, inserts) and where_slots.are_fitted(inserts, result.pages)
  claim index_rooms.carry_on(earlier_rooms, result.index_rooms)

  listed = entries.map(found => listing.lines_of(found, format.width)) else []
  var setting_count = 0
  loop {
    invariant where_slots.follow(old inserts, inserts)
    decreases where_slots.changes_left(inserts)

    indexes = index_rooms.fit(blocks, format, inserts, listed, earlier_rooms)
    set = typeset.set_pages(blocks, format, first_page, inserts, indexes.lines)
    has_changed = where_slots.fit_to_chapter(edit inserts, set)
    if not has_changed { return Composed { pages: set, index_rooms: indexes.rooms } }

    // Stretches don't help if the labels that move are far ahead, so they're only tried now and
    // then.
    setting_count += 1
    if setting_count % usual_settings == 0 {
      where_slots.fit_by_stretches(edit inserts, blocks, format, indexes.lines, set)
    }
  }
}

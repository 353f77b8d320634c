// Decides how many lines of its chapter an index takes.
//
// An index can flip for ever, as a reference can: listing "viii" takes a second line, which pushes
// the mark on to page ix. So after a few flips it keeps its greatest length. Once no room changes,
// nothing after an index moves, and the book settles.
import ./lines { Inserts }
import ./listing { IndexLine }
import ./markup { Block }
import ./pages { Format, Page }
import ./typeset

const flips_to_reserve = 3

// A mark on the index's own last word moves with the entries, so room below them may not settle it.
// If they go on flipping, the room goes above the last line, which holds that in one place.
const flips_to_pin = 5

type Flips = Int where 0 <= it <= flips_to_pin

// The entries have `used` that many lines of its `length`. Both count any lines that a bare term
// leaves empty at the foot of a page, since those push the later text too.
pub data Room { length: Size = 0, used: Size = 0, is_shrinking: Bool = false, flips: Flips = 0 }

// It's a flip when the entries get shorter, if their last change was to get longer.
pub fn Room.fitted(self, used: Size) -> Room {
  // The entries always fit, and have no room to spare unless they have kept flipping.
  claim result.used == used and result.length >= used
  claim if result.flips < flips_to_reserve { result.length == used }

  claim may_follow(self, result)

  is_flip = used < @used and not @is_shrinking
  flips = if is_flip and @flips < flips_to_pin { @flips + 1 } else { @flips }
  Room {
    length: if flips >= flips_to_reserve { max(@length, used) } else { used },
    used,
    is_shrinking: used < @used or (used == @used and @is_shrinking),
    flips,
  }
}

// Each turn from growing to shrinking is counted, and after a few of them a room can only grow.
pub spec fn may_follow(earlier: Room, later: Room) -> Bool {
  if later.flips < earlier.flips { return false }
  if later.flips >= flips_to_reserve { return later.length >= earlier.length }
  if later.length > earlier.used or later.flips > earlier.flips { return true }
  later.is_shrinking == earlier.is_shrinking
    and (later.length == earlier.used or earlier.is_shrinking)
}

pub spec fn carry_on(earlier: [Room], later: [Room]) -> Bool {
  every i in 0..min(earlier.size, later.size) { may_follow(earlier[i], later[i]) }
}

// The room for each of a chapter's indexes, and the lines that fill it.
pub data FittedIndexes { rooms: List<Room> = [], lines: List<List<IndexLine>> = [] }

pub fn fit(
  blocks: [Block],
  format: Format,
  inserts: Inserts,
  listed: [IndexLine],
  earlier: [Room],
) -> FittedIndexes {
  claim result.rooms.size == blocks.count(block => block.style is :index)
  claim carry_on(earlier, result.rooms)

  index_blocks = blocks.filter(block => block.style is :index)
  if index_blocks.is_empty() { return FittedIndexes {} }

  var indexes = List.filled(index_blocks.size, copy listed)
  var lengths = lengths_on(typeset.set_pages(blocks, format, 1, inserts, indexes))
  var rooms = List<Room>()
  for i, block in index_blocks {
    room = (earlier.get(i) else Room {}).fitted(lengths[i])
    rooms.push(room)
    if room.length > room.used {
      is_pinned = room.flips == flips_to_pin and ends_with_mark(block)
      above = if is_pinned { listed.size - 1 } else { listed.size }
      spare = List.filled(room.length - room.used, IndexLine { text: "" })
      indexes[i] = listed[..above] + spare + listed[above..]

      // That moves any later index, whose pages may now end in other places.
      lengths = lengths_on(typeset.set_pages(blocks, format, 1, inserts, indexes))
    }
  }

  FittedIndexes { rooms, lines: indexes }
}

fn ends_with_mark(block: Block) -> Bool {
  block.words.any(word => {
    word.find(:index) is some(at) and word[at..].any(piece => piece is :index_mark(_))
  })
}

// Counts the lines from each index's first to its last.
fn lengths_on(set: [Page]) -> List<Size> {
  var lengths = List<Size>(), lines_above = 0
  for page in set {
    for item in page.items {
      if item is :index {
        lengths.push(0)
        lines_above = 0
      }

      if item is :entry(_) { lengths[lengths.size - 1] = lines_above + 1 }
      if item is :line_end { lines_above += 1 }
    }
  }

  lengths
}

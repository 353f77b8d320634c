// Decides how much room a chapter gives to a citation.
//
// A reference can flip for ever: "viii" pushes its target on to page ix, and "ix" is short enough
// to pull it back. So a slot only narrows a few times, and from then on keeps the widest width that
// it needs. Once no slot changes, no chapter's length does, and the book settles.

// The longest page number has the 19 digits of an Int, and a minus sign would make 20. A
// {where:NAME} puts "page " before it.
pub const widest = 25
pub type Width = Int where 1 <= it <= widest

// Page numbers move about while the first lengths arrive, so one narrowing isn't yet a flip.
const max_narrowings = 2
type Narrowings = Int where 0 <= it <= max_narrowings

pub data Slot { width: Width = 1, narrowings: Narrowings = 0 }

// Returns the slot for a reference that takes `needed` columns.
pub fn Slot.fitted(self, needed: Width) -> Slot {
  // The reference always fits, and has no room to spare unless it has kept flipping.
  claim result.width >= needed
  claim if @narrowings < max_narrowings { result.width == needed }

  // Each change uses up some of a fixed allowance.
  claim may_follow(self, result)

  if needed >= @width { return Slot { ..self, width: needed } }
  if @narrowings == max_narrowings { return self }
  Slot { width: needed, narrowings: @narrowings + 1 }
}

// The slot holds that many columns, and no more unless it has kept flipping.
pub spec fn suits(slot: Slot, needed: Int) -> Bool {
  slot.width == needed or (slot.width > needed and slot.narrowings == max_narrowings)
}

// The slot is the same, or else has fewer changes left.
pub spec fn may_follow(earlier: Slot, later: Slot) -> Bool {
  later == earlier or 0 <= changes_left(later) < changes_left(earlier)
}

pub spec fn changes_left(slot: Slot) -> Int {
  (max_narrowings - slot.narrowings) * widest + (widest - slot.width)
}

// Jump consistent hashing of one key, as Lamping and Veach give it in "A Fast, Minimal Memory,
// Consistent Hash Algorithm" (2014).

// The paper numbers its slots with a signed 32-bit integer.
pub const max_slots = 0x7fff_ffff

pub type SlotCount = Int where 1 <= it <= max_slots
pub type Slot = Int where 0 <= it < max_slots

// A key seeds a linear congruential stream, whose top 31 bits decide each hop.
pub const multiplier: u64 = 2_862_933_555_777_941_757
pub const two_to_31 = 2_147_483_648.0

pub inline fn advance(state: u64) -> u64 { state *% multiplier +% 1 }

// Returns the slot that a key hops to, which may be far past the end. Dividing before multiplying
// is part of the definition, since the other order rounds differently.
pub fn hop(from: Slot, state: u64) -> Int {
  claim result > from

  stretch = two_to_31 / F64(Int(state >> 33) + 1)

  // The stretch is at least 1, and rounding can't take the product below the other factor.
  prove F64(from + 1) * stretch >= F64(from + 1)
  (F64(from + 1) * stretch).to_int() else panic("a hop ends at 2^62 or before")
}

// Returns the last slot that the key reaches before a hop would pass the end.
pub fn slot_of(key: u64, slots: SlotCount) -> Slot {
  claim result < slots
  claim result == landing(key, 0, slots)

  var state = key, slot: Slot = 0
  loop {
    decreases slots - slot

    state = advance(state)
    next = hop(slot, state)
    if next >= slots { return slot }
    slot = next
  }
}

// Where a key that has come as far as `slot` ends up.
pub spec fn landing(state: u64, slot: Slot, slots: SlotCount) -> Int {
  decreases max_slots - slot
  claim slot <= result and (result == slot or result < slots)

  next = hop(slot, advance(state))
  if next >= slots { slot } else { landing(advance(state), next, slots) }
}

// With more slots, a key lands where it did before, or else in one of the new slots.
pub proof fn stays_or_lands_in_new_slot(state: u64, slot: Slot, fewer: SlotCount, more: SlotCount) {
  require fewer <= more
  decreases max_slots - slot

  spec landed = landing(state, slot, more)
  claim landed == landing(state, slot, fewer) or landed >= fewer

  next = hop(slot, advance(state))
  if next < fewer {
    stays_or_lands_in_new_slot(advance(state), next, fewer, more)
  }
}

// These answers come from the paper's formula, run outside Stet.
expect slot_of(1, 1) == 0
expect slot_of(42, 57) == 43
expect slot_of(0xdead_10cc, 666) == 361
expect slot_of(256, 1024) == 520
expect slot_of(0, max_slots) == 0
expect slot_of(1, max_slots) == 262_355_607
expect slot_of(u64.max_value(), max_slots) == 699_554_662

test "the shortest hop is one slot, and the longest doesn't overflow" {
  expect hop(max_slots - 1, u64.max_value()) == max_slots
  expect hop(max_slots - 1, 0) == max_slots * (1 << 31)
}

test "with more slots, a key stays or lands in a new one" (key: u64, a: SlotCount, b: SlotCount) {
  slot = slot_of(key, max(a, b))
  expect slot == slot_of(key, min(a, b)) or slot >= min(a, b)
}

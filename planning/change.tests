type Few = u8 where it < 3

test "the range of changed slots is the shortest that has them all" (a: [Few], b: [Few]) {
  smaller = a.map(shard => u32(shard))
  larger = (b + a).map(shard => u32(shard))
  changed = List.filled_by(smaller.size, slot => slot).filter(slot => smaller[slot] != larger[slot])
  expected = (changed.first() else 0, (changed.last() else -1) + 1)
  (first, end) = changed_slots(Layout.restore(3, smaller), Layout.restore(3, larger))
  expect first == expected.0 and end == expected.1
}

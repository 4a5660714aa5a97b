expect F64(short_two_to_32) == F64(1 << 32) * (1.0 - 4.0 / F64(1 << 24))
expect F64(short_two_to_minus_32) == (1.0 - 2.0 / F64(1 << 24)) / F64(1 << 32)
expect F64(slack) == 4.0 * F64(1 << 32)

test "a leap gives the top half of the stream's state, or one less" (key: u64) {
  var state = key
  for leap in stream.leaps {
    state = advance(state)
    expect u32(state >> 32) -% leap.top_half(key) <= 1
  }
}

test "few keys are in doubt in a layout of ordinary size" {
  keys = List.filled_by(6400, i => u64(i))
  var found = List<u32>.filled(keys.size, 0), estimator = Estimator()
  estimator.estimate(keys, 10_000, edit found)
  expect 0 < found.count(slot => slot == in_doubt) < keys.size / 100
}

test "an estimator can be used again, for any keys and slots" (calls: [(u64, u8, SlotCount)]) {
  var estimator = Estimator()
  for (seed, count, slots) in calls.first_items(4) {
    keys = List.filled_by(count, i => seed +% u64(i))
    var found = List<u32>.filled(keys.size, 0)
    estimator.estimate(keys, slots, edit found)
    for i, key in keys {
      expect found[i] == in_doubt or found[i] == jump.slot_of(key, slots)
    }
  }
}

test "a key that runs out of hops is left in doubt" {
  var estimator = Estimator(), found = List<u32>.filled(group_size, 0)
  estimator.estimate(List.filled(group_size, 1), max_slots, edit found)
  estimator.rounds[0].slots[0] = 5
  finish(1, [], max_slots, edit estimator.queue, edit estimator.rounds)
  expect estimator.rounds[0].slots[0] == in_doubt
}

test "a row is unpacked the same way in halves" (selected: u16) {
  packed = List.filled_by(lanes, k => u32(k))
  expect unpack(packed, selected, [99; lanes]) == unpack_whole_row(packed, selected, [99; lanes])
}

import random
import ../tests/edge_keys { key_with_divisor }

fn expect_plain_answers(keys: [u64], slots: SlotCount) {
  expected = keys.map(key => u32(jump.slot_of(key, slots)))
  var found = List<u32>.filled(keys.size, 0), exact = List<u32>.filled(keys.size, 0)
  var estimator = Estimator()
  find_slots(keys, slots, edit found, edit estimator)
  find_exactly(keys, slots, edit exact)
  expect found == expected and exact == expected
}

expect advance(advance(key_with_divisor(5, 2, 9))) >> 33 == 4

type Bits = Int where 0 <= it <= 30

test "lanes agree with the plain version, at any size" (seed: u64, count: u8, bits: Bits) {
  var rng = random.new(Int(seed >> 1))
  slots = (1 << bits) + rng.below(1 << bits)
  expect_plain_answers(List.filled_by(count, i => seed +% u64(i)), slots)
}

test "lanes agree on hops that end on a slot's very edge, and on the longest and shortest" {
  keys = edge_keys.on_edges(4)
  expect_plain_answers(keys, each(1, 2, 3, 4, 10, 1000, 1024, 65_537, 1 << 30, jump.max_slots))
}

test "lanes agree on each side of the limit on estimates" {
  keys = List.filled_by(20_000, i => u64(i))
  expect_plain_answers(keys, each(estimate.max_slots, estimate.max_slots + 1))
}

// Two keys share each division, so these are shuffled to be paired in many ways.
test "lanes agree where the state's top half is about to wrap, or just has" (seed: u8, bits: Bits) {
  var keys = edge_keys.wrapping(3), rng = random.new(seed)
  rng.shuffle(edit keys)
  expect_plain_answers(keys, (1 << bits) + 1)
}

test "lanes agree on first hops that end within a rounding of a slot's edge" (seed: u8) {
  var rng = random.new(seed)
  expect_plain_answers(edge_keys.near_edges(96, edit rng), 5000)
}

import random

fn expect_plain_answers(keys: [u64], slots: SlotCount) {
  expected = keys.map(key => u32(jump.slot_of(key, slots)))
  var found = List<u32>.filled(keys.size, 0), exact = List<u32>.filled(keys.size, 0)
  find_slots(keys, slots, edit found)
  find_exactly(keys, slots, edit exact)
  expect found == expected and exact == expected
}

// Returns a key whose hop number `hops` is stretched by 2^31 / divisor.
fn key_with_divisor(divisor: Int, hops: Int, low_bits: u32) -> u64 {
  inverse_of_multiplier: u64 = 0xdfe66807999cec55
  var state = (u64(divisor - 1) << 33) | u64(low_bits)
  for _ in 0..hops { state = (state -% 1) *% inverse_of_multiplier }
  state
}

expect advance(advance(key_with_divisor(5, 2, 9))) >> 33 == 4

type Bits = Int where 0 <= it <= 30

test "lanes agree with the plain version, at any size" (seed: u64, count: u8, bits: Bits) {
  var rng = random.new(Int(seed >> 1))
  slots = (1 << bits) + rng.below(1 << bits)
  expect_plain_answers(List.filled_by(count, i => seed +% u64(i)), slots)
}

test "lanes agree on hops that end on a slot's very edge, and on the longest and shortest" {
  var keys = List<u64>()
  for stretch in [1, 2, 3, 4, 5, 7, 10, 64, 1000, 1024, 65_536, 1 << 30, 1 << 31] {
    for nudge in [-200, -64, -1, 0, 1, 64, 200] {
      divisor = (1 << 31) / stretch + nudge
      if not (1 <= divisor <= 1 << 31) { continue }
      for hops in 1..=4 { keys.push(key_with_divisor(divisor, hops, u32(keys.size))) }
    }
  }

  expect_plain_answers(keys, each(1, 2, 3, 4, 10, 1000, 1024, 65_537, 1 << 30, jump.max_slots))
}

expect F64(short_two_to_31) == two_to_31 * (1.0 - 5.0 / F64(1 << 24))
expect F64(past_exact) == 1.0 + 12.0 / F64(1 << 24)

test "the stream is the same in halves" (state: u64) {
  (high, low) = halves(state)
  expect advance_halves(high, low) == halves(advance(state))
}

test "lanes agree on each side of the limit on estimates" {
  keys = List.filled_by(20_000, i => u64(i))
  expect_plain_answers(keys, each(max_estimated_slots, max_estimated_slots + 1))
}

test "few keys are in doubt in a layout of ordinary size" {
  keys = List.filled_by(6400, i => u64(i))
  var found = List<u32>.filled(keys.size, 0)
  estimate(keys, 10_000, edit found)
  expect 0 < indexes_in_doubt(found).size < keys.size / 100
}

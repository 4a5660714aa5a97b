import random

fn expect_plain_answers(keys: [u64], slots: SlotCount) {
  expected = keys.map(key => u32(jump.slot_of(key, slots)))
  var found = List<u32>.filled(keys.size, 0), exact = List<u32>.filled(keys.size, 0)
  var estimator = Estimator()
  find_slots(keys, slots, edit found, edit estimator)
  find_exactly(keys, slots, edit exact)
  expect found == expected and exact == expected
}

// Returns the key whose stream has this state at hop number `hops`.
fn key_with_state(state: u64, hops: Int) -> u64 {
  inverse_of_multiplier: u64 = 0xdfe66807999cec55
  var key = state
  for _ in 0..hops { key = (key -% 1) *% inverse_of_multiplier }
  key
}

// Returns a key whose hop number `hops` is stretched by 2^31 / divisor.
fn key_with_divisor(divisor: Int, hops: Int, low_bits: u32) -> u64 {
  key_with_state((u64(divisor - 1) << 33) | u64(low_bits), hops)
}

expect advance(advance(key_with_divisor(5, 2, 9))) >> 33 == 4

type Bits = Int where 0 <= it <= 30

test "lanes agree with the plain version, at any size" (seed: u64, count: u8, bits: Bits) {
  var rng = random.new(Int(seed >> 1))
  slots = (1 << bits) + rng.below(1 << bits)
  expect_plain_answers(List.filled_by(count, i => seed +% u64(i)), slots)
}

test "lanes agree on hops that end on a slot's very edge, and on the longest and shortest" {
  var keys = List<u64>()
  for stretch in [1, 2, 3, 4, 5, 7, 10, 64, 1000, 1024, 65_536, 1 << 30, 1 << 31] {
    for nudge in [-200, -64, -1, 0, 1, 64, 200] {
      divisor = (1 << 31) / stretch + nudge
      if not (1 <= divisor <= 1 << 31) { continue }
      for hops in 1..=4 { keys.push(key_with_divisor(divisor, hops, u32(keys.size))) }
    }
  }

  expect_plain_answers(keys, each(1, 2, 3, 4, 10, 1000, 1024, 65_537, 1 << 30, jump.max_slots))
}

test "lanes agree on each side of the limit on estimates" {
  keys = List.filled_by(20_000, i => u64(i))
  expect_plain_answers(keys, each(estimate.max_slots, estimate.max_slots + 1))
}

// Two keys share each division, so these are shuffled to be paired in many ways.
test "lanes agree where the state's top half is about to wrap, or just has" (seed: u8, bits: Bits) {
  var keys = List<u64>(), rng = random.new(seed)
  for divisor in [1, 2, 3, 1 << 12, (1 << 31) - 64, (1 << 31) - 1, 1 << 31] {
    for low_bits in [u64(0), 0xffff_ffff, 1 << 32, 0x1_ffff_ffff] {
      for hops in 1..=3 {
        keys.push(key_with_state((u64(divisor - 1) << 33) | low_bits, hops))
      }
    }
  }

  rng.shuffle(edit keys)
  expect_plain_answers(keys, (1 << bits) + 1)
}

test "lanes agree on first hops that end within a rounding of a slot's edge" (seed: u8) {
  var rng = random.new(seed)
  keys = List.filled_by(96, _ => {
    edge = (1 << 31) / (2 + rng.below(1 << rng.below(12)))
    key_with_divisor(edge + (rng.below(17) - 8) * edge / (1 << 25), 1, u32(rng.below(1 << 32)))
  })

  expect_plain_answers(keys, 5000)
}

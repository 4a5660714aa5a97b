// Jump consistent hashing of many keys, with one in each SIMD lane.
//
// A group of keys hops together until its last key has passed the end. Those that pass it sooner
// keep hopping, which is harmless, since a hop never goes back.
//
// The exact arithmetic waits on the processor's divider, which is about three times as fast for an
// F32 as for an F64. So slots are first estimated with F32s, and only the keys for which rounding
// could have changed a hop are done again.

import masks
import cpu/simd512
import ./jump { SlotCount, advance, multiplier, two_to_31 }

// A group is two rows of keys, so that one row can work while the other waits for a result.
const lanes = 16
const group_size = 2 * lanes

// From 2^52 up, an F64's low bits are those of the whole number that it holds. That converts
// numbers in both directions, which AVX2 has no instruction for.
const two_to_52 = 4_503_599_627_370_496.0
const two_to_52_bits: u64 = 0x4330_0000_0000_0000

// The same, for an F32.
const two_to_23: F32 = 8_388_608.0

// An estimated hop is rounded four times, each by at most one part in 2^24. It's scaled down by
// five such parts, so it's short of the exact hop by between one and nine. Scaled up again by
// twelve, and rounded once more, it's beyond it. If no whole number lies between the two, the
// estimate is right.
const short_two_to_31: F32 = 2_147_483_008.0     // 2^31 * (1 - 5 / 2^24)
const past_exact: F32 = 1.000_000_715_255_737_3  // 1 + 12 / 2^24

// About one key in six is in doubt with this many slots, and estimates gain little with more. They
// also need nine parts in 2^24 to be less than a slot, or a key could hop back from past the end.
const max_estimated_slots = 1 << 18

// No slot has this number.
const in_doubt: u32 = 0xffff_ffff

// Sets each item of `found` to the slot of the key at the same index.
pub fn find_slots(keys: [u64], slots: SlotCount, edit found: [u32]) {
  require found.size == keys.size
  tested claim every i, key in keys { found[i] == jump.slot_of(key, slots) }

  if slots > max_estimated_slots { return find_exactly(keys, slots, edit found) }

  estimate(keys, slots, edit found)
  doubtful = indexes_in_doubt(found)
  var exact = List<u32>.filled(doubtful.size, 0)
  find_exactly(doubtful.map(i => keys[i]), slots, edit exact)
  for n, i in doubtful { found[i] = exact[n] }
}

// Sets each item of `found` either to the right slot or to `in_doubt`.
simd fn estimate(keys: [u64], slots: SlotCount, edit found: [u32]) {
  require found.size == keys.size, slots <= max_estimated_slots

  simd512.enable()
  end = F32(slots)
  var at: Size = 0
  while at + group_size <= keys.size {
    // The stream's state is kept in halves, so that every row has lanes of the same width. Slots
    // are counted from 1 here, since that's the number that a hop multiplies.
    var high = [[u32(0); lanes]; 2], low = [[u32(0); lanes]; 2], doubt = [[u32(0); lanes]; 2]
    var slot = [[F32(1); lanes]; 2], next = [[F32(1); lanes]; 2]
    for row in 0..2 {
      for k in 0..lanes {
        (high[row][k], low[row][k]) = halves(keys[at + row * lanes + k])
      }
    }

    loop {
      for row in 0..2 {
        for k in 0..lanes {
          (high[row][k], low[row][k]) = advance_halves(high[row][k], low[row][k])
          short = next[row][k] * (short_two_to_31 / (F32(i32.wrap(high[row][k] >> 1)) + 1.0))
          next[row][k] = short.floor() + 1.0
          is_inside = short < end
          is_close = short * past_exact >= next[row][k]
          slot[row][k] = if is_inside { next[row][k] } else { slot[row][k] }
          doubt[row][k] = if is_inside & is_close { in_doubt } else { doubt[row][k] }
        }
      }

      if masks.bitmask_x16(k => lower(next[0][k], next[1][k]) <= end) == 0 { break }
    }

    for row in 0..2 {
      for k in 0..lanes {
        from_zero = (slot[row][k] + (two_to_23 - 1.0)).bits() & 0x7f_ffff
        found[at + row * lanes + k] = from_zero | doubt[row][k]
      }
    }

    at += group_size
  }

  found[at..].fill(in_doubt)
}

inline fn halves(number: u64) -> (u32, u32) { (u32(number >> 32), u32.wrap(number)) }

inline fn advance_halves(high: u32, low: u32) -> (u32, u32) {
  (multiplier_high, multiplier_low) = halves(multiplier)
  (carry, new_low) = halves(u64(low) * u64(multiplier_low) + 1)
  (high *% multiplier_low +% low *% multiplier_high +% carry, new_low)
}

// Unlike `min`, this takes no care over NaN, so it's one instruction.
inline fn lower(a: F32, b: F32) -> F32 {
  if a < b { a } else { b }
}

simd fn indexes_in_doubt(found: [u32]) -> List<Size> {
  var indexes = List<Size>(), at: Size = 0
  while at + 32 <= found.size {
    var marked = u64(masks.bitmask_x32(k => found[at + k] == in_doubt))
    while marked != 0 {
      indexes.push(at + masks.first_set_bit(marked))
      marked = masks.clear_first_set_bit(marked)
    }

    at += 32
  }

  for i in at..found.size {
    if found[i] == in_doubt { indexes.push(i) }
  }

  indexes
}

// Does the same arithmetic as `jump.slot_of`, but keeps slot numbers as floats throughout.
simd fn find_exactly(keys: [u64], slots: SlotCount, edit found: [u32]) {
  require found.size == keys.size

  simd512.enable()
  end = F64(slots)
  var at: Size = 0
  while at + group_size <= keys.size {
    var state = [[u64(0); lanes]; 2], slot = [[0.0; lanes]; 2], next = [[0.0; lanes]; 2]
    for row in 0..2 {
      for k in 0..lanes { state[row][k] = keys[at + row * lanes + k] }
    }

    loop {
      for row in 0..2 {
        for k in 0..lanes {
          state[row][k] = advance(state[row][k])
          divisor = F64.from_bits((state[row][k] >> 33) | two_to_52_bits) - (two_to_52 - 1.0)
          next[row][k] = ((next[row][k] + 1.0) * (two_to_31 / divisor)).floor()
          slot[row][k] = if next[row][k] < end { next[row][k] } else { slot[row][k] }
        }
      }

      if masks.bitmask_x16(k => (next[0][k] < end) | (next[1][k] < end)) == 0 { break }
    }

    for row in 0..2 {
      for k in 0..lanes {
        found[at + row * lanes + k] = u32.wrap((slot[row][k] + two_to_52).bits())
      }
    }

    at += group_size
  }

  for i in at..keys.size { found[i] = u32(jump.slot_of(keys[i], slots)) }
}

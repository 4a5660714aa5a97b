// Jump consistent hashing of many keys, with one in each SIMD lane.
//
// The exact arithmetic waits on the processor's divider, and has half as many lanes as F32s do. So
// slots are first estimated, and only the keys for which rounding could have changed a hop are done
// again.

part proofs/lanes

import cpu/simd512
import ../picks
import ./estimate { Estimator, in_doubt }
import ./jump { Slot, SlotCount, advance, landing, two_to_31 }

// A group is two rows of keys, so that one row can work while the other waits for a result.
const lanes = 8
const group_size = 2 * lanes

// This many keys take about as long one at a time as a whole group does.
const keys_worth_a_group = 3

// From 2^52 up, an F64's low bits are those of the whole number that it holds. That converts
// numbers in both directions, which AVX2 has no instruction for.
const two_to_52 = 4_503_599_627_370_496.0
const two_to_52_bits: u64 = 0x4330_0000_0000_0000

// Sets each item of `found` to the slot of the key at the same index.
pub fn find_slots(keys: [u64], slots: SlotCount, edit found: [u32], edit estimator: Estimator) {
  require found.size == keys.size, keys.size <= u32.max_value()
  claim every i, key in keys { found[i] == landing(key, 0, slots) }
  claim every i, key in keys { found[i] == jump.slot_of(key, slots) }

  if slots > estimate.max_slots or keys.size < estimate.group_size {
    return find_exactly(keys, slots, edit found)
  }

  estimator.estimate(keys, slots, edit found)
  doubtful = picks.equal_to(found, in_doubt).indexes()
  var again = picks.picked(keys, doubtful)
  if again.size % group_size >= keys_worth_a_group {
    again.grow_to(again.size.round_up(group_size), 0)
  }

  var exact = List<u32>.filled(again.size, 0)
  find_exactly(again, slots, edit exact)
  picks.put_back(exact[..doubtful.size], doubtful, edit found)
}

// Does the same arithmetic as `jump.slot_of`, but keeps slot numbers as floats throughout. A group
// of keys hops together until its last key has passed the end. Those that pass it sooner keep
// hopping, which is harmless, since a hop never goes back.
simd fn find_exactly(keys: [u64], slots: SlotCount, edit found: [u32]) {
  require found.size == keys.size
  claim every i, key in keys { found[i] == landing(key, 0, slots) }

  simd512.enable()
  end = F64(slots)
  var at: Size = 0
  while at + group_size <= keys.size {
    var state = [[u64(0); lanes]; 2], slot = [[0.0; lanes]; 2], next = [[0.0; lanes]; 2]
    for row in 0..2 {
      for k in 0..lanes { state[row][k] = keys[at + row * lanes + k] }
    }

    spec group = state
    prove every row in 0..2 {
      every k in 0..lanes { group[row][k] == keys[at + row * lanes + k] }
    }

    loop {
      // Each key is still bound for the slot that `jump.slot_of` gives it.
      invariant every row in 0..2 {
        every k in 0..lanes {
          is_on_course(group[row][k], slots, state[row][k], slot[row][k], next[row][k])
        }
      }

      hop_rows(proof_only(group), proof_only(slots), end, edit state, edit slot, edit next)
      if not is_any_inside(next, end) { break }
    }

    for row in 0..2 {
      invariant every i in 0..at + row * lanes { found[i] == landing(keys[i], 0, slots) }

      for k in 0..lanes {
        invariant every i in 0..at + row * lanes + k { found[i] == landing(keys[i], 0, slots) }

        proof ends_at_landing(group[row][k], slots, state[row][k], slot[row][k], next[row][k])
        found[at + row * lanes + k] = slot_number(slot[row][k])
      }
    }

    at += group_size
  }

  for i in at..keys.size { found[i] = u32(jump.slot_of(keys[i], slots)) }
}

// Makes one hop in each lane. `next` is where a key has come to, and `slot` is where it last was
// before the end.
inline fn hop_rows(
  keys: ProofOnly<[[u64; lanes]; 2]>,
  slots: ProofOnly<SlotCount>,
  end: F64,
  edit state: [[u64; lanes]; 2],
  edit slot: [[F64; lanes]; 2],
  edit next: [[F64; lanes]; 2],
) {
  proved require end == F64(slots)
  proved require every row in 0..2 {
    every k in 0..lanes {
      is_on_course(keys[row][k], slots, state[row][k], slot[row][k], next[row][k])
    }
  }

  claim every row in 0..2 {
    every k in 0..lanes {
      is_on_course(keys[row][k], slots, state[row][k], slot[row][k], next[row][k])
    }
  }

  for row in 0..2 {
    invariant every r in 0..2 {
      every j in 0..lanes {
        is_on_course(keys[r][j], slots, state[r][j], slot[r][j], next[r][j])
      }
    }

    for k in 0..lanes {
      proof stays_on_course(keys[row][k], slots, state[row][k], slot[row][k], next[row][k])
      state[row][k] = advance(state[row][k])
      next[row][k] = hop_in_floats(next[row][k], state[row][k])
      slot[row][k] = if next[row][k] < end { next[row][k] } else { slot[row][k] }
    }
  }
}

inline fn hop_in_floats(from: F64, state: u64) -> F64 {
  divisor = F64.from_bits((state >> 33) | two_to_52_bits) - (two_to_52 - 1.0)
  ((from + 1.0) * (two_to_31 / divisor)).floor()
}

inline fn is_any_inside(next: [[F64; lanes]; 2], end: F64) -> Bool {
  claim result or every row in 0..2 {
    every k in 0..lanes { not (next[row][k] < end) }
  }

  var going: u64 = 0
  for k in 0..lanes {
    going |= if (next[0][k] < end) | (next[1][k] < end) { u64(1) << k } else { 0 }
  }

  going != 0
}

inline fn slot_number(slot: F64) -> u32 { u32.wrap((slot + two_to_52).bits()) }

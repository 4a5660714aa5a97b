// Jump consistent hashing of many keys, with one in each SIMD lane.
//
// The exact arithmetic waits on the processor's divider, and has half as many lanes as F32s do. So
// slots are first estimated, and only the keys for which rounding could have changed a hop are done
// again.

import cpu/simd512
import ../picks
import ./estimate { Estimator, in_doubt }
import ./jump { SlotCount, advance, two_to_31 }

// A group is two rows of keys, so that one row can work while the other waits for a result.
const lanes = 8
const group_size = 2 * lanes

// This many keys take about as long one at a time as a whole group does.
const keys_worth_a_group = 3

// From 2^52 up, an F64's low bits are those of the whole number that it holds. That converts
// numbers in both directions, which AVX2 has no instruction for.
const two_to_52 = 4_503_599_627_370_496.0
const two_to_52_bits: u64 = 0x4330_0000_0000_0000

// Sets each item of `found` to the slot of the key at the same index.
pub fn find_slots(keys: [u64], slots: SlotCount, edit found: [u32], edit estimator: Estimator) {
  require found.size == keys.size, keys.size <= u32.max_value()
  tested claim every i, key in keys { found[i] == jump.slot_of(key, slots) }

  if slots > estimate.max_slots or keys.size < estimate.group_size {
    return find_exactly(keys, slots, edit found)
  }

  estimator.estimate(keys, slots, edit found)
  doubtful = picks.equal_to(found, in_doubt).indexes()
  var again = picks.picked(keys, doubtful)
  if again.size % group_size >= keys_worth_a_group {
    again.grow_to(again.size.round_up(group_size), 0)
  }

  var exact = List<u32>.filled(again.size, 0)
  find_exactly(again, slots, edit exact)
  picks.put_back(exact[..doubtful.size], doubtful, edit found)
}

// Does the same arithmetic as `jump.slot_of`, but keeps slot numbers as floats throughout. A group
// of keys hops together until its last key has passed the end. Those that pass it sooner keep
// hopping, which is harmless, since a hop never goes back.
simd fn find_exactly(keys: [u64], slots: SlotCount, edit found: [u32]) {
  require found.size == keys.size

  simd512.enable()
  end = F64(slots)
  var at: Size = 0
  while at + group_size <= keys.size {
    var state = [[u64(0); lanes]; 2], slot = [[0.0; lanes]; 2], next = [[0.0; lanes]; 2]
    for row in 0..2 {
      for k in 0..lanes { state[row][k] = keys[at + row * lanes + k] }
    }

    loop {
      for row in 0..2 {
        for k in 0..lanes {
          state[row][k] = advance(state[row][k])
          divisor = F64.from_bits((state[row][k] >> 33) | two_to_52_bits) - (two_to_52 - 1.0)
          next[row][k] = ((next[row][k] + 1.0) * (two_to_31 / divisor)).floor()
          slot[row][k] = if next[row][k] < end { next[row][k] } else { slot[row][k] }
        }
      }

      var going: u64 = 0
      for k in 0..lanes {
        going |= if (next[0][k] < end) | (next[1][k] < end) { u64(1) << k } else { 0 }
      }

      if going == 0 { break }
    }

    for row in 0..2 {
      for k in 0..lanes {
        found[at + row * lanes + k] = u32.wrap((slot[row][k] + two_to_52).bits())
      }
    }

    at += group_size
  }

  for i in at..keys.size { found[i] = u32(jump.slot_of(keys[i], slots)) }
}

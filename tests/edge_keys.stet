// Makes keys whose hops fall where rounding matters most. Ordinary keys almost never do.

import random

// Returns the key whose stream has this state at hop number `hops`.
pub fn key_with_state(state: u64, hops: Int) -> u64 {
  inverse_of_multiplier: u64 = 0xdfe66807999cec55
  var key = state
  for _ in 0..hops { key = (key -% 1) *% inverse_of_multiplier }
  key
}

// Returns a key whose hop number `hops` is stretched by 2^31 / divisor.
pub fn key_with_divisor(divisor: Int, hops: Int, low_bits: u32) -> u64 {
  key_with_state((u64(divisor - 1) << 33) | u64(low_bits), hops)
}

// One of each key's first hops ends on a slot's very edge, or is the longest or the shortest.
pub fn on_edges(hops: Int) -> List<u64> {
  var keys = List<u64>()
  for stretch in [1, 2, 3, 4, 5, 7, 10, 64, 1000, 1024, 65_536, 1 << 30, 1 << 31] {
    for nudge in [-200, -64, -1, 0, 1, 64, 200] {
      divisor = (1 << 31) / stretch + nudge
      if not (1 <= divisor <= 1 << 31) { continue }
      for hop in 1..=hops { keys.push(key_with_divisor(divisor, hop, u32(keys.size))) }
    }
  }

  keys
}

// At one of each key's first hops, the state's top half is about to wrap, or just has.
pub fn wrapping(hops: Int) -> List<u64> {
  var keys = List<u64>()
  for divisor in [1, 2, 3, 1 << 12, (1 << 31) - 64, (1 << 31) - 1, 1 << 31] {
    for low_bits in [u64(0), 0xffff_ffff, 1 << 32, 0x1_ffff_ffff] {
      for hop in 1..=hops {
        keys.push(key_with_state((u64(divisor - 1) << 33) | low_bits, hop))
      }
    }
  }

  keys
}

// Each key's first hop ends within a rounding of a slot's edge.
pub fn near_edges(count: Size, edit rng: random.Rng) -> List<u64> {
  List.filled_by(count, _ => {
    edge = (1 << 31) / (2 + rng.below(1 << rng.below(12)))
    key_with_divisor(edge + (rng.below(17) - 8) * edge / (1 << 25), 1, u32(rng.below(1 << 32)))
  })
}

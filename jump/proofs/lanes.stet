// Lemmas that say that hopping in F64s gives exactly the one-key version's slots.

part of lanes

// A lane's key is either at `slot` and on its way, or has passed the end and landed at `slot`.
spec fn is_on_course(key: u64, slots: SlotCount, state: u64, slot: F64, next: F64) -> Bool {
  opaque
  number = slot.to_int() else return false
  0 <= number < slots
    and identical(slot, F64(number))
    and if next < F64(slots) {
      identical(next, slot) and landing(state, number, slots) == landing(key, 0, slots)
    } else {
      next >= F64(slots) and number == landing(key, 0, slots)
    }
}

proof fn stays_on_course(key: u64, slots: SlotCount, state: u64, slot: F64, next: F64) {
  require is_on_course(key, slots, state, slot, next)

  spec to = hop_in_floats(next, advance(state))
  claim is_on_course(key, slots, advance(state), if to < F64(slots) { to } else { slot }, to)

  unfold is_on_course(key, slots, state, slot, next)
  if next < F64(slots) {
    number = slot.to_int() else 0
    hop_is_exact(number, advance(state), slots)
  } else {
    stays_past_end(next, advance(state), slots)
  }
}

proof fn hop_is_exact(number: Slot, state: u64, slots: SlotCount) {
  spec to = hop_in_floats(F64(number), state)
  spec exact = jump.hop(number, state)
  claim if exact < slots {
    identical(to, F64(exact)) and to < F64(slots) and to.to_int() == exact
  } else {
    to >= F64(slots)
  }

  divisor_is_exact(state >> 33)
  product = F64(number + 1) * (two_to_31 / F64(Int(state >> 33) + 1))
  floor_is_exact(product, exact, slots)
}

proof fn floor_is_exact(x: F64, whole: Int, slots: SlotCount) {
  require 1.0 <= x <= 5e18, x.to_int() == whole
  claim if whole < slots { identical(x.floor(), F64(whole)) } else { x.floor() >= F64(slots) }
  claim if whole < slots { F64(whole) < F64(slots) }
  claim if whole < slots { F64(whole).to_int() == whole }

  if whole < slots { floor_is_whole(x) }
}

proof fn floor_is_whole(x: F64) {
  require 0.0 <= x <= 1e15
  claim x.to_int() is some(whole) and F64(whole) == x.floor()
}

proof fn sum_is_exact(n: Slot) {
  claim identical(F64(n) + 1.0, F64(n + 1))
  claim identical(F64(n) + two_to_52, F64((1 << 52) + n))
}

proof fn stays_past_end(from: F64, state: u64, slots: SlotCount) {
  require from >= F64(slots)
  claim hop_in_floats(from, state) >= F64(slots)

  divisor_is_exact(state >> 33)
  never_goes_back(from, two_to_31 / F64(Int(state >> 33) + 1), slots)
}

proof fn never_goes_back(from: F64, stretch: F64, slots: SlotCount) {
  require from >= F64(slots), stretch >= 1.0
  claim ((from + 1.0) * stretch).floor() >= F64(slots)

  prove (from + 1.0) * stretch >= F64(slots)
}

proof fn ends_at_landing(key: u64, slots: SlotCount, state: u64, slot: F64, next: F64) {
  require is_on_course(key, slots, state, slot, next), not (next < F64(slots))
  claim slot_number(slot) == landing(key, 0, slots)

  number = landing(key, 0, slots)
  sum_is_exact(number)
  bits_count_up(number)
}

proof fn divisor_is_exact(top: u64) {
  require top < 1 << 31
  claim identical(F64.from_bits(top | two_to_52_bits) - (two_to_52 - 1.0), F64(Int(top) + 1))

  bits_count_up(Int(top))
  difference_is_exact(Int(top))
}

proof fn difference_is_exact(n: Int) {
  require 0 <= n < 1 << 31
  claim identical(F64((1 << 52) + n) - (two_to_52 - 1.0), F64(n + 1))

  prove F64(n + (1 << 52)) - 4_503_599_627_370_495.0 == F64(n + 1)
}

// Larger floats have larger bits, and there are only just enough bits between these two ends.
proof fn bits_count_up(n: Int) {
  require 0 <= n <= 1 << 31
  claim F64((1 << 52) + n).bits() == two_to_52_bits + u64(n)

  bits_from_below(n)
  bits_from_above(n)
}

proof fn bits_from_below(n: Int) {
  require 0 <= n <= 1 << 31
  decreases n
  claim F64((1 << 52) + n).bits() >= two_to_52_bits + u64(n)

  if n > 0 {
    bits_from_below(n - 1)
    prove F64((1 << 52) + n - 1) < F64((1 << 52) + n)
  }
}

proof fn bits_from_above(n: Int) {
  require 0 <= n <= 1 << 31
  decreases (1 << 31) - n
  claim F64((1 << 52) + n).bits() <= two_to_52_bits + u64(n)

  if n < 1 << 31 {
    bits_from_above(n + 1)
    prove F64((1 << 52) + n) < F64((1 << 52) + n + 1)
  }
}

// Proves the bounds on one hop in single precision, which the comment on `hop_group` explains.
// Claims work in F64s, whose own rounding is far smaller than the room that's left for it.

part of estimate

// The exact hop divides by this.
spec fn divisor_of(state: u64) -> Int { Int(state >> 33) + 1 }

// `top` is the state's top half or one less, which may have wrapped.
spec fn is_top_half(top: u32, state: u64) -> Bool {
  2 * divisor_of(state) <= top + 3 and (top < 2 * divisor_of(state) or top == u32.max_value())
}

spec fn stretch_of(top: F32, partner: F32) -> F32 {
  (short_two_to_32 / top.mul_add(partner, slack)) * partner
}

spec fn is_short(stretch: F32, top: u32) -> Bool {
  0.0 <= stretch <= 2e9 and F64(stretch) * (F64(top) + 3.5) <= 4_294_967_296.0
}

// A hop that seems to pass the end really does, and one that passes the test is the exact one.
proof fn hop_is_right_or_in_doubt(
  slot: Slot,
  state: u64,
  top: u32,
  stretch: F32,
  slots: SlotCount,
) {
  require slot < slots, is_top_half(top, state), is_short(stretch, top)

  spec to = hop_to(F32(slot + 1), stretch)
  spec spare = spare_of(to, F32(top), F32(slot + 1))
  spec next = jump.hop(slot, state)
  claim if to <= F32(slots) {
    spare <= 0.0 or (next < slots and identical(to, F32(next + 1)))
  } else {
    to > F32(slots) and next >= slots
  }

  from = F32(slot + 1)
  if next < slots {
    never_too_far(slot, state, top, stretch, next + 1)
    order_is_exact(next + 1, slots)
  }

  if to <= F32(slots) {
    if top == u32.max_value() { wrapped_top_goes_nowhere(slot, stretch) }
    if to <= from {
      // A hop that doesn't go forward always fails the test.
      going_back_is_doubted(to, top, from)
    } else {
      counted = whole_hop(from, stretch)
      hop_is_whole(from, stretch, slots)
      far_enough(slot, state, top, counted)
      if next < counted { prove F32(counted) <= F32(next + 1) }
    }
  }
}

proof fn order_is_exact(a: SlotCount, b: SlotCount) { claim (F32(a) <= F32(b)) == (a <= b) }

proof fn stretch_is_short(top: u32, partner: u32) {
  claim is_short(stretch_of(F32(top), F32(partner)), top)
}

spec fn exact_product(slot: Slot, divisor: Int) -> F64 {
  require 1 <= divisor <= 1 << 31

  F64(slot + 1) * (jump.two_to_31 / F64(divisor))
}

proof fn hop_rounds_down(slot: Slot, state: u64, limit: Int) {
  require 1 <= limit <= max_slots + 1
  claim (jump.hop(slot, state) < limit) == (exact_product(slot, divisor_of(state)) < F64(limit))
}

proof fn never_too_far(slot: Slot, state: u64, top: u32, stretch: F32, limit: SlotCount) {
  require slot < max_slots,
    is_top_half(top, state),
    is_short(stretch, top),
    jump.hop(slot, state) < limit
  claim hop_to(F32(slot + 1), stretch) <= F32(limit)

  hop_rounds_down(slot, state, limit)
  product_is_short(slot, divisor_of(state), top, stretch, limit)
  is_exact_in_f32(slot + 1)
  rounds_to_at_most(F32(slot + 1), stretch, limit)
}

proof fn product_is_short(slot: Slot, divisor: Int, top: u32, stretch: F32, limit: SlotCount) {
  require slot < max_slots, 1 <= divisor <= 1 << 31, 2 * divisor <= top + 3, is_short(stretch, top)
  require exact_product(slot, divisor) < F64(limit)
  claim F64(slot + 1) * F64(stretch) <= F64(limit) * (1.0 - 1e-11)

  shorter_stretch(F64(slot + 1), F64(divisor), F64(stretch), F64(limit))
}

proof fn shorter_stretch(from: F64, divisor: F64, stretch: F64, limit: F64) {
  require 1.0 <= from <= 2e6, 1.0 <= divisor <= 3e9, 0.0 <= stretch <= 2e9, 1.0 <= limit <= 2e6
  require stretch * divisor <= 2_147_483_648.0 * (1.0 - 1e-10),
    from * (jump.two_to_31 / divisor) < limit
  claim from * stretch <= limit * (1.0 - 1e-11)

  prove stretch <= (jump.two_to_31 / divisor) * (1.0 - 5e-11)
}

proof fn wrapped_top_goes_nowhere(slot: Slot, stretch: F32) {
  require slot < max_slots, is_short(stretch, u32.max_value())
  claim hop_to(F32(slot + 1), stretch) <= F32(slot + 1)

  is_exact_in_f32(slot + 1)
  rounds_to_at_most(F32(slot + 1), stretch, slot + 1)
}

proof fn rounds_to_at_most(from: F32, stretch: F32, limit: SlotCount) {
  require 1.0 <= from <= 2e6, 0.0 <= stretch <= 2e9
  require F64(from) * F64(stretch) <= F64(limit) * (1.0 - 1e-11)
  claim hop_to(from, stretch) <= F32(limit)

  is_exact_in_f32(limit)
  rounding_keeps_order(from, stretch, limit, shifted(limit))
  shift_keeps_order(from.mul_add(stretch, two_to_23 - 0.5), shifted(limit))
}

proof fn shift_keeps_order(a: F32, b: F32) {
  require 0.0 <= a <= b <= 1e8
  claim a - (two_to_23 - 1.0) <= b - (two_to_23 - 1.0)
}

proof fn rounding_keeps_order(from: F32, stretch: F32, limit: SlotCount, base: F32) {
  require 1.0 <= from <= 2e6, 0.0 <= stretch <= 2e9, F64(base) == F64(limit + 8_388_607)
  require F64(from) * F64(stretch) <= F64(limit) * (1.0 - 1e-11)
  claim from.mul_add(stretch, two_to_23 - 0.5) <= plus_nearly_half(base)
}

proof fn hop_is_not_negative(from: F32, stretch: F32) {
  require 1.0 <= from <= 2e6, 0.0 <= stretch <= 2e9
  claim hop_to(from, stretch) >= 0.0
}

proof fn going_back_is_doubted(to: F32, top: u32, from: F32) {
  require 0.0 <= to <= from, 1.0 <= from <= 2e6
  claim spare_of(to, F32(top), from) <= 0.0
}

proof fn far_enough(slot: Slot, state: u64, top: u32, counted: SlotCount) {
  require slot < max_slots, top < 2 * divisor_of(state)

  spec spare = spare_of(F32(counted), F32(top), F32(slot + 1))
  claim spare <= 0.0 or jump.hop(slot, state) < counted

  is_exact_in_f32(slot + 1)
  is_exact_in_f32(counted)
  spare_has_true_sign(F32(counted), F32(top) * short_two_to_minus_32, F32(slot + 1))
  if not (spare <= 0.0) {
    product_is_below(slot, divisor_of(state), F32(top) * short_two_to_minus_32, top, counted)
    hop_rounds_down(slot, state, counted)
  }
}

proof fn spare_has_true_sign(to: F32, share: F32, from: F32) {
  require 1.0 <= to <= 2e6, 0.0 <= share <= 1.0, 1.0 <= from <= 2e6
  claim to.mul_add(share, -from) <= 0.0 or F64(to) * F64(share) >= F64(from)
}

proof fn product_is_below(slot: Slot, divisor: Int, share: F32, top: u32, counted: SlotCount) {
  require slot < max_slots, 1 <= divisor <= 1 << 31, top < 2 * divisor, 0.0 <= share <= 1.0
  require F64(share) * 4_294_967_296.0 <= F64(top) + 0.5, F64(counted) * F64(share) >= F64(slot + 1)
  claim exact_product(slot, divisor) < F64(counted)
}

// The number in the low bits of a hop's sum, counted from 1.
spec fn whole_hop(from: F32, stretch: F32) -> Int {
  Int(from.mul_add(stretch, two_to_23 - 0.5).bits()) - two_to_23_bits + 1
}

proof fn hop_is_whole(from: F32, stretch: F32, slots: SlotCount) {
  require 1.0 <= from <= 2e6, 0.0 <= stretch <= 2e9, from < hop_to(from, stretch) <= F32(slots)

  spec counted = whole_hop(from, stretch)
  claim 1 <= counted <= slots and identical(hop_to(from, stretch), F32(counted))

  sum = from.mul_add(stretch, two_to_23 - 0.5)
  is_exact_in_f32(slots + 1)
  prove shifted(1) <= sum
  prove sum < shifted(slots + 1)
  is_exact_in_f32(counted)
}

const two_to_23_bits = 0x4b00_0000

// The sum that a hop to slot n has before its last subtraction, if slots count from 1.
fn shifted(n: Size) -> F32 { F32(n) + (two_to_23 - 1.0) }

// Adds (1 + 2^-20) * (1 - 2^-20) / 2, with one rounding. That's above any sum that has to round
// down to x, and still below the tie.
inline fn plus_nearly_half(x: F32) -> F32 {
  F32(1.00000095367431640625).mul_add(0.499999523162841796875, x)
}

inline fn is_exact(n: Size) -> Bool {
  x = F32(n)
  high = x + (two_to_23 - 1.0)
  F64(x) == F64(n)
    and x + 1.0 == F32(n + 1)
    and F64(high) == F64(n + 8_388_607)
    and high - (two_to_23 - 1.0) == x
    and (n == 0 or (high.bits() == n + (two_to_23_bits - 1) and plus_nearly_half(high) == high))
}

// The prover only knows that an F32 is near its true value, and not when it's exact. Those facts
// are needed for few enough numbers that the build can try them all. If one failed, `count` would
// stop short of it, and `is_exact_in_f32` couldn't be proved.
type ExactNumbers { count: Size }
  claim every n in 0..@count { is_exact(n) }

const exact_numbers: ExactNumbers = ExactNumbers.up_to(max_slots + 1)

fn ExactNumbers.up_to(last: Size) -> ExactNumbers {
  var count: Size = 0
  while count <= last and is_exact(count) { count += 1 }

  ExactNumbers { count }
}

proof fn is_exact_in_f32(n: Int) {
  require 0 <= n <= max_slots + 1
  claim F64(F32(n)) == F64(n) and F32(n).to_int() == n and identical(F32(n) + 1.0, F32(n + 1))
  claim if n > 0 {
    F64(shifted(n)) == F64(n + 8_388_607)
      and identical(shifted(n) - (two_to_23 - 1.0), F32(n))
      and shifted(n).bits() == two_to_23_bits + n - 1
      and plus_nearly_half(shifted(n)) == shifted(n)
  }

  was_tried(exact_numbers, n)
}

proof fn was_tried(numbers: ExactNumbers, n: Int) {
  require 0 <= n < numbers.count
  claim is_exact(n)
}

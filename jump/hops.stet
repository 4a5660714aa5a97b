// Makes a few hops for a group of keys in single precision.

part of estimate

// A key's stream after some hops.
spec fn state_after(key: u64, hops: Int) -> u64 {
  if hops <= 0 { key } else { advance(state_after(key, hops - 1)) }
}

// Where a key ends up if it's at slot `from` after some hops.
spec fn destination(key: u64, hops: Int, from: Int, slots: SlotCount) -> Int {
  opaque

  if 0 <= from <= slots { landing(state_after(key, hops), from, slots) } else { -1 }
}

// At a given hop, the stream's state is `key * factor` plus a constant, whose top half is `offset`.
// So no hop has to wait for the one before.
type Leap { factor: u64, offset: u32 }

// These are the leaps for the hops that follow the first `made`.
spec fn are_leaps(leaps: [Leap], made: Int) -> Bool {
  every n, leap in leaps { leap.is_for_hop(made + n + 1) }
}

spec fn Leap.is_for_hop(self, number: Int) -> Bool {
  opaque

  @factor == factor_after(number) and @offset == state_after(0, number) >> 32
}

spec fn factor_after(hops: Int) -> u64 {
  if hops <= 0 { 1 } else { factor_after(hops - 1) *% multiplier }
}

type Stream { leaps: List<Leap> }
  claim @leaps.size == max_hops and are_leaps(@leaps, 0)

const stream: Stream = Stream.new()

fn Stream.new() -> Stream {
  var leaps = List<Leap>(), factor: u64 = 1, constant: u64 = 0
  for made in 0..max_hops {
    invariant factor == factor_after(made) and constant == state_after(0, made)

    (factor, constant) = (factor *% multiplier, advance(constant))
    leaps.push(Leap { factor, offset: u32(constant >> 32) })
  }

  Stream { leaps }
}

// The top half of the state, or one less, since the bottom half's carry is left out.
inline fn Leap.top_half(self, key: u64) -> u32 { u32((key *% @factor) >> 32) +% @offset }

// From 2^23 up, an F32 holds only whole numbers, and they're its low bits.
const two_to_23: F32 = 8_388_608.0

const short_two_to_32: F32 = 4_294_966_272.0  // 2^32 * (1 - 4 / 2^24)
const short_two_to_minus_32 = F32((1.0 - 2.0 / 16_777_216.0) / 4_294_967_296.0)
const slack: F32 = 17_179_869_184.0  // 4 * 2^32

// What the hops between `before` and `after` did for a key that started them at slot `from`. If it
// can go on, it's still bound for the same slot. Otherwise it has found that, or is in doubt.
spec fn has_hopped(
  key: u64,
  before: Int,
  after: Int,
  slots: SlotCount,
  from: u32,
  reached: u32,
  is_going: Bool,
) -> Bool {
  target = destination(key, before, from, slots)
  from > slots
    or if is_going {
      reached <= slots and destination(key, after, reached, slots) == target
    } else {
      reached == in_doubt or reached == target
    }
}

// Makes some hops, and returns the slots that were reached and the keys that can go on. Keys that
// pass the end keep hopping, and what they then do is ignored.
//
// The exact hop from p goes to floor(p / u) + 1, where u is between `top / 2^32` and
// `(top + 3) / 2^32`, and slots count from 1. The estimate `to` is bounded from each side:
// - It's never too far. `stretch` is rounded four times, each by less than one part in 2^24, and is
//   scaled down by four such parts. `slack` makes up for the 3. So a key that seems to pass the end
//   really does.
// - It's far enough if `to * u > p`. That's tested with a u that's rounded twice and scaled down by
//   two parts, and the key is in doubt if it fails.
// A hop that doesn't go forward fails the test. That covers a key that comes back from past the
// end, and a `top` that should have been 0 but wrapped. proofs/rounding.stet proves each of these.
inline fn hop_group(
  keys: [[u64; lanes]; 2],
  from: [[u32; lanes]; 2],
  hops: [Leap],
  slots: SlotCount,
  made: ProofOnly<Size>,
) -> ([[u32; lanes]; 2], [u16; 2]) {
  proved require are_leaps(hops, made)
  claim every row in 0..2 {
    every k in 0..lanes {
      (reached, is_going) = (result.0[row][k], has_bit(result.1[row], k))
      has_hopped(keys[row][k], made, made + hops.size, slots, from[row][k], reached, is_going)
    }
  }

  end = F32(slots)
  var latest = [[F32(0); lanes]; 2]
  for row in 0..2 {
    for k in 0..lanes { latest[row][k] = counted_from_one(from[row][k]) }
  }

  var inside = copy latest, margin = [[F32(1); lanes]; 2]
  spec trip = Trip { keys, from, start: made, slots }
  proof group_starts_on_course(trip, Progress { latest, inside, margin })
  for n, leap in hops {
    // Each key is in doubt, or is still bound for the slot that exact hops would give it.
    invariant trip.is_on_course(made + n, Progress { latest, inside, margin })

    spec before = Progress { latest, inside, margin }
    hop_once(keys, leap, end, edit latest, edit inside, edit margin)
    proof group_stays_on_course(trip, made + n, leap, before, Progress { latest, inside, margin })
  }

  var reached = [[u32(0); lanes]; 2], going = [u16(0); 2]
  for row in 0..2 {
    for k in 0..lanes {
      reached[row][k] = slot_reached(inside[row][k], margin[row][k])
    }

    going[row] = masks.bitmask_x16(k => (latest[row][k] <= end) & (margin[row][k] > 0.0))
  }

  proof group_ends_on_course(
    trip,
    made + hops.size,
    Progress { latest, inside, margin },
    reached,
    going,
  )
  (reached, going)
}

// `latest` is where each key has come to, and `inside` is where it last was before the end. A key
// is in doubt once its `margin` isn't above 0.
inline fn hop_once(
  keys: [[u64; lanes]; 2],
  leap: Leap,
  end: F32,
  edit latest: [[F32; lanes]; 2],
  edit inside: [[F32; lanes]; 2],
  edit margin: [[F32; lanes]; 2],
) {
  spec before = Progress { latest: old latest, inside: old inside, margin: old margin }
  claim is_hopping(keys, leap, end, before, Progress { latest, inside, margin }, 2, 0)

  var top = [[F32(0); lanes]; 2], stretch = [[F32(0); lanes]; 2]
  for row in 0..2 {
    for k in 0..lanes { top[row][k] = F32(leap.top_half(keys[row][k])) }
  }

  // Dividing is slow, so 1 / a and 1 / b are both found from 1 / (a * b).
  for k in 0..lanes {
    invariant every j in 0..k {
      identical(stretch[0][j], stretch_of(top[0][j], top[1][j]))
        and identical(stretch[1][j], stretch_of(top[1][j], top[0][j]))
    }

    prove identical(top[0][k].mul_add(top[1][k], slack), top[1][k].mul_add(top[0][k], slack))
    both = short_two_to_32 / top[0][k].mul_add(top[1][k], slack)
    (stretch[0][k], stretch[1][k]) = (both * top[1][k], both * top[0][k])
  }

  prove every row in 0..2 {
    every k in 0..lanes { identical(top[row][k], F32(leap.top_half(keys[row][k]))) }
  }

  for row in 0..2 {
    invariant is_hopping(keys, leap, end, before, Progress { latest, inside, margin }, row, 0)

    for k in 0..lanes {
      invariant is_hopping(keys, leap, end, before, Progress { latest, inside, margin }, row, k)

      to = hop_to(latest[row][k], stretch[row][k])
      spare = spare_of(to, top[row][k], latest[row][k])
      margin[row][k] = if to <= end { lower(spare, margin[row][k]) } else { margin[row][k] }
      inside[row][k] = if to <= end { to } else { inside[row][k] }

      // The prover can't follow a float that has overflowed, so none is allowed to.
      latest[row][k] = lower(to, end + 1.0)
    }
  }
}

inline fn counted_from_one(slot: u32) -> F32 { F32(i32.wrap(slot)) + 1.0 }

inline fn hop_to(from: F32, stretch: F32) -> F32 {
  from.mul_add(stretch, two_to_23 - 0.5) - (two_to_23 - 1.0)
}

inline fn spare_of(to: F32, top: F32, from: F32) -> F32 {
  to.mul_add(top * short_two_to_minus_32, -from)
}

inline fn slot_reached(inside: F32, margin: F32) -> u32 {
  from_zero = (inside + (two_to_23 - 1.0)).bits() & 0x7f_ffff
  if margin > 0.0 { from_zero } else { in_doubt }
}

// Unlike `min`, this takes no care over NaN, so it's one instruction.
inline fn lower(a: F32, b: F32) -> F32 {
  if a < b { a } else { b }
}

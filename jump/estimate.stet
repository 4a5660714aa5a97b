// Estimates many keys' slots in single precision, with one key in each SIMD lane. An estimate is
// either right or marked as in doubt.
//
// Keys need very different numbers of hops. So they hop in rounds, and after each round those that
// are still inside are packed together for the next.

import masks
import cpu/filters
import cpu/simd512
import ../packing { lanes, pack }
import ./jump { advance, multiplier }

// A group is two rows of keys, which share each division.
pub const group_size = 2 * lanes

// About one key in three is in doubt with this many slots, and estimates gain little with more.
pub const max_slots = 1 << 20
pub type SlotCount = Int where 1 <= it <= max_slots

// No slot has this number.
pub const in_doubt: u32 = 0xffff_ffff

// A key that needs more hops than this is left in doubt.
const max_hops = 48
const hops_in_later_round = 3

// The first round waits on memory unless it asks for keys this far ahead.
const prefetch_distance = 256

// At a given hop, the stream's state is `key * factor` plus a constant, whose top half is `offset`.
// So no hop has to wait for the one before.
type Leap { factor: u64, offset: u32 }

const leaps: List<Leap> = first_leaps(max_hops)

fn first_leaps(count: Size) -> List<Leap> {
  var made = List<Leap>(), factor: u64 = 1, constant: u64 = 0
  for _ in 0..count {
    (factor, constant) = (factor *% multiplier, advance(constant))
    made.push(Leap { factor, offset: u32(constant >> 32) })
  }

  made
}

// The top half of the state, or one less, since the bottom half's carry is left out.
inline fn Leap.top_half(self, key: u64) -> u32 { u32((key *% @factor) >> 32) +% @offset }

// Working memory, which is worth keeping from one call to the next.
pub type Estimator { queue: Queue, rounds: List<Round> }

// The keys that go on to the next round, in halves so that they can be packed as slots are.
type Queue { low: List<u32>, high: List<u32> }

// A bit for each key of a round says whether it went on. `slots` has an item for each that did.
type Round { went_on: List<u16>, slots: List<u32> }

pub fn Estimator.new() -> Estimator { Estimator { queue: Queue { low: [], high: [] }, rounds: [] } }

// Sets each item of `found` either to the slot of the key at the same index, or to `in_doubt`.
pub fn Estimator.estimate(edit self, keys: [u64], slots: SlotCount, edit found: [u32]) {
  require found.size == keys.size

  size = keys.size / group_size * group_size
  found[size..].fill(in_doubt)
  @queue.low.grow_to(size + lanes, 0)
  @queue.high.grow_to(size + lanes, 0)
  @rounds.grow_to(max_hops / hops_in_later_round + 1, Round { went_on: [], slots: [] })

  hops = hops_in_first_round(slots)
  @rounds[0].make_room(size)
  count = first_round(
    keys[..size],
    leaps[..hops],
    slots,
    edit found[..size],
    edit @queue,
    edit @rounds[0],
  )
  finish(count, leaps[hops..], slots, edit @queue, edit @rounds)
  @rounds[0].put_back(edit found[..size])
}

// A key takes ln(slots) + 0.6 hops on average, and about one more than that was timed to be best.
fn hops_in_first_round(slots: SlotCount) -> Size { (u64(slots).bit_width() * 11 + 22) / 16 }

fn Round.make_room(edit self, keys: Size) {
  @went_on.grow_to(keys / lanes, 0)
  @slots.grow_to(keys + lanes, 0)
}

// Takes the `count` keys that went on from `rounds[0]` to their last slots.
fn finish(count: Size, hops: [Leap], slots: SlotCount, edit queue: Queue, edit rounds: [Round]) {
  decreases hops.size

  if count == 0 { return }
  if hops.size < hops_in_later_round { return rounds[0].slots[..count].fill(in_doubt) }

  // The last group is filled up with keys that have already passed the end.
  size = count.round_up(group_size)
  rounds[0].slots[count..size].fill(u32(slots))
  rounds[1].make_room(size)
  left = later_round(
    hops[..hops_in_later_round],
    slots,
    edit rounds[0].slots[..size],
    edit queue,
    edit rounds[1],
  )

  // allow(deep-input): there are at most `max_hops` hops, and each call uses some up
  finish(left, hops[hops_in_later_round..], slots, edit queue, edit rounds[1..])
  rounds[1].put_back(edit rounds[0].slots[..size])
}

// Both kinds of round return how many keys go on.
simd fn first_round(
  keys: [u64],
  hops: [Leap],
  slots: SlotCount,
  edit found: [u32],
  edit queue: Queue,
  edit round: Round,
) -> Size {
  require found.size == keys.size

  simd512.enable()
  edit low = queue.low[..found.size + lanes]
  edit high = queue.high[..found.size + lanes]
  edit next_slots = round.slots[..found.size + lanes]
  edit went_on = round.went_on[..found.size / lanes]
  var at: Size = 0, count: Size = 0
  while at + group_size <= found.size {
    var group = [[u64(0); lanes]; 2]
    for row in 0..2 {
      for k in 0..lanes { group[row][k] = keys[at + row * lanes + k] }
      for k in 0..lanes by 8 { keys.prefetch(at + row * lanes + k + prefetch_distance) }
    }

    (reached, going) = hop_group(group, [[F32(1); lanes]; 2], hops, F32(slots))
    for row in 0..2 {
      var lows = [u32(0); lanes], highs = [u32(0); lanes]
      for k in 0..lanes {
        (highs[k], lows[k]) = (u32(group[row][k] >> 32), u32.wrap(group[row][k]))
      }

      for k in 0..lanes { found[at + row * lanes + k] = reached[row][k] }
      went_on[at / lanes + row] = going[row]
      pack(lows, going[row], edit low, count)
      pack(highs, going[row], edit high, count)
      pack(reached[row], going[row], edit next_slots, count)
      count += going[row].count_ones()
    }

    at += group_size
  }

  count
}

// `found` starts with the slots that the queue's keys have come to.
simd fn later_round(
  hops: [Leap],
  slots: SlotCount,
  edit found: [u32],
  edit queue: Queue,
  edit round: Round,
) -> Size {
  require hops.size == hops_in_later_round

  simd512.enable()
  edit low = queue.low[..found.size + lanes]
  edit high = queue.high[..found.size + lanes]
  edit next_slots = round.slots[..found.size + lanes]
  edit went_on = round.went_on[..found.size / lanes]
  var at: Size = 0, count: Size = 0
  while at + group_size <= found.size {
    var group = [[u64(0); lanes]; 2], from = [[F32(0); lanes]; 2]
    var lows = [[u32(0); lanes]; 2], highs = [[u32(0); lanes]; 2]
    for row in 0..2 {
      start = at + row * lanes
      for k in 0..lanes {
        (lows[row][k], highs[row][k]) = (low[start + k], high[start + k])
      }

      for k in 0..lanes {
        group[row][k] = (u64(highs[row][k]) << 32) | u64(lows[row][k])
      }

      for k in 0..lanes { from[row][k] = F32(i32.wrap(found[start + k])) + 1.0 }
    }

    (reached, going) = hop_group(group, from, hops[..hops_in_later_round], F32(slots))
    for row in 0..2 {
      for k in 0..lanes { found[at + row * lanes + k] = reached[row][k] }
      went_on[at / lanes + row] = going[row]
      pack(lows[row], going[row], edit low, count)
      pack(highs[row], going[row], edit high, count)
      pack(reached[row], going[row], edit next_slots, count)
      count += going[row].count_ones()
    }

    at += group_size
  }

  count
}

// Replaces the slots of the keys that went on with the ones where they ended.
simd fn Round.put_back(self, edit found: [u32]) {
  simd512.enable()
  var used: Size = 0
  for row, went_on in @went_on[..found.size / lanes] {
    var earlier = [u32(0); lanes]
    earlier.copy_from(found.chunk(row, lanes))
    found.chunk(row, lanes).copy_from(unpack(@slots[used..used + lanes], went_on, earlier))
    used += went_on.count_ones()
  }
}

// Spreads the first items of `packed` over the selected lanes. AVX2 can only do half a row at once.
inline fn unpack(packed: [u32], selected: u16, others: [u32; lanes]) -> [u32; lanes] {
  require packed.size == lanes
  claim same as unpack_whole_row

  if has_avx512() { return unpack_whole_row(packed, selected, others) }

  var row = copy others
  for half in 0..2 {
    start = if half == 0 { 0 } else { u8.wrap(selected).count_ones() }
    var some_packed = [u32(0); 8], some_others = [u32(0); 8]
    for k in 0..8 {
      (some_packed[k], some_others[k]) = (packed[start + k], others[8 * half + k])
    }

    spread = filters.expand_u32(some_packed, u8.wrap(selected >> (8 * half)), some_others)
    for k in 0..8 { row[8 * half + k] = spread[k] }
  }

  row
}

inline fn unpack_whole_row(packed: [u32], selected: u16, others: [u32; lanes]) -> [u32; lanes] {
  require packed.size == lanes

  var row = [u32(0); lanes]
  for k in 0..lanes { row[k] = packed[k] }
  filters.expand_u32(row, selected, others)
}

// From 2^23 up, an F32 holds only whole numbers, and they're its low bits.
const two_to_23: F32 = 8_388_608.0

const short_two_to_32: F32 = 4_294_966_272.0  // 2^32 * (1 - 4 / 2^24)
const short_two_to_minus_32 = F32((1.0 - 2.0 / 16_777_216.0) / 4_294_967_296.0)
const slack: F32 = 17_179_869_184.0  // 4 * 2^32

// Makes some hops, and returns the slots that were reached and the keys that can go on. `from`
// counts slots from 1, since that's the number that a hop multiplies. Keys that pass the end keep
// hopping, and what they then do is ignored.
//
// The exact hop from p goes to floor(p / u) + 1, where u is between `top / 2^32` and
// `(top + 3) / 2^32`. The estimate `to` is bounded from each side:
// - It's never too far. `stretch` is rounded four times, each by less than one part in 2^24, and is
//   scaled down by four such parts. `slack` makes up for the 3. So a key that seems to pass the end
//   really does.
// - It's far enough if `to * u > p`. That's tested with a u that's rounded twice and scaled down by
//   two parts, and the key is in doubt if it fails.
// A hop that doesn't go forward fails the test. That covers a key that comes back from past the
// end, and a `top` that should have been 0 but wrapped.
inline fn hop_group(
  keys: [[u64; lanes]; 2],
  from: [[F32; lanes]; 2],
  hops: [Leap],
  end: F32,
) -> ([[u32; lanes]; 2], [u16; 2]) {
  var latest = copy from, inside = copy from, margin = [[F32(1); lanes]; 2]
  for leap in hops {
    var top = [[F32(0); lanes]; 2], stretch = [[F32(0); lanes]; 2]
    for row in 0..2 {
      for k in 0..lanes { top[row][k] = F32(leap.top_half(keys[row][k])) }
    }

    // Dividing is slow, so 1 / a and 1 / b are both found from 1 / (a * b).
    for k in 0..lanes {
      both = short_two_to_32 / top[0][k].mul_add(top[1][k], slack)
      (stretch[0][k], stretch[1][k]) = (both * top[1][k], both * top[0][k])
    }

    for row in 0..2 {
      for k in 0..lanes {
        to = latest[row][k].mul_add(stretch[row][k], two_to_23 - 0.5) - (two_to_23 - 1.0)
        spare = to.mul_add(top[row][k] * short_two_to_minus_32, -latest[row][k])
        margin[row][k] = if to <= end { lower(spare, margin[row][k]) } else { margin[row][k] }
        inside[row][k] = if to <= end { to } else { inside[row][k] }
        latest[row][k] = to
      }
    }
  }

  var reached = [[u32(0); lanes]; 2], going = [u16(0); 2]
  for row in 0..2 {
    for k in 0..lanes {
      from_zero = (inside[row][k] + (two_to_23 - 1.0)).bits() & 0x7f_ffff
      reached[row][k] = if margin[row][k] > 0.0 { from_zero } else { in_doubt }
    }

    going[row] = masks.bitmask_x16(k => (latest[row][k] <= end) & (margin[row][k] > 0.0))
  }

  (reached, going)
}

// Unlike `min`, this takes no care over NaN, so it's one instruction.
inline fn lower(a: F32, b: F32) -> F32 {
  if a < b { a } else { b }
}

// Estimates many keys' slots in single precision, with one key in each SIMD lane. An estimate is
// either right or marked as in doubt.
//
// Keys need very different numbers of hops. So they hop in rounds, and after each round those that
// are still inside are packed together for the next.

part hops
part proofs/hops, proofs/rounding

import masks
import cpu/filters
import cpu/simd512
import ../packing { lanes, pack }
import ./jump { Slot, advance, landing, multiplier }

// A group is two rows of keys, which share each division.
pub const group_size = 2 * lanes

// About one key in three is in doubt with this many slots, and estimates gain little with more.
pub const max_slots = 1 << 20
pub type SlotCount = Int where 1 <= it <= max_slots

// No slot has this number.
pub const in_doubt: u32 = 0xffff_ffff

// A key that needs more hops than this is left in doubt.
const max_hops = 48
const hops_in_later_round = 3

// The first round waits on memory unless it asks for keys this far ahead.
const prefetch_distance = 256

// Working memory, which is worth keeping from one call to the next.
pub type Estimator { queue: Queue, rounds: List<Round> }

// The keys that go on to the next round, in halves so that they can be packed as slots are.
type Queue { low: List<u32>, high: List<u32> }

// A bit for each key of a round says whether it went on. `slots` has an item for each that did.
type Round { went_on: List<u16>, slots: List<u32> }

pub fn Estimator.new() -> Estimator { Estimator { queue: Queue { low: [], high: [] }, rounds: [] } }

// Sets each item of `found` either to the slot of the key at the same index, or to `in_doubt`.
pub fn Estimator.estimate(edit self, keys: [u64], slots: SlotCount, edit found: [u32]) {
  require found.size == keys.size

  size = keys.size / group_size * group_size
  found[size..].fill(in_doubt)
  @queue.low.grow_to(size + lanes, 0)
  @queue.high.grow_to(size + lanes, 0)
  @rounds.grow_to(max_hops / hops_in_later_round + 1, Round { went_on: [], slots: [] })

  hops = hops_in_first_round(slots)
  @rounds[0].make_room(size)
  count = first_round(
    keys[..size],
    stream.leaps[..hops],
    slots,
    edit found[..size],
    edit @queue,
    edit @rounds[0],
  )
  finish(count, stream.leaps[hops..], slots, edit @queue, edit @rounds)
  @rounds[0].put_back(edit found[..size])
}

// A key takes ln(slots) + 0.6 hops on average, and about one more than that was timed to be best.
fn hops_in_first_round(slots: SlotCount) -> Size { (u64(slots).bit_width() * 11 + 22) / 16 }

fn Round.make_room(edit self, keys: Size) {
  @went_on.grow_to(keys / lanes, 0)
  @slots.grow_to(keys + lanes, 0)
}

// Takes the `count` keys that went on from `rounds[0]` to their last slots.
fn finish(count: Size, hops: [Leap], slots: SlotCount, edit queue: Queue, edit rounds: [Round]) {
  proved require hops.size <= max_hops, are_leaps(hops, max_hops - hops.size)
  decreases hops.size

  if count == 0 { return }
  if hops.size < hops_in_later_round { return rounds[0].slots[..count].fill(in_doubt) }

  // The last group is filled up with keys that have already passed the end.
  size = count.round_up(group_size)
  rounds[0].slots[count..size].fill(u32(slots))
  rounds[1].make_room(size)
  left = later_round(
    hops[..hops_in_later_round],
    slots,
    edit rounds[0].slots[..size],
    edit queue,
    edit rounds[1],
    proof_only(max_hops - hops.size),
  )

  // allow(deep-input): there are at most `max_hops` hops, and each call uses some up
  finish(left, hops[hops_in_later_round..], slots, edit queue, edit rounds[1..])
  rounds[1].put_back(edit rounds[0].slots[..size])
}

// Both kinds of round return how many keys go on.
simd fn first_round(
  keys: [u64],
  hops: [Leap],
  slots: SlotCount,
  edit found: [u32],
  edit queue: Queue,
  edit round: Round,
) -> Size {
  require found.size == keys.size
  proved require are_leaps(hops, 0)

  simd512.enable()
  edit low = queue.low[..found.size + lanes]
  edit high = queue.high[..found.size + lanes]
  edit next_slots = round.slots[..found.size + lanes]
  edit went_on = round.went_on[..found.size / lanes]
  var at: Size = 0, count: Size = 0
  while at + group_size <= found.size {
    var group = [[u64(0); lanes]; 2]
    for row in 0..2 {
      for k in 0..lanes { group[row][k] = keys[at + row * lanes + k] }
      for k in 0..lanes by 8 { keys.prefetch(at + row * lanes + k + prefetch_distance) }
    }

    (reached, going) = hop_group(group, [[u32(0); lanes]; 2], hops, slots, proof_only(0))
    for row in 0..2 {
      var lows = [u32(0); lanes], highs = [u32(0); lanes]
      for k in 0..lanes {
        (highs[k], lows[k]) = (u32(group[row][k] >> 32), u32.wrap(group[row][k]))
      }

      for k in 0..lanes { found[at + row * lanes + k] = reached[row][k] }
      went_on[at / lanes + row] = going[row]
      pack(lows, going[row], edit low, count)
      pack(highs, going[row], edit high, count)
      pack(reached[row], going[row], edit next_slots, count)
      count += going[row].count_ones()
    }

    at += group_size
  }

  count
}

// `found` starts with the slots that the queue's keys have come to.
simd fn later_round(
  hops: [Leap],
  slots: SlotCount,
  edit found: [u32],
  edit queue: Queue,
  edit round: Round,
  made: ProofOnly<Size>,
) -> Size {
  require hops.size == hops_in_later_round
  proved require are_leaps(hops, made)

  simd512.enable()
  edit low = queue.low[..found.size + lanes]
  edit high = queue.high[..found.size + lanes]
  edit next_slots = round.slots[..found.size + lanes]
  edit went_on = round.went_on[..found.size / lanes]
  var at: Size = 0, count: Size = 0
  while at + group_size <= found.size {
    var group = [[u64(0); lanes]; 2], from = [[u32(0); lanes]; 2]
    var lows = [[u32(0); lanes]; 2], highs = [[u32(0); lanes]; 2]
    for row in 0..2 {
      start = at + row * lanes
      for k in 0..lanes {
        (lows[row][k], highs[row][k]) = (low[start + k], high[start + k])
      }

      for k in 0..lanes {
        group[row][k] = (u64(highs[row][k]) << 32) | u64(lows[row][k])
      }

      for k in 0..lanes { from[row][k] = found[start + k] }
    }

    (reached, going) = hop_group(group, from, hops[..hops_in_later_round], slots, made)
    for row in 0..2 {
      for k in 0..lanes { found[at + row * lanes + k] = reached[row][k] }
      went_on[at / lanes + row] = going[row]
      pack(lows[row], going[row], edit low, count)
      pack(highs[row], going[row], edit high, count)
      pack(reached[row], going[row], edit next_slots, count)
      count += going[row].count_ones()
    }

    at += group_size
  }

  count
}

// Replaces the slots of the keys that went on with the ones where they ended.
simd fn Round.put_back(self, edit found: [u32]) {
  simd512.enable()
  var used: Size = 0
  for row, went_on in @went_on[..found.size / lanes] {
    var earlier = [u32(0); lanes]
    earlier.copy_from(found.chunk(row, lanes))
    found.chunk(row, lanes).copy_from(unpack(@slots[used..used + lanes], went_on, earlier))
    used += went_on.count_ones()
  }
}

// Spreads the first items of `packed` over the selected lanes. AVX2 can only do half a row at once.
inline fn unpack(packed: [u32], selected: u16, others: [u32; lanes]) -> [u32; lanes] {
  require packed.size == lanes
  claim same as unpack_whole_row

  if has_avx512() { return unpack_whole_row(packed, selected, others) }

  var row = copy others
  for half in 0..2 {
    start = if half == 0 { 0 } else { u8.wrap(selected).count_ones() }
    var some_packed = [u32(0); 8], some_others = [u32(0); 8]
    for k in 0..8 {
      (some_packed[k], some_others[k]) = (packed[start + k], others[8 * half + k])
    }

    spread = filters.expand_u32(some_packed, u8.wrap(selected >> (8 * half)), some_others)
    for k in 0..8 { row[8 * half + k] = spread[k] }
  }

  row
}

inline fn unpack_whole_row(packed: [u32], selected: u16, others: [u32; lanes]) -> [u32; lanes] {
  require packed.size == lanes

  var row = [u32(0); lanes]
  for k in 0..lanes { row[k] = packed[k] }
  filters.expand_u32(row, selected, others)
}

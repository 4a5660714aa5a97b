// Estimates many keys' slots in single precision, with one key in each SIMD lane. An estimate is
// either right or marked as in doubt.
//
// Keys need very different numbers of hops. So they hop in rounds, and after each round those that
// are still inside are packed together for the next.

part hops
part proofs/hops, proofs/rounding, proofs/rounds

import masks
import cpu/filters
import cpu/simd512
import ../packing { bits_below, lanes, pack }
import ./jump { Slot, advance, landing, multiplier }

// A group is two rows of keys, which share each division.
pub const group_size = 2 * lanes

// About one key in three is in doubt with this many slots, and estimates gain little with more.
pub const max_slots = 1 << 20
pub type SlotCount = Int where 1 <= it <= max_slots

// No slot has this number.
pub const in_doubt: u32 = 0xffff_ffff

// A key that needs more hops than this is left in doubt.
const max_hops = 48
const hops_in_later_round = 3

// The first round waits on memory unless it asks for keys this far ahead.
const prefetch_distance = 256

// Working memory, which is worth keeping from one call to the next.
pub type Estimator { queue: Queue, rounds: List<Round> }

// The keys that go on to the next round, in halves so that they can be packed as slots are.
type Queue { low: List<u32>, high: List<u32> }

// A bit for each key of a round says whether it went on. `slots` has an item for each that did.
type Round { went_on: List<u16>, slots: List<u32> }

pub fn Estimator.new() -> Estimator { Estimator { queue: Queue { low: [], high: [] }, rounds: [] } }

// Sets each item of `found` either to the slot of the key at the same index, or to `in_doubt`.
pub fn Estimator.estimate(edit self, keys: [u64], slots: SlotCount, edit found: [u32]) {
  require found.size == keys.size
  claim every i, key in keys { found[i] == in_doubt or found[i] == landing(key, 0, slots) }

  size = keys.size / group_size * group_size
  found[size..].fill(in_doubt)
  @queue.low.grow_to(size + lanes, 0)
  @queue.high.grow_to(size + lanes, 0)
  @rounds.grow_to(max_hops / hops_in_later_round + 1, Round { went_on: [], slots: [] })

  hops = hops_in_first_round(slots)
  @rounds[0].make_room(size)
  count = first_round(
    keys[..size],
    stream.leaps[..hops],
    slots,
    edit found[..size],
    edit @queue,
    edit @rounds[0],
  )
  finish(count, stream.leaps[hops..], slots, edit @queue, edit @rounds)
  @rounds[0].put_back(edit found[..size])
  prove every i in 0..size {
    destination(keys[i], 0, 0, slots) == landing(keys[i], 0, slots)
  }
}

// A key takes ln(slots) + 0.6 hops on average, and about one more than that was timed to be best.
fn hops_in_first_round(slots: SlotCount) -> Size { (u64(slots).bit_width() * 11 + 22) / 16 }

fn Round.make_room(edit self, keys: Size) {
  @went_on.grow_to(keys / lanes, 0)
  @slots.grow_to(keys + lanes, 0)
}

// Takes the `count` keys that went on from `rounds[0]` to their last slots.
fn finish(count: Size, hops: [Leap], slots: SlotCount, edit queue: Queue, edit rounds: [Round]) {
  proved require hops.size <= max_hops, are_leaps(hops, max_hops - hops.size)
  proved require rounds.size > 0, count <= rounds[0].slots.size
  decreases hops.size
  claim rounds[0].went_on == (old rounds)[0].went_on
    and rounds[0].slots.size == (old rounds)[0].slots.size
  claim every i in 0..count {
    is_answer(
      (old queue).key(i),
      max_hops - hops.size,
      (old rounds)[0].slots[i],
      slots,
      rounds[0].slots[i],
    )
  }

  if count == 0 { return }
  if hops.size < hops_in_later_round { return rounds[0].slots[..count].fill(in_doubt) }

  // The last group is filled up with keys that have already passed the end.
  size = count.round_up(group_size)
  rounds[0].slots[count..size].fill(u32(slots))
  rounds[1].make_room(size)
  left = later_round(
    hops[..hops_in_later_round],
    slots,
    edit rounds[0].slots[..size],
    edit queue,
    edit rounds[1],
    proof_only(max_hops - hops.size),
  )

  // allow(deep-input): there are at most `max_hops` hops, and each call uses some up
  finish(left, hops[hops_in_later_round..], slots, edit queue, edit rounds[1..])
  rounds[1].put_back(edit rounds[0].slots[..size])
}

// Both kinds of round return how many keys go on.
simd fn first_round(
  keys: [u64],
  hops: [Leap],
  slots: SlotCount,
  edit found: [u32],
  edit queue: Queue,
  edit round: Round,
) -> Size {
  require found.size == keys.size
  proved require are_leaps(hops, 0), found.size % group_size == 0
  claim result <= found.size and result <= round.slots.size
  claim every i, key in keys {
    has_hopped(key, 0, hops.size, slots, 0, found[i], has_gone_on(round.went_on, i))
  }

  claim every i, key in keys {
    is_passed_on(queue.low, queue.high, round.slots, round.went_on, result, i, key, found[i])
  }

  simd512.enable()
  edit low = queue.low[..found.size + lanes]
  edit high = queue.high[..found.size + lanes]
  edit next_slots = round.slots[..found.size + lanes]
  edit went_on = round.went_on[..found.size / lanes]
  var at: Size = 0, count: Size = 0
  while at + group_size <= found.size {
    invariant at % group_size == 0
      and count <= at <= found.size
      and count == place_in_queue(went_on, at)
    invariant every i in 0..at {
      has_hopped(keys[i], 0, hops.size, slots, 0, found[i], has_gone_on(went_on, i))
    }

    invariant every i in 0..at {
      is_passed_on(low, high, next_slots, went_on, count, i, keys[i], found[i])
    }

    var group = [[u64(0); lanes]; 2]
    for row in 0..2 {
      for k in 0..lanes { group[row][k] = keys[at + row * lanes + k] }
      for k in 0..lanes by 8 { keys.prefetch(at + row * lanes + k + prefetch_distance) }
    }

    prove every row in 0..2 {
      every k in 0..lanes { group[row][k] == keys[at + row * lanes + k] }
    }

    (reached, going) = hop_group(group, [[u32(0); lanes]; 2], hops, slots, proof_only(0))
    for row in 0..2 {
      spec start = at + row * lanes

      invariant count <= start and count == place_in_queue(went_on, start)
      invariant every i in 0..start {
        has_hopped(keys[i], 0, hops.size, slots, 0, found[i], has_gone_on(went_on, i))
      }

      invariant every i in 0..start {
        is_passed_on(low, high, next_slots, went_on, count, i, keys[i], found[i])
      }

      var lows = [u32(0); lanes], highs = [u32(0); lanes]
      for k in 0..lanes {
        (highs[k], lows[k]) = (u32(group[row][k] >> 32), u32.wrap(group[row][k]))
      }

      prove every k in 0..lanes { joined(lows[k], highs[k]) == group[row][k] }
      count = pass_on(
        proof_only(keys),
        lows,
        highs,
        reached[row],
        going[row],
        at + row * lanes,
        count,
        edit found,
        edit low,
        edit high,
        edit next_slots,
        edit went_on,
      )
    }

    at += group_size
  }

  count
}

// `found` starts with the slots that the queue's keys have come to.
simd fn later_round(
  hops: [Leap],
  slots: SlotCount,
  edit found: [u32],
  edit queue: Queue,
  edit round: Round,
  made: ProofOnly<Size>,
) -> Size {
  require hops.size == hops_in_later_round
  proved require are_leaps(hops, made), found.size % group_size == 0
  spec keys = (old queue).keys(found.size)
  claim result <= found.size and result <= round.slots.size
  claim every i, key in keys {
    has_hopped(
      key,
      made,
      made + hops.size,
      slots,
      (old found)[i],
      found[i],
      has_gone_on(round.went_on, i),
    )
  }

  claim every i, key in keys {
    is_passed_on(queue.low, queue.high, round.slots, round.went_on, result, i, key, found[i])
  }

  simd512.enable()
  edit low = queue.low[..found.size + lanes]
  edit high = queue.high[..found.size + lanes]
  edit next_slots = round.slots[..found.size + lanes]
  edit went_on = round.went_on[..found.size / lanes]
  var at: Size = 0, count: Size = 0
  while at + group_size <= found.size {
    invariant at % group_size == 0
      and count <= at <= found.size
      and count == place_in_queue(went_on, at)
    invariant every i in 0..at {
      has_hopped(
        keys[i],
        made,
        made + hops.size,
        slots,
        (old found)[i],
        found[i],
        has_gone_on(went_on, i),
      )
    }

    invariant every i in 0..at {
      is_passed_on(low, high, next_slots, went_on, count, i, keys[i], found[i])
    }

    invariant every i in at..found.size {
      joined(low[i], high[i]) == keys[i] and found[i] == (old found)[i]
    }

    var group = [[u64(0); lanes]; 2], from = [[u32(0); lanes]; 2]
    var lows = [[u32(0); lanes]; 2], highs = [[u32(0); lanes]; 2]
    for row in 0..2 {
      start = at + row * lanes
      for k in 0..lanes {
        (lows[row][k], highs[row][k]) = (low[start + k], high[start + k])
      }

      for k in 0..lanes { group[row][k] = joined(lows[row][k], highs[row][k]) }
      for k in 0..lanes { from[row][k] = found[start + k] }
    }

    prove every row in 0..2 {
      every k in 0..lanes {
        i = at + row * lanes + k
        group[row][k] == keys[i]
          and joined(lows[row][k], highs[row][k]) == keys[i]
          and from[row][k] == (old found)[i]
      }
    }

    (reached, going) = hop_group(group, from, hops[..hops_in_later_round], slots, made)
    for row in 0..2 {
      spec start = at + row * lanes

      invariant count <= start and count == place_in_queue(went_on, start)
      invariant every i in 0..start {
        has_hopped(
          keys[i],
          made,
          made + hops.size,
          slots,
          (old found)[i],
          found[i],
          has_gone_on(went_on, i),
        )
      }

      invariant every i in 0..start {
        is_passed_on(low, high, next_slots, went_on, count, i, keys[i], found[i])
      }

      invariant every i in start..found.size {
        joined(low[i], high[i]) == keys[i] and found[i] == (old found)[i]
      }

      count = pass_on(
        proof_only(keys),
        lows[row],
        highs[row],
        reached[row],
        going[row],
        at + row * lanes,
        count,
        edit found,
        edit low,
        edit high,
        edit next_slots,
        edit went_on,
      )
    }

    at += group_size
  }

  count
}

inline fn joined(low: u32, high: u32) -> u64 { (u64(high) << 32) | u64(low) }

// Records how far the row of keys from `start` has come, and adds those that go on to the `count`
// in the queue. Returns the new count.
inline fn pass_on(
  keys: ProofOnly<List<u64>>,
  lows: [u32; lanes],
  highs: [u32; lanes],
  reached: [u32; lanes],
  going: u16,
  start: Size,
  count: Size,
  edit found: [u32],
  edit low: [u32],
  edit high: [u32],
  edit next_slots: [u32],
  edit went_on: [u16],
) -> Size {
  proved require start % lanes == 0, start + lanes <= found.size, keys.size == found.size
  proved require count <= start, count == place_in_queue(went_on, start)
  proved require every k in 0..lanes { joined(lows[k], highs[k]) == keys[start + k] }
  proved require every i in 0..start {
    is_passed_on(low, high, next_slots, went_on, count, i, keys[i], found[i])
  }

  spec end = start + lanes
  claim result <= end and result == place_in_queue(went_on, end)
  claim every i in 0..end {
    is_passed_on(low, high, next_slots, went_on, result, i, keys[i], found[i])
  }

  claim every i in 0..start {
    found[i] == (old found)[i] and has_gone_on(went_on, i) == has_gone_on(old went_on, i)
  }

  claim every i in start..end {
    found[i] == reached[i - start] and has_gone_on(went_on, i) == has_bit(going, i - start)
  }

  claim every i in end..found.size {
    found[i] == (old found)[i]
      and low.get(i) == (old low).get(i)
      and high.get(i) == (old high).get(i)
  }

  for k in 0..lanes { found[start + k] = reached[k] }
  went_on[start / lanes] = going
  pack(lows, going, edit low, count)
  pack(highs, going, edit high, count)
  pack(reached, going, edit next_slots, count)
  proof earlier_rows_stay(old went_on, went_on, start / lanes)
  proof places_in_row(went_on, start / lanes)

  prove every i in start..end {
    is_passed_on(low, high, next_slots, went_on, count + going.count_ones(), i, keys[i], found[i])
  }

  count + going.count_ones()
}

// Replaces the slots of the keys that went on with the ones where they ended.
simd fn Round.put_back(self, edit found: [u32]) {
  proved require found.size % lanes == 0
  claim every i, slot in found { @is_put_back(i, (old found)[i], slot) }

  simd512.enable()
  var used: Size = 0
  for row, went_on in @went_on[..found.size / lanes] {
    invariant used == place_in_queue(@went_on, row * lanes)

    var earlier = [u32(0); lanes]
    earlier.copy_from(found.chunk(row, lanes))
    found.chunk(row, lanes).copy_from(unpack(@slots[used..used + lanes], went_on, earlier))
    proof places_in_row(@went_on, row)
    used += went_on.count_ones()
  }
}

// Spreads the first items of `packed` over the selected lanes. AVX2 can only do half a row at once.
// Asking `has_avx512()` here would make each importer's release prove the whole package again.
inline fn unpack(packed: [u32], selected: u16, others: [u32; lanes]) -> [u32; lanes] {
  require packed.size == lanes
  claim same as unpack_whole_row

  var row = copy others
  for half in 0..2 {
    start = if half == 0 { 0 } else { u8.wrap(selected).count_ones() }
    var some_packed = [u32(0); 8], some_others = [u32(0); 8]
    for k in 0..8 {
      (some_packed[k], some_others[k]) = (packed[start + k], others[8 * half + k])
    }

    spread = filters.expand_u32(some_packed, u8.wrap(selected >> (8 * half)), some_others)
    for k in 0..8 { row[8 * half + k] = spread[k] }
  }

  row
}

// The plain version, which only the claim and the tests use.
fn unpack_whole_row(packed: [u32], selected: u16, others: [u32; lanes]) -> [u32; lanes] {
  require packed.size == lanes
  claim every k in 0..lanes {
    result[k] == if has_bit(selected, k) { packed[bits_below(selected, k)] } else { others[k] }
  }

  var row = [u32(0); lanes]
  for k in 0..lanes { row[k] = packed[k] }
  filters.expand_u32(row, selected, others)
}

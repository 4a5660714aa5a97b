// Says where a round leaves each key that goes on.

part of estimate

spec fn Queue.key(self, at: Int) -> u64 { key_at(@low, @high, at) }

spec fn key_at(low: [u32], high: [u32], at: Int) -> u64 {
  joined(low.get(at) else 0, high.get(at) else 0)
}

spec fn Queue.keys(self, count: Size) -> [u64] {
  opaque

  claim result.size == count and every at, key in result { key == @key(at) }

  range_list(0, count).map(at => @key(at))
}

// `found` is in doubt, or is where a key ends up from slot `from` after some hops.
spec fn is_answer(key: u64, hops: Int, from: u32, slots: SlotCount, found: u32) -> Bool {
  from > slots or found == in_doubt or found == destination(key, hops, from, slots)
}

spec fn has_gone_on(went_on: [u16], i: Int) -> Bool {
  opaque

  i >= 0 and has_bit(went_on.get(i / lanes) else 0, i % lanes)
}

// How many keys before key i went on.
spec fn place_in_queue(went_on: [u16], i: Int) -> Int {
  opaque

  claim result >= 0

  if i <= 0 {
    0
  } else {
    place_in_queue(went_on, i - 1) + Int(has_gone_on(went_on, i - 1))
  }
}

// If key i went on, it's among the first `count` in the queue, with the slot that it had reached.
spec fn is_passed_on(
  low: [u32],
  high: [u32],
  slots: [u32],
  went_on: [u16],
  count: Int,
  i: Int,
  key: u64,
  reached: u32,
) -> Bool {
  at = place_in_queue(went_on, i)
  if has_gone_on(went_on, i) {
    at < count
      and at < low.size
      and at < high.size
      and at < slots.size
      and joined(low[at], high[at]) == key
      and slots[at] == reached
  }
}

spec fn Round.is_put_back(self, i: Int, before: u32, after: u32) -> Bool {
  if has_gone_on(@went_on, i) {
    @slots.get(place_in_queue(@went_on, i)) == after
  } else {
    after == before
  }
}

proof fn earlier_rows_stay(before: [u16], after: [u16], rows: Int) {
  require 0 <= rows <= before.size, rows <= after.size, before[..rows] == after[..rows]
  claim every i in 0..rows * lanes { has_gone_on(after, i) == has_gone_on(before, i) }
  claim every i in 0..=rows * lanes { place_in_queue(after, i) == place_in_queue(before, i) }
}

proof fn places_in_row(went_on: [u16], row: Int) {
  require 0 <= row < went_on.size

  spec start = row * lanes
  spec first = place_in_queue(went_on, start)
  claim place_in_queue(went_on, start + lanes) == first + went_on[row].count_ones()
  claim went_on[row].count_ones() <= lanes
  claim every i in start..start + lanes {
    has_gone_on(went_on, i) == has_bit(went_on[row], i - start)
      and place_in_queue(went_on, i) == first + bits_below(went_on[row], i - start)
      and if has_gone_on(went_on, i) {
        place_in_queue(went_on, i) < first + went_on[row].count_ones()
      }
  }

  prove every i in start..=start + lanes {
    place_in_queue(went_on, i) == first + bits_below(went_on[row], i - start)
  }

  packing.row_bits_add_up(went_on[row])
}

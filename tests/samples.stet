// Keys and layouts that the tests and the timing programs share.

import shards { Layout }

// Keys that count up from `first`.
pub fn counting_keys(count: Size, step: u64 = 1, first: u64 = 0) -> List<u64> {
  List.filled_by(count, n => first +% u64(n) *% step)
}

// Puts shard s in rack s mod `rack_count`, for each of the first `shard_count` shards.
pub fn deal_into_racks(edit layout: Layout, shard_count: Size, rack_count: Size) {
  for shard in 0..shard_count { layout.set_rack(u32(shard), u32(shard % rack_count)) }
}

// The shards take turns among the racks. With a `rack_count` of 0, they have none.
pub fn layout_of(weights: [Int], rack_count: Size) -> Layout {
  var layout = Layout(weights)
  if rack_count > 0 { deal_into_racks(edit layout, weights.size, rack_count) }
  layout
}

pub fn three_racks_of_two() -> Layout { Layout.with_racks(List.filled(6, 1), [0, 0, 1, 1, 2, 2]) }

// README.md's examples of replacing a machine and of saving use this layout.
pub fn five_racks_of_twenty() -> Layout { layout_of(List.filled(100, 10), rack_count: 5) }

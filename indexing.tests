import ./tests/samples { counting_keys }

// Drained shards make a layout slow to index, though it has few slots. Some keys' draws miss its
// light shard.
fn slow_to_index(has_racks: Bool) -> Layout {
  var layout = Layout([20, 20, 20, 20, 1] + List.filled(50_000, 0))
  if has_racks {
    samples.deal_into_racks(edit layout, shard_count: 5, rack_count: 3)
  }

  layout
}

fn needs_index(layout: Layout, key: u64) -> Bool {
  var shards = [u32(0); 5]
  layout.place_batch([key], 0, 5, :only_if_quick, edit shards) == 0
}

// Whole blocks that need no index come before and after a few keys that do.
fn keys_for(layout: Layout) -> List<u64> {
  few = counting_keys(30)
  easy = few.first_where(key => not needs_index(layout, key)) else panic("half the keys are")
  List.filled(block_size(5), easy) + few + List.filled(3 * block_size(5), easy) + few
}

test "a batch stops at the first block that needs an index, and goes on from there with one" {
  layout = slow_to_index(each(false, true))
  keys = keys_for(layout)
  var shards = List<Shard>.filled(keys.size * 5, 0)
  keys_done = layout.place_batch(keys, 0, 5, :only_if_quick, edit shards)
  expect keys_done == block_size(5)
  index = layout.index()
  expect layout.place_batch(keys, keys_done, 5, :shared(index), edit shards) == keys.size
  expect shards == keys.flat_map(key => layout.place(key, 5))
  expect layout.place_all(keys, 5).shards == shards
}

test "a plan that stops for an index has each key's own moves, whichever layout needs it" {
  hard = slow_to_index(each(false, true))
  other = each(Layout([1, 1, 0, 1, 1, 1]), Layout([30, 30, 30, 0, 30, 30]))
  keys = keys_for(hard)
  var expected = List<Move>()
  for key_index, key in keys {
    (was, now) = (hard.place(key, 5), other.place(key, 5))
    from = was.first_where(shard => not now.has(shard)) else panic("one shard is drained")
    expected.push(Move { key_index, from, to: 5 })
  }

  expect hard.plan_moves(other, keys, 5, 10).moves == expected

  // Here the first of five batches has two blocks, and stops after one.
  longer = keys + keys + keys[..block_size(5)]
  batch = Change.between(hard, other).moves_of_batches(longer, 0, 5, 2 * block_size(5))[0]
  var moves = List.filled(2 * block_size(5), expected[0])
  write_moves(batch, edit moves)
  expect moves == expected[..moves.size]
}

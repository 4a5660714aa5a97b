import shards { Layout, Shard }
import ./generated { Pick, RackChange }
import ./samples { counting_keys, five_racks_of_twenty }

fn move_count(before: Layout, after: Layout) -> Size {
  keys = counting_keys(1_000_000)
  before.plan_moves(after, keys, copies: 3, wave_limit: 1000).moves.size
}

// The order that README.md recommends.
fn replaced(before: Layout, shard: Shard) -> Layout {
  var after = copy before
  _ = after.add_shard(before.weights[shard], before.racks[shard])
  after.set_weight(shard, 0)
  after
}

test "adding a shard's like and then draining it moves just its own copies" (
  changes: [RackChange],
  seed: u8,
  which: Pick,
  pick: Pick,
) {
  before = generated.racked_after(changes)
  (shard, copies) = (u32(which % before.weights.size), generated.copies_for(before, pick))
  keys = generated.random_keys(seed, 40)
  moves = before.plan_moves(replaced(before, shard), keys, copies, 10).moves
  expect moves.all(move => move.from == shard and move.to == before.weights.size)
  expect moves.size == before.place_all(keys, copies).shards.count(holder => holder == shard)
}

test "draining first takes three times the moves" {
  set_time_limit(120s)
  var drained_first = five_racks_of_twenty()
  drained_first.set_weight(0, 0)
  _ = drained_first.add_shard(10, rack: 0)
  expect move_count(five_racks_of_twenty(), replaced(five_racks_of_twenty(), 0)) == 29_535
  expect move_count(five_racks_of_twenty(), drained_first) == 92_522
}

test "halving every weight moves most of the data" {
  set_time_limit(120s)
  var halved = five_racks_of_twenty()
  for shard in 0..100 { halved.set_weight(u32(shard), 5) }

  expect move_count(five_racks_of_twenty(), halved) == 2_359_500
}

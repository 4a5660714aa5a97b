import shards { Layout, Shortage }
import ./generated { Pick, Weight, WeightChange }
import ./model

// Users' data is stored by these answers, which come from a version written outside Stet.
test "placements never change" {
  even = Layout([4, 4, 8, 2, 6])
  expect even.place(0, 4) == [0, 2, 4, 3]
  expect even.place(42, 4) == [4, 0, 2, 1]
  expect even.place(u64.max_value(), 4) == [2, 0, 4, 1]

  lopsided = Layout([100_000, 1, 2, 0, 3, 1])
  expect lopsided.place(0, 4) == [0, 4, 1, 5]
  expect lopsided.place(42, 4) == [0, 5, 4, 2]
  expect lopsided.place(u64.max_value(), 4) == [0, 1, 2, 4]
}

expect Layout([1, 1]).place(7, 0) fails :no_copies
expect Layout([]).place(7) fails :too_few_shards(Shortage { copies: 1, active_shards: 0 })
expect Layout([1, 0, 1]).place(7, 3) fails :too_few_shards(Shortage { copies: 3, active_shards: 2 })

test "a key goes where the model says" (changes: [WeightChange], key: u64, pick: Pick) {
  layout = generated.layout_after(changes)
  copies = generated.copies_for(layout, pick)
  chosen = layout.place(key, copies)
  expect chosen == model.place(layout.owners, key, copies)
  expect chosen.all(shard => layout.weights[shard] > 0)
  expect Layout.restore(layout.weights.size, layout.owners).place(key, copies) == chosen
  for fewer in 1..copies { expect layout.place(key, fewer) == chosen[..fewer] }
}

test "a key can be on every shard, even if there are more shards than draws" {
  layout = Layout(List.filled(100, 2))
  expect layout.place(9, 100).sorted() == List.filled_by(100, shard => u32(shard))
}

test "a first copy only moves to the shard that was added" (
  changes: [WeightChange],
  weight: Weight,
  seed: u8,
) {
  before = generated.layout_after(changes)
  var after = copy before
  added = after.add_shard(weight.slots)
  for key in generated.random_keys(seed, 20) {
    expect after.place(key) == before.place(key) or after.place(key) == [added]
  }
}

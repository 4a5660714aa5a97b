import shards { Layout, Shard }
import ./generated { Pick, RackChange, WeightChange }
import ./model
import ./samples { three_racks_of_two }

fn expect_on(layout: Layout, key: u64, expected: [Shard]) {
  expect layout.place(key, expected.size) == expected
  expect layout.place_all([key], expected.size).shards == expected
}

test "a key's copies go round the racks" {
  expect_on(Layout([1, 1, 1, 1, 1, 1]), 3, [3, 4, 2])
  expect_on(three_racks_of_two(), 3, [3, 4, 1])
  expect_on(three_racks_of_two(), 3, [3, 4, 1, 5, 0, 2])
  expect three_racks_of_two().place(3, 7) fails :too_few_shards(_)
}

test "a rack that's full is passed over, and a shard without one is a rack of its own" {
  uneven = Layout.with_racks([1, 1, 1, 1, 1], [7, 7, 7, 7, 4_294_967_295])
  expect_on(uneven, 2, [3, 4])
  expect_on(uneven, 2, [3, 4, 2, 0])
  expect_on(Layout.with_racks([1, 1, 1, 1], [0, 0, none, none]), 42, [2, 0, 3])
}

test "a rack that no draw lands in still gets its copies" {
  lopsided = Layout.with_racks([500, 500, 1, 1], [0, 0, 1, 1])
  expect_on(lopsided, 1, [1, 2, 0, 3])
  expect_on(lopsided, 42, [1, 3, 0, 2])
}

test "a drained rack gets nothing, before and after a restore" {
  var layout = three_racks_of_two()
  layout.set_weight(4, 0)
  layout.set_weight(5, 0)
  expect_on(layout, 42, [2, 0, 1])
  expect_on(Layout.restore_with_racks(6, layout.owners, layout.racks), 42, [2, 0, 1])
}

test "a key goes where the model says" (changes: [RackChange], key: u64, pick: Pick) {
  layout = generated.racked_after(changes)
  copies = generated.copies_for(layout, pick)
  chosen = model.place_in_racks(layout, key, copies)
  for fewer in 1..=copies { expect_on(layout, key, chosen[..fewer]) }
  expect_on(
    Layout.restore_with_racks(layout.weights.size, layout.owners, layout.racks),
    key,
    chosen,
  )
  expect_on(Layout.restore(layout.weights.size, layout.owners), key, chosen[..1])
}

test "no rack holds two more copies than one with a free shard" (
  changes: [RackChange],
  key: u64,
  pick: Pick,
) {
  layout = generated.racked_after(changes)
  chosen = layout.place(key, generated.copies_for(layout, pick))
  for free in model.free_shards(layout, chosen) {
    limit = model.copies_in_rack(layout.racks, chosen, free) + 1
    expect chosen.all(shard => model.copies_in_rack(layout.racks, chosen, shard) <= limit)
  }
}

test "a rack for each shard is the same as none" (changes: [WeightChange], key: u64, pick: Pick) {
  var layout = generated.layout_after(changes)
  expected = model.place(layout.owners, key, generated.copies_for(layout, pick))
  for shard in 0..layout.weights.size { layout.set_rack(u32(shard), u32(shard)) }
  expect_on(layout, key, expected)
}

import shards { Layout, Shortage }
import ./generated { Pick, RackChange, Weight, WeightChange }
import ./model
import ./samples

fn expect_as_if_placed_alone(layout: Layout, keys: [u64], copies: Int) {
  placements = layout.place_all(keys, copies)
  expect placements.key_count() == keys.size
  for i, key in keys { expect placements.shards_of(i) == layout.place(key, copies) }
}

test "keys in bulk go where the model says" (
  changes: [WeightChange],
  seed: u8,
  count: u8,
  pick: Pick,
) {
  layout = generated.layout_after(changes)
  copies = generated.copies_for(layout, pick)
  keys = generated.random_keys(seed, count)
  expected = keys.flat_map(key => model.place(layout.owners, key, copies))
  expect layout.place_all(keys, copies).shards == expected
}

test "keys on each side of a block's edge are placed as they would be alone" {
  keys = generated.random_keys(1, each(0, 1, 4095, 4096, 4097, 8191, 8192, 8193, 8300))
  expect_as_if_placed_alone(Layout([5, 1, 0, 9, 3, 3]), keys, each(1, 3, 5))
}

test "keys whose draws run out are placed as they would be alone" {
  expect_as_if_placed_alone(Layout([1, 300, 2, 0, 1, 1]), generated.random_keys(2, 200), each(2, 5))
}

test "keys whose draws run out on scattered slots are placed as they would be alone" {
  owners =
    List.filled_by(1500, slot => u32(if slot % 150 == 0 { 2 + slot % 4 } else { slot / 7 % 2 }))
  expect_as_if_placed_alone(Layout.restore(6, owners), generated.random_keys(4, 100), each(3, 4))
}

// The heavy shards take turns, so they have many runs, and the light ones come in among them.
test "keys whose shards were raised in many steps are placed as they would be alone" (
  steps: [(Pick, Weight)],
  has_racks: Bool,
  seed: u8,
  pick: Pick,
) {
  var layout = Layout(List.filled(12, 0))
  for step in 0..60 {
    for shard in 0..3 {
      layout.set_weight(u32(shard), layout.weights[shard] + 1 + shard * shard)
    }

    if steps.get(step / 3) is some((shard, gain)) {
      layout.set_weight(shard, layout.weights[shard] + gain.slots)
    }
  }

  if has_racks {
    samples.deal_into_racks(edit layout, shard_count: 10, rack_count: 4)
  }

  expect_as_if_placed_alone(
    layout,
    generated.random_keys(seed, 10),
    generated.copies_for(layout, pick),
  )
}

test "keys with more copies than draws are placed as they would be alone" {
  expect_as_if_placed_alone(
    Layout(List.filled(70, 1)),
    generated.random_keys(3, 35),
    each(64, 65, 70),
  )
}

test "keys with more copies than draws, on shards raised in steps, are placed as if alone" {
  var layout = Layout(List.filled(90, 2))
  raised = each(3, 20, 90)
  for weight in 3..=each(5, 30) {
    for shard in 0..raised { layout.set_weight(u32(shard), weight) }
  }

  expect_as_if_placed_alone(layout, generated.random_keys(8, 10), each(65, 90))
}

test "repeated keys are placed as they would be alone" {
  expect_as_if_placed_alone(Layout([1, 2, 3]), List.filled(70, each(u64(0), u64.max_value())), 3)
}

test "keys in racks go where the model says" (
  changes: [RackChange],
  seed: u8,
  count: u8,
  pick: Pick,
) {
  layout = generated.racked_after(changes)
  copies = generated.copies_for(layout, pick)
  keys = generated.random_keys(seed, count % 40)
  expected = keys.flat_map(key => model.place_in_racks(layout, key, copies))
  expect layout.place_all(keys, copies).shards == expected
}

test "keys in racks are placed as they would be alone, in more than one block" {
  layout = Layout.with_racks([5, 1, 0, 9, 3, 3], [8, 8, 2, none, 0, 0])
  expect_as_if_placed_alone(layout, generated.random_keys(5, 8300), each(2, 3))
}

test "keys whose draws miss a light rack, on scattered slots, are placed as they would be alone" {
  owners =
    List.filled_by(1500, slot => u32(if slot % 170 == 0 { 4 + slot % 3 } else { slot / 7 % 4 }))
  layout = Layout.restore_with_racks(7, owners, [0, 1, 0, 1, 2, none, 2])
  expect_as_if_placed_alone(layout, generated.random_keys(6, 60), each(3, 4, 7))
}

test "keys in racks with more copies than draws are placed as they would be alone" {
  layout = samples.layout_of(List.filled(70, 1), rack_count: each(1, 3, 40))
  expect_as_if_placed_alone(layout, generated.random_keys(7, 3), each(65, 70))
}

expect Layout([1]).place_all([], 0) fails :no_copies
expect Layout([1]).place_all([], 2) fails :too_few_shards(Shortage { copies: 2, active_shards: 1 })
expect Layout([1]).place_all([1, 2], Int.max_value()) fails :too_few_shards(_)

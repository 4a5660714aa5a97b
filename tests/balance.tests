import shards { Layout, Load, RackLoad, Spread }
import ./generated { Pick, RackChange, WeightChange }
import ./samples { counting_keys, three_racks_of_two }

test "the figures for a small case, worked out by hand" {
  // Key 0 never leaves slot 0. Its two copies are on both active shards, whose shares are 1/4 and
  // 3/4.
  balance = Layout([1, 0, 3]).place_all([0, 0], 2).balance()
  expect balance.loads == [
    Load { weight: 1, first_copies: 2, all_copies: 2 },
    Load { weight: 0 },
    Load { weight: 3, first_copies: 0, all_copies: 2 },
  ]

  expect balance.first_copies == Spread { lowest: 0.0, highest: 4.0, deviation: 5.0.sqrt() }
  expect balance.all_copies.lowest == 2.0 / 3.0 and balance.all_copies.highest == 2.0
  expect balance.all_copies.deviation.is_near((5.0 / 9.0).sqrt(), 1e-12)
}

test "no keys are perfectly balanced" {
  balance = Layout([1, 2]).place_all([]).balance()
  expect balance.all_copies == Spread { lowest: 1.0, highest: 1.0, deviation: 0.0 }
}

test "every copy is counted once" (changes: [WeightChange], seed: u8, count: u8, pick: Pick) {
  layout = generated.layout_after(changes)
  copies = generated.copies_for(layout, pick)
  keys = generated.random_keys(seed, count % 40)
  placed = keys.map(key => layout.place(key, copies))
  loads = layout.place_all(keys, copies).balance().loads
  expect loads.map(load => load.weight) == layout.weights
  for shard, load in loads {
    expect load.first_copies == placed.count(chosen => chosen[0] == shard)
    expect load.all_copies == placed.count(chosen => chosen.has(u32(shard)))
  }
}

fn expect_spread(spread: Spread, loads: [Load], held: fn(Load) -> Size) {
  (total, slots) = (F64(loads.sum(load => held(load))), F64(loads.sum(load => load.weight)))
  ratios = loads
    .filter(load => load.weight > 0)
    .map(load => F64(held(load)) / (total * F64(load.weight) / slots))
    .sorted_by(ratio => ratio)
  var squares = 0.0
  for ratio in ratios { squares += (ratio - 1.0) * (ratio - 1.0) }
  expect spread.lowest.is_near(ratios[0], 1e-9)
    and spread.highest.is_near(ratios[ratios.size - 1], 1e-9)
  expect spread.deviation.is_near((squares / F64(ratios.size)).sqrt(), 1e-9)
}

test "the figures compare each active shard with its share" (
  changes: [WeightChange],
  seed: u8,
  count: u8,
  pick: Pick,
) {
  layout = generated.layout_after(changes)
  balance = layout.place_all(
    generated.random_keys(seed, 1 + count % 40),
    generated.copies_for(layout, pick),
  ).balance()
  expect_spread(balance.first_copies, balance.loads, load => load.first_copies)
  expect_spread(balance.all_copies, balance.loads, load => load.all_copies)
}

// The lightest shard's share is 2,000 keys, so 8% is over three standard deviations. The wider
// steps just happen to spread well here. Others don't, as keys.tests shows.
test "first copies follow the weights on one layout, for ids with steps of 1, 1,000, 2^32 and 2^48" {
  var layout = Layout([4, 9, 2, 7])
  layout.set_weight(1, 3)
  _ = layout.add_shard(4)
  step = each(u64(1), 1000, 1 << 32, 1 << 48)
  spread = layout.place_all(counting_keys(20_000, step)).balance().first_copies
  expect spread.lowest > 0.92 and spread.highest < 1.08
}

test "replicas follow the weights of the other shards, even when draws run out" {
  loads =
    Layout([1, each(60, 5000), 3]).place_all(generated.random_keys(3, 2000), 2).balance().loads
  share = F64(loads[2].all_copies) / F64(loads[0].all_copies + loads[2].all_copies)
  expect share.is_near(0.75, 0.03)
}

test "every copy is counted once when the count is split between cores" {
  copies = each(1, 2, 3, 4)
  placements = Layout([3, 1, 0, 4, 2]).place_all(generated.random_keys(5, 140_001 / copies), copies)
  firsts = List.filled_by(placements.key_count(), i => placements.shards_of(i)[0])
  for shard, load in placements.balance().loads {
    expect load.first_copies == firsts.count(holder => holder == shard)
    expect load.all_copies == placements.shards.count(holder => holder == shard)
  }
}

fn rack_loads_of(layout: Layout) -> List<RackLoad> {
  layout.place_all(counting_keys(1000), 3).balance().racks
}

test "with as many copies as racks, a light rack has as many as a heavy one" {
  expect rack_loads_of(Layout.with_racks([2, 2, 2, 2, 1, 1], [0, 0, 1, 1, 2, 2])) == [
    RackLoad { rack: 0, weight: 4, first_copies: 399, all_copies: 1000 },
    RackLoad { rack: 1, weight: 4, first_copies: 418, all_copies: 1000 },
    RackLoad { rack: 2, weight: 2, first_copies: 183, all_copies: 1000 },
  ]
}

test "a drained rack is listed, before and after a restore" {
  var layout = three_racks_of_two()
  layout.set_weight(4, 0)
  layout.set_weight(5, 0)
  if each(false, true) {
    layout = Layout.restore_with_racks(6, layout.owners, layout.racks)
  }

  expect rack_loads_of(layout) == [
    RackLoad { rack: 0, weight: 2, first_copies: 502, all_copies: 1506 },
    RackLoad { rack: 1, weight: 2, first_copies: 498, all_copies: 1494 },
    RackLoad { rack: 2, weight: 0, first_copies: 0, all_copies: 0 },
  ]
}

expect rack_loads_of(Layout([1, 1, 1])).is_empty()

expect rack_loads_of(Layout.with_racks([1, 1, 1, 0], [none, none, none, 9]))
  == [RackLoad { rack: 9 }]

test "each numbered rack has its shards' totals, in rising order" (
  changes: [RackChange],
  seed: u8,
  pick: Pick,
) {
  layout = generated.racked_after(changes)
  balance =
    layout.place_all(generated.random_keys(seed, 20), generated.copies_for(layout, pick)).balance()
  var expected = List<RackLoad>()
  for rack in [0, 1, 2, u32.max_value()] {
    loads = List
      .filled_by(layout.racks.size, shard => shard)
      .filter(shard => layout.racks[shard] == rack)
      .map(shard => balance.loads[shard])
    if loads.is_empty() { continue }
    expected.push(RackLoad {
      rack,
      weight: loads.sum(load => load.weight),
      first_copies: loads.sum(load => load.first_copies),
      all_copies: loads.sum(load => load.all_copies),
    })
  }

  expect balance.racks == expected
}

test "the balance is for the layout as it was when the keys were placed" {
  var layout = Layout.with_racks([1, 3], [0, 1])
  placements = layout.place_all(counting_keys(1000))
  layout.set_weight(0, 5)
  layout.set_rack(1, 9)
  _ = layout.add_shard(1)

  balance = placements.balance()
  expect balance.loads == [
    Load { weight: 1, first_copies: 253, all_copies: 253 },
    Load { weight: 3, first_copies: 747, all_copies: 747 },
  ]

  expect balance.racks == [
    RackLoad { rack: 0, weight: 1, first_copies: 253, all_copies: 253 },
    RackLoad { rack: 1, weight: 3, first_copies: 747, all_copies: 747 },
  ]
}

import shards { Layout }
import splitmix
import ./samples { counting_keys }

fn hashed(ids: [u64]) -> List<u64> { ids.map(id => splitmix.mix(id)) }

fn loads_of(keys: [u64], shard_count: Size) -> List<Size> {
  Layout(List.filled(shard_count, 1)).place_all(keys).balance().loads.map(load => load.first_copies)
}

test "ids with step 625 stay where they were, and are even once they're hashed" {
  ids = counting_keys(10_000, step: 625)
  expect loads_of(ids, 4) == [1, 5001, 2505, 2493]
  expect loads_of(hashed(ids), 4).all(load => (load - 2500).abs() <= 175)
}

test "a million ids with step 28,035 stay where they were, and are even once they're hashed" {
  ids = counting_keys(1_000_000, step: 28_035)
  loads = loads_of(ids, 12)
  expect loads.min() == 52_583 and loads.max() == 105_243
  expect loads_of(hashed(ids), 12).all(load => (load * 12 - 1_000_000).abs() <= 20_000)
}

test "ids that aren't hashed can all land on one shard" {
  expect loads_of(counting_keys(1_000_000, step: 1_364_891), 12)[0] == 1_000_000
}

type Weight = u8 where it < 10

// Random keys would be six standard deviations out about once in a hundred million shards.
fn expect_even(keys: [u64], weights: [Weight; 5]) {
  layout = Layout([1] + weights.map(weight => Int(weight)))
  for load in layout.place_all(keys).balance().loads {
    share = F64(keys.size * load.weight) / F64(layout.owners.size)
    expect (F64(load.first_copies) - share).abs() <= 6.0 * share.sqrt()
  }
}

test "first copies follow the weights for ids that count up by 1, from any number" (
  first: u64,
  weights: [Weight; 5],
) {
  expect_even(counting_keys(4000, first: first), weights)
}

// A step that's too wide would wrap around, and repeat its ids.
type Step = u64 where 1 <= it <= u64.max_value() / 4000

test "first copies follow the weights for ids with any step, once they're hashed" (
  first: u64,
  step: Step,
  weights: [Weight; 5],
) {
  expect_even(hashed(counting_keys(4000, step, first)), weights)
}

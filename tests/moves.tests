import shards { Layout, Move, Shortage }
import ./cluster { Cluster }
import ./generated { Pick, WeightChange }
import ./model
import ./samples { counting_keys }

// Carries the plan out on a pretend cluster, and checks each move as it's made.
fn expect_sound_plan(before: Layout, after: Layout, keys: [u64], copies: Int, wave_limit: Int) {
  plan = before.plan_moves(after, keys, copies, wave_limit)
  var pretend = Cluster(before, keys, copies)
  wanted = Cluster(after, keys, copies)

  var missing = 0
  for i, chosen in wanted.holders {
    missing += chosen.count(shard => not pretend.holders[i].has(shard))
  }

  expect plan.moves.size == missing

  for number in 0..plan.wave_count() {
    wave = plan.wave(number)
    expect wave.size == wave_limit
      or (number == plan.wave_count() - 1 and 0 < wave.size < wave_limit)
    for move in wave { pretend.carry_out(move) }
  }

  expect pretend == wanted
}

test "a plan takes every key to its new shards, in the fewest moves" (
  earlier: [WeightChange],
  changes: [WeightChange],
  seed: u8,
  pick: Pick,
  limit: u8,
) {
  before = generated.layout_after(earlier)
  after = generated.layout_after(earlier + changes)
  copies = min(generated.copies_for(before, pick), after.active_shards)
  expect_sound_plan(before, after, generated.random_keys(seed, 70), copies, Int(limit) + 1)
}

test "a plan of several blocks makes just the needed moves, whether capacity grows or shrinks" {
  before = Layout([6, 3, 5, 4])
  var after = copy before
  after.set_weight(each(u32(1), 3), each(0, 8))
  expect_sound_plan(before, after, generated.random_keys(4, 8300), each(1, 3), 500)
}

test "a plan between layouts that have nothing in common makes just the needed moves" {
  keys = generated.random_keys(5, 300)
  expect_sound_plan(
    Layout([1, 2, 3]),
    Layout([0, 0, 0, 2, 2, 2]),
    keys,
    3,
    each(1, 900, Int.max_value()),
  )
}

test "a plan makes just the needed moves if draws run out before they reach a slot that changed" {
  before = Layout([2000, 1, 1])
  var after = copy before
  _ = after.add_shard(1)
  keys = generated.random_keys(9, 100)
  expect_sound_plan(before, after, keys, 2, 10)
  expect_sound_plan(after, before, keys, 2, 10)
}

test "a plan has the model's moves, in the model's order" (
  earlier: [WeightChange],
  changes: [WeightChange],
  seed: u8,
  count: u8,
  pick: Pick,
) {
  before = generated.layout_after(earlier)
  after = generated.layout_after(earlier + changes)
  copies = min(generated.copies_for(before, pick), after.active_shards)
  keys = generated.random_keys(seed, count)
  expected = model.moves(before.owners, after.owners, keys, copies)
  expect before.plan_moves(after, keys, copies, 10).moves == expected
}

test "a plan on 200 shards has the model's moves, with three copies or more copies than draws" {
  before = Layout(List.filled_by(200, i => 4 + 4 * (i % 4)))
  var after = copy before
  if each(true, false) {
    for _ in 0..20 { _ = after.add_shard(16) }
  } else {
    after.set_weight(100, 0)
  }

  (count, copies) = each((4200, 3), (8, 66))
  keys = generated.random_keys(10, count)
  expected = model.moves(before.owners, after.owners, keys, copies)
  expect before.plan_moves(after, keys, copies, 10).moves == expected
}

test "a plan with nothing to move has no waves" {
  layout = Layout([1, 2, 3])
  expect layout.plan_moves(layout, generated.random_keys(6, 100), 2, 10).wave_count() == 0
  expect layout.plan_moves(Layout([1, 1]), [], 2, 10).wave_count() == 0
}

test "a new shard with a tenth of the weight takes a tenth of the keys, and nothing else moves" {
  before = Layout([5, 10, 3])
  var after = copy before
  added = after.add_shard(2)
  moves = before.plan_moves(after, generated.random_keys(7, 10_000), 1, 100).moves
  expect moves.all(move => move.to == added) and 900 < moves.size < 1100
}

test "draining a shard with a tenth of the weight moves at most a fifth of the keys" {
  before = Layout([2, 5, 10, 3])
  var after = copy before
  after.set_weight(0, 0)
  expect before.plan_moves(after, generated.random_keys(8, 10_000), 1, 100).moves.size < 2000
}

test "a plan is refused if a wave could hold nothing, or either layout is too small" {
  (one, two) = (Layout([1]), Layout([1, 1]))
  shortage = Shortage { copies: 2, active_shards: 1 }
  expect one.plan_moves(two, [7], 1, 0) fails :wave_limit_too_low(0)
  expect one.plan_moves(two, [7], 0, 1) fails :no_copies
  expect one.plan_moves(two, [7], 2, 1) fails :too_few_shards(shortage)
  expect two.plan_moves(one, [7], 2, 1) fails :too_few_shards(shortage)
}

test "giving a drained shard its weight back doesn't undo the drain" {
  before = Layout([1, 1, 1])
  var after = copy before
  after.set_weight(0, 0)
  after.set_weight(0, 1)
  expect after.owners == [2, 1, 0]
  moves = before.plan_moves(after, counting_keys(1000), 1, 100).moves
  expect moves.size == 673 and moves.all(move => (move.from, move.to) is (0, 2) | (2, 0))
}

// Its keys' draws run out, the heavy shards' slots are scattered, and both calls stop for an index.
test "a large layout with two shards that were raised in steps gives its recorded answers" {
  set_time_limit(120s)
  var before = Layout(List.filled(100_000, 1))
  for _ in 0..100 {
    for shard in [u32(0), 1] { before.set_weight(shard, before.weights[shard] + 10_000) }
  }

  keys = counting_keys(12_000)
  expect before.place_all(keys, 5).shards_of(3) == [1, 0, 30_164, 99_886, 90_228]

  var grown = copy before
  added = grown.add_shard(1000)
  moves = before.plan_moves(grown, keys, 5, 100).moves
  expect moves.size == 440
  expect moves[0] == Move { key_index: 3, from: 90_228, to: 100_000 }
  expect moves[439] == Move { key_index: 11_956, from: 14_149, to: 14_148 }

  var drained = copy grown
  drained.set_weight(added, 0)
  expect grown.plan_moves(drained, keys, 5, 100).moves
    == moves.map(move => Move { ..move, from: move.to, to: move.from })
}

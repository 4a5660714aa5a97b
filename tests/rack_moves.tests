import random
import shards { Layout, Move, RackLoad }
import ./cluster { Cluster }
import ./generated { Pick, RackChange }
import ./model
import ./samples { counting_keys, three_racks_of_two }

test "giving shards racks is planned like any other change" {
  (before, keys) = (Layout([1, 1, 1, 1, 1, 1]), counting_keys(1000))
  moves = before.plan_moves(three_racks_of_two(), keys, 3, 100).moves
  expect moves.size == 598
  expect moves[..3] == [
    Move { key_index: 3, from: 2, to: 1 },
    Move { key_index: 6, from: 2, to: 1 },
    Move { key_index: 7, from: 1, to: 3 },
  ]

  expect keys.all(key => before.place(key, 3)[0] == three_racks_of_two().place(key, 3)[0])
  expect before.plan_moves(three_racks_of_two(), keys, 1, 100).moves.is_empty()
}

test "no move crosses racks when racks that are there grow" {
  (before, keys) = (three_racks_of_two(), counting_keys(1000))
  var after = copy before
  _ = after.add_shard(1, rack: 0)
  _ = after.add_shard(1, rack: 1)
  plan = before.plan_moves(after, keys, 3, 100)
  expect plan.moves.size == 890 and plan.wave_count() == 9
  expect plan.moves.all(move => after.racks[move.from] == after.racks[move.to])
  expect before.place(2, 3) == [3, 0, 5] and after.place(2, 3) == [6, 5, 2]
  expect plan.moves.filter(move => move.key_index == 2)
    == [Move { key_index: 2, from: 3, to: 2 }, Move { key_index: 2, from: 0, to: 6 }]

  // The new layout lacks shards 6 and 7, so their racks are those in the old.
  undoing = after.plan_moves(before, keys, 3, 100).moves
  expect undoing.size == 890 and undoing.all(move => after.racks[move.from] == after.racks[move.to])
}

fn expect_model_moves(before: Layout, after: Layout, keys: [u64], copies: Int) {
  expect before.plan_moves(after, keys, copies, 10).moves
    == model.moves_in_racks(before, after, keys, copies)
  expect after.plan_moves(before, keys, copies, 10).moves
    == model.moves_in_racks(after, before, keys, copies)
}

test "a plan has the model's moves, in the model's order" (
  earlier: [RackChange],
  changes: [RackChange],
  seed: u8,
  pick: Pick,
) {
  (before, after) = (generated.racked_after(earlier), generated.racked_after(earlier + changes))
  copies = min(generated.copies_for(before, pick), after.active_shards)
  expect_model_moves(before, after, generated.random_keys(seed, 20), copies)
}

// With only two racks, three draws that land in them can all be accepted.
test "a new rack takes a copy even from keys whose first draws didn't change" {
  before = Layout.with_racks([3, 3, 3, 3], [0, 0, 1, 1])
  var after = copy before
  _ = after.add_shard(1, rack: each(2, none))
  expect_model_moves(before, after, generated.random_keys(1, 100), 3)
}

test "a drained shard counts as being in the rack that the new layout gives it" {
  after = Layout.with_racks([0, 0, 1, 1, 1, 1, 1, 1], [each(1, none), 0, 1, 1, 2, 2, 0, 1])
  expect_model_moves(three_racks_of_two(), after, generated.random_keys(2, 100), 4)
}

test "no rack holds more copies partway through a plan than at its start or its end" (
  earlier: [RackChange],
  later: [RackChange],
  seed: u8,
  pick: Pick,
) {
  (before, after) = (generated.racked_after(earlier), generated.racked_after(later))
  copies = min(generated.copies_for(before, pick), after.active_shards)
  (keys, racks) = (generated.random_keys(seed, 20), model.racks_in_plan(before, after))
  var moves = copy before.plan_moves(after, keys, copies, 1).moves, rng = random.new(seed)
  rng.shuffle(edit moves)

  (was, now) = (Cluster(before, keys, copies), Cluster(after, keys, copies))
  var pretend = copy was
  for move in moves {
    pretend.carry_out(move)
    at_start = model.copies_in_rack(racks, was.holders[move.key_index], move.to)
    at_end = model.copies_in_rack(racks, now.holders[move.key_index], move.to)
    held = model.copies_in_rack(racks, pretend.holders[move.key_index], move.to)
    expect held <= max(at_start, at_end)
  }

  expect pretend == now
}

test "a key's first copy can change with no move in the plan" {
  before = samples.layout_of(List.filled(12, 1), rack_count: 3)
  var after = copy before
  after.set_weight(0, 2)
  expect before.place(206, 3) == [11, 7, 0] and after.place(206, 3) == [0, 7, 11]
  plan = before.plan_moves(after, [206], 3, 10)
  expect plan.moves.is_empty() and plan.wave_count() == 0
}

test "a drained shard's rack shows in the balance, and changes no placement" {
  (plain, keys) = (Layout([1000, 1, 2, 0, 1]), counting_keys(1000))
  expect plain.place(1, 4) == [0, 4, 1, 2]

  var racked = copy plain
  racked.set_rack(3, 7)
  expected = keys.flat_map(key => plain.place(key, 4))
  placements = racked.place_all(keys, 4)
  expect keys.flat_map(key => racked.place(key, 4)) == expected and placements.shards == expected
  expect plain.plan_moves(racked, keys, 4, 10).moves.is_empty()
  expect placements.balance().racks == [RackLoad { rack: 7 }]

  racked.set_rack(3, none)
  expect racked.place_all(keys, 4).balance().racks.is_empty()
}

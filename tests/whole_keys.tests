import shards { Layout, Move, Plan, Problem, Shortage }
import ./cluster { Cluster }
import ./generated { Pick, RackChange, WeightChange }
import ./model
import ./samples { counting_keys, three_racks_of_two }

// A plan for adding a shard to two of three racks.
fn plan_in_racks(keys: [u64], wave_limit: Int, whole_keys: Bool = true) -> Plan {
  after = Layout.with_racks(List.filled(8, 1), [0, 0, 1, 1, 2, 2, 0, 1])
  three_racks_of_two().plan_moves(after, keys, copies: 3, wave_limit, whole_keys)
}

// A plan for going from four shards to eight, with no racks.
fn plan_to_double(keys: [u64], copies: Int, wave_limit: Int, whole_keys: Bool = true) -> Plan {
  Layout(List.filled(4, 1))
    .plan_moves(Layout(List.filled(8, 1)), keys, copies, wave_limit, whole_keys)
}

fn waves_of(plan: Plan) -> List<List<Move>> {
  List.filled_by(plan.wave_count(), number => copy plan.wave(number))
}

fn sizes_of(plan: Plan) -> List<Int> { waves_of(plan).map(wave => wave.size) }

test "a wave ends early instead of splitting a key, but only if that's asked for" {
  plan = plan_in_racks(counting_keys(10), 4)
  expect waves_of(plan).map(wave => wave.map(move => Int(move.key_index)))
    == [[0, 1, 1], [2, 2, 4, 6], [7, 7, 8, 9]]
  expect plan.wave(1)[..2]
    == [Move { key_index: 2, from: 3, to: 2 }, Move { key_index: 2, from: 0, to: 6 }]
  expect sizes_of(plan_in_racks(counting_keys(10), 4, whole_keys: false)) == [4, 4, 3]
}

test "any wave may be a little short" {
  plan = plan_in_racks(counting_keys(1000), 100)
  expect sizes_of(plan) == [100, 100, 99, 99, 99, 100, 100, 99, 94]
  expect waves_of(plan).map(wave => Int(wave[0].key_index))
    == [0, 116, 219, 325, 434, 544, 658, 784, 890]
}

test "one wave is enough if the limit is at least the number of moves" {
  limit = each(890, Int.max_value())
  expect sizes_of(plan_in_racks(counting_keys(1000), limit)) == [890]
}

test "keys are kept whole without racks too" {
  plan = plan_to_double(counting_keys(10), 3, 4)
  expect sizes_of(plan) == [3, 3, 4, 4, 3]
  expect plan.wave(4) == [
    Move { key_index: 9, from: 2, to: 7 },
    Move { key_index: 9, from: 0, to: 5 },
    Move { key_index: 9, from: 3, to: 4 },
  ]
}

test "whole keys can take more waves" {
  plan = plan_to_double(counting_keys(1000), 3, 10)
  expect plan.moves.size == 1491 and plan.wave_count() == 156
  expect plan_to_double(counting_keys(1000), 3, 10, whole_keys: false).wave_count() == 150
}

test "with one copy, whole keys make no difference" {
  plan = plan_to_double(counting_keys(1000), 1, 100, whole_keys: each(true, false))
  expect sizes_of(plan) == [100, 100, 100, 100, 100, 10]
}

test "a key that's listed three times is three records" {
  expect sizes_of(plan_in_racks([2, 2, 2], 4)) == [4, 2]
  expect sizes_of(plan_in_racks([2, 2, 2], 3)) == [2, 2, 2]
}

test "a plan with nothing to move has no waves" {
  layout = three_racks_of_two()
  expect layout.plan_moves(layout, counting_keys(1000), 3, 100, whole_keys: true).wave_count() == 0
  expect plan_in_racks([], 100).wave_count() == 0
}

// Key 9 has three moves, and the keys before it have one or two.
test "a plan is refused if any key has more moves than a wave can hold" {
  keys: List<u64> = each([9], [9, 0, 1], [0, 9, 1], [0, 1, 9])
  expect plan_to_double(keys, 3, 2) fails :wave_limit_too_low(2)
  expect "{Problem.wave_limit_too_low(2)}"
    == "with whole keys, a wave needs room for all of a key's moves, but the limit is 2"
}

test "a limit under the number of copies is enough if every key's moves fit" {
  expect sizes_of(plan_to_double(counting_keys(9), 3, 2)) == [2, 1, 2, 1, 2, 2, 2, 2]
}

test "what's refused without whole keys is refused with them" {
  expect plan_to_double([], 3, 0) fails :wave_limit_too_low(0)
  expect "{Problem.wave_limit_too_low(0)}"
    == "a wave needs room for at least one move, but the limit is 0"
  expect plan_to_double([7], 0, 1) fails :no_copies
  expect plan_to_double([7], 5, 1) fails :too_few_shards(Shortage { copies: 5, active_shards: 4 })
}

// Compares the waves with the model's. Then it carries them out on a pretend cluster, and looks for
// every key at each pause, as README.md says to.
fn expect_whole_keys(before: Layout, after: Layout, keys: [u64], pick: Pick, wave_limit: Int) {
  copies = min(generated.copies_for(before, pick), after.active_shards)
  moves = before.plan_moves(after, keys, copies, wave_limit).moves
  expected = model.whole_key_waves(moves, keys.size, wave_limit) else {
    expect before.plan_moves(
      after,
      keys,
      copies,
      wave_limit,
      whole_keys: true,
    ) fails :wave_limit_too_low(wave_limit)
    return
  }

  plan = before.plan_moves(after, keys, copies, wave_limit, whole_keys: true)
  expect plan.moves == moves and waves_of(plan) == expected

  (was, now) = (Cluster(before, keys, copies), Cluster(after, keys, copies))
  var pretend = copy was
  for wave in waves_of(plan) {
    for move in wave { pretend.carry_out(move) }

    done = wave[wave.size - 1].key_index + 1
    expect pretend.holders == now.holders[..done] + was.holders[done..]
  }

  expect pretend == now
}

test "at each pause, the keys so far are on their new shards and the rest on their old" (
  earlier: [WeightChange],
  later: [WeightChange],
  seed: u8,
  pick: Pick,
  limit: Pick,
) {
  (before, after) = (generated.layout_after(earlier), generated.layout_after(later))
  expect_whole_keys(before, after, generated.random_keys(seed, 30), pick, Int(limit) + 1)
}

test "with racks, at each pause, every key is on exactly its new shards or its old" (
  earlier: [RackChange],
  later: [RackChange],
  seed: u8,
  pick: Pick,
  limit: Pick,
) {
  (before, after) = (generated.racked_after(earlier), generated.racked_after(later))
  expect_whole_keys(before, after, generated.random_keys(seed, 30), pick, Int(limit) + 1)
}

test "with sorted, distinct keys, a wave's last key tells which layout to look in at a pause" (
  earlier: [RackChange],
  later: [RackChange],
  seed: u8,
  pick: Pick,
  spare_room: Pick,
) {
  (before, after) = (generated.racked_after(earlier), generated.racked_after(later))
  copies = min(generated.copies_for(before, pick), after.active_shards)
  var keys = generated.random_keys(seed, 20).sorted()
  keys.dedup()

  var pretend = Cluster(before, keys, copies)
  for wave in waves_of(
    before.plan_moves(after, keys, copies, copies + spare_room, whole_keys: true)
  ) {
    for move in wave { pretend.carry_out(move) }

    last_moved = keys[wave[wave.size - 1].key_index]
    for i, key in keys {
      layout = if key <= last_moved { after } else { before }
      expect pretend.holders[i] == layout.place(key, copies).sorted()
    }
  }
}

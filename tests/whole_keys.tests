import shards { Layout, Move, Plan, Problem, Shortage }
import ./model { Change, Pick, RackChange }

// The ticket's layouts.
fn a() -> Layout { model.three_racks() }

fn b() -> Layout {
  Layout.with_racks(List.filled(8, 1), [0, 0, 1, 1, 2, 2, 0, 1])
}

fn c() -> Layout { Layout(List.filled(4, 1)) }
fn d() -> Layout { Layout(List.filled(8, 1)) }

fn ids(count: Size) -> List<u64> { List.filled_by(count, id => u64(id)) }

fn waves_of(plan: Plan) -> List<List<Move>> {
  List.filled_by(plan.wave_count(), number => copy plan.wave(number))
}

fn sizes_of(plan: Plan) -> List<Int> { waves_of(plan).map(wave => wave.size) }

test "a wave ends early instead of splitting a key, but only if that's asked for" {
  plan = a().plan_moves(b(), ids(10), 3, 4, whole_keys: true)
  expect waves_of(plan).map(wave => wave.map(move => Int(move.key_index)))
    == [[0, 1, 1], [2, 2, 4, 6], [7, 7, 8, 9]]
  expect plan.wave(1)[..2]
    == [Move { key_index: 2, from: 3, to: 2 }, Move { key_index: 2, from: 0, to: 6 }]
  expect sizes_of(a().plan_moves(b(), ids(10), 3, 4)) == [4, 4, 3]
}

test "any wave may be a little short" {
  plan = a().plan_moves(b(), ids(1000), 3, 100, whole_keys: true)
  expect sizes_of(plan) == [100, 100, 99, 99, 99, 100, 100, 99, 94]
  expect waves_of(plan).map(wave => Int(wave[0].key_index))
    == [0, 116, 219, 325, 434, 544, 658, 784, 890]
}

test "one wave is enough if the limit is at least the number of moves" {
  limit = each(890, Int.max_value())
  expect sizes_of(a().plan_moves(b(), ids(1000), 3, limit, whole_keys: true)) == [890]
}

test "keys are kept whole without racks too" {
  plan = c().plan_moves(d(), ids(10), 3, 4, whole_keys: true)
  expect sizes_of(plan) == [3, 3, 4, 4, 3]
  expect plan.wave(4) == [
    Move { key_index: 9, from: 2, to: 7 },
    Move { key_index: 9, from: 0, to: 5 },
    Move { key_index: 9, from: 3, to: 4 },
  ]
}

test "whole keys can take more waves" {
  plan = c().plan_moves(d(), ids(1000), 3, 10, whole_keys: true)
  expect plan.moves.size == 1491 and plan.wave_count() == 156
  expect c().plan_moves(d(), ids(1000), 3, 10).wave_count() == 150
}

test "with one copy, whole keys make no difference" {
  plan = c().plan_moves(d(), ids(1000), 1, 100, whole_keys: each(true, false))
  expect sizes_of(plan) == [100, 100, 100, 100, 100, 10]
}

test "a key that's listed three times is three records" {
  expect sizes_of(a().plan_moves(b(), [2, 2, 2], 3, 4, whole_keys: true)) == [4, 2]
  expect sizes_of(a().plan_moves(b(), [2, 2, 2], 3, 3, whole_keys: true)) == [2, 2, 2]
}

test "a plan with nothing to move has no waves" {
  expect a().plan_moves(a(), ids(1000), 3, 100, whole_keys: true).wave_count() == 0
  expect a().plan_moves(b(), [], 3, 100, whole_keys: true).wave_count() == 0
}

// From C to D, key 9 has three moves, and the keys before it have one or two.
test "a plan is refused if any key has more moves than a wave can hold" {
  keys: List<u64> = each([9], [9, 0, 1], [0, 9, 1], [0, 1, 9])
  expect c().plan_moves(d(), keys, 3, 2, whole_keys: true) fails :wave_limit_too_low(2)
  expect "{Problem.wave_limit_too_low(2)}"
    == "with whole keys, a wave needs room for all of a key's moves, but the limit is 2"
}

test "a limit under the number of copies is enough if every key's moves fit" {
  expect sizes_of(c().plan_moves(d(), ids(9), 3, 2, whole_keys: true)) == [2, 1, 2, 1, 2, 2, 2, 2]
}

test "what's refused without whole keys is refused with them" {
  expect c().plan_moves(d(), [], 3, 0, whole_keys: true) fails :wave_limit_too_low(0)
  expect "{Problem.wave_limit_too_low(0)}"
    == "a wave needs room for at least one move, but the limit is 0"
  expect c().plan_moves(d(), [7], 0, 1, whole_keys: true) fails :no_copies
  expect c().plan_moves(d(), [7], 5, 1, whole_keys: true) fails :too_few_shards(Shortage {
    copies: 5,
    active_shards: 4,
  })
}

// Compares the waves with the model's. Then it carries them out on a pretend cluster, and looks for
// every key at each pause, as README.md says to.
fn expect_whole_keys(before: Layout, after: Layout, keys: [u64], pick: Pick, wave_limit: Int) {
  copies = min(model.copies_for(before, pick), after.active_shards)
  moves = before.plan_moves(after, keys, copies, wave_limit).moves
  expected = model.whole_key_waves(moves, keys.size, wave_limit) else {
    expect before.plan_moves(
      after,
      keys,
      copies,
      wave_limit,
      whole_keys: true,
    ) fails :wave_limit_too_low(wave_limit)
    return
  }

  plan = before.plan_moves(after, keys, copies, wave_limit, whole_keys: true)
  expect plan.moves == moves and waves_of(plan) == expected

  was = keys.map(key => before.place(key, copies).sorted())
  now = keys.map(key => after.place(key, copies).sorted())
  var holders = copy was
  for wave in waves_of(plan) {
    for move in wave {
      edit held = holders[move.key_index]
      at = held.find(move.from) else panic("a copy was moved from a shard that doesn't hold it")
      held[at] = move.to
      held.sort()
    }

    done = wave[wave.size - 1].key_index + 1
    expect holders == now[..done] + was[done..]
  }

  expect holders == now
}

test "at each pause, the keys so far are on their new shards and the rest on their old" (
  earlier: [Change],
  later: [Change],
  seed: u8,
  pick: Pick,
  limit: Pick,
) {
  (before, after) = (model.layout_after(earlier), model.layout_after(later))
  expect_whole_keys(before, after, model.random_keys(seed, 30), pick, Int(limit) + 1)
}

test "so are they with racks" (
  earlier: [RackChange],
  later: [RackChange],
  seed: u8,
  pick: Pick,
  limit: Pick,
) {
  (before, after) = (model.racked_after(earlier), model.racked_after(later))
  expect_whole_keys(before, after, model.random_keys(seed, 30), pick, Int(limit) + 1)
}

// Fails if the bulk calls are far slower on a large layout than on a small one, or on one whose
// weights were raised in steps, where draws run out. test/large_layouts.sh runs it.

import random
import shards { Layout, Shard }
import ./samples { counting_keys, layout_of }
import ./timing

data Times { placing: Duration = forever, planning: Duration = forever }

// Adds a shard that's like the last, in the first's rack.
fn grown(before: Layout) -> Layout {
  var after = copy before
  _ = after.add_shard(before.weights[before.weights.size - 1], before.racks[0])
  after
}

// Times both calls, keeps the best times so far, and checks a few keys against `place`.
fn Times.improve(edit self, before: Layout, keys: [u64], copies: Int) {
  after = grown(before)
  start = Clock.monotonic()
  placements = before.place_all(keys, copies)
  placed = Clock.monotonic()
  moves = before.plan_moves(after, keys, copies, wave_limit: 1000).moves
  @planning = min(@planning, Clock.monotonic() - placed)
  @placing = min(@placing, placed - start)

  last = keys.size - 1
  if before.place(keys[last], copies) != placements.shards_of(last) {
    panic("a key in bulk goes where it would alone")
  }

  if moves.last() is some(move) and not after.place(keys[move.key_index], copies).has(move.to) {
    panic("a move ends where its key belongs")
  }
}

fn Times.plus(self, other: Times) -> Times {
  Times { placing: @placing + other.placing, planning: @planning + other.planning }
}

fn Times.check_within(self, factor: Int, usual: Times, what: Str) {
  timing.compare("placing, {what}", @placing, limit: usual.placing * factor)
  timing.compare("planning, {what}", @planning, limit: usual.planning * factor)
}

// Both calls take at most `factor` times as long on the hard layout as on the plain one.
fn check_slowdown(what: Str, plain: Layout, hard: Layout, keys: [u64], copies: Int, factor: Int) {
  var usual = Times {}, slow = Times {}
  timing.with_retries(() => {
    usual.improve(plain, keys, copies)
    slow.improve(hard, keys, copies)
    slow.check_within(factor, usual, what)
  })
}

fn expect_moves(before: Layout, keys: [u64], copies: Int, expected: Size) {
  count = before.plan_moves(grown(before), keys, copies, wave_limit: 1000).moves.size
  if count != expected {
    panic("there should be {expected} moves, but there are {count}")
  }
}

fn check_million_shards() {
  (layout, keys) = (layout_of(List.filled(1_000_000, 1), rack_count: 9), counting_keys(1_000_000))
  if layout.place_all(keys, 9).shards_of(446)
      != [62599, 758106, 550087, 294092, 648186, 273756, 145418, 961868, 457183] {
    panic("key 446 stays where it was")
  }

  expect_moves(layout, keys, 9, 18)
  check_slowdown(
    "a million shards",
    layout_of(List.filled(1000, 1), rack_count: 9),
    layout,
    keys,
    9,
    15,
  )
}

fn check_steps(
  shard_count: Size,
  rack_count: Size,
  key_count: Size,
  copies: Int,
  key_1_ends_on: [Shard],
  moves: Size,
) {
  var layout = layout_of(List.filled(shard_count, 0), rack_count)
  for weight in 1..=100 {
    for shard in 0..shard_count { layout.set_weight(u32(shard), weight) }
  }

  keys = counting_keys(key_count)
  if layout.place_all(keys, copies).shards_of(1).last_items(key_1_ends_on.size) != key_1_ends_on {
    panic("key 1 stays where it was")
  }

  expect_moves(layout, keys, copies, moves)
  at_once = layout_of(List.filled(shard_count, 100), rack_count)
  check_slowdown("{shard_count} shards in steps", at_once, layout, keys, copies, 5)
}

// The ways in which draws run out.
type Cause = many_copies | as_many_copies_as_racks | heavy_shards | light_rack

type Case { layout: Layout, copies: Int, key_count: Size }

const most_shards = 500_000

// The same seed gives the same kind of layout, with about as many slots however many shards it has.
fn drawn_case(cause: Cause, seed: Int, shard_count: Size) -> Case {
  var rng = random.new(seed)
  (extra, is_racked) = (rng.below(6), rng.below(2) == 0)
  var weights = List.filled_by(shard_count, _ => (1 + rng.below(2)) * most_shards / shard_count)
  match cause {
    :many_copies => Case { layout: layout_of(weights, 0), copies: 64 + extra, key_count: 150_000 }
    :as_many_copies_as_racks => Case {
      layout: layout_of(weights, 8 + extra),
      copies: 8 + extra,
      key_count: 400_000,
    }
    :heavy_shards => {
      weights[..2].fill(10_000_000)
      layout = layout_of(weights, if is_racked { 3 + extra } else { 0 })
      Case { layout, copies: 5, key_count: 200_000 }
    }
    :light_rack => {
      var layout = layout_of(weights, 2 + extra % 2)
      layout.set_rack(7, 99)
      Case { layout, copies: 5, key_count: 200_000 }
    }
  }
}

// A call pays for the layout's size once, however many keys it has. So it takes about as long as
// all its keys would on a small layout, and a few of them on the large one.
fn check_size_is_paid_once(cause: Cause, seed: Int) {
  (small, large) = (drawn_case(cause, seed, 1000), drawn_case(cause, seed, most_shards))

  // The keys repeat, since each new one misses the cache more often on a large layout.
  keys = List.filled_by(small.key_count, id => u64(id % 200))
  var usual = Times {}, few = Times {}, slow = Times {}
  timing.with_retries(() => {
    usual.improve(small.layout, keys, small.copies)
    few.improve(large.layout, keys[..2000], large.copies)
    slow.improve(large.layout, keys, large.copies)
    slow.check_within(3, usual.plus(few), "{cause} with seed {seed}")
  })
}

type History = in_turn | shuffled | tenth_by_tenth | from_halfway

// The same shards, weights and racks, reached in some number of steps.
fn rebuilt(at_once: Layout, history: History, seed: Int) -> Layout {
  var rng = random.new(seed)
  (steps, count) = (50 + rng.below(200), at_once.weights.size)
  var turns = List.filled_by(steps * count, turn => turn % count)
  if history == :shuffled { rng.shuffle(edit turns) }
  if history == :tenth_by_tenth { turns.sort_by_int(shard => shard * 10 / count) }

  first_weights =
    at_once.weights.map(weight => if history == :from_halfway { weight / 2 } else { 0 })
  var layout = Layout.with_racks(first_weights, at_once.racks), done = List.filled(count, 0)
  for shard in turns {
    done[shard] += 1
    gain = (at_once.weights[shard] - first_weights[shard]) * done[shard] / steps
    layout.set_weight(u32(shard), first_weights[shard] + gain)
  }

  layout
}

// These take up to about four times as long. The rest of the allowance is for a busy machine.
fn check_history_hardly_matters(cause: Cause, history: History, seed: Int) {
  case = drawn_case(cause, seed, 1000)
  stepped = rebuilt(case.layout, history, seed)
  check_slowdown(
    "{cause}, {history}",
    case.layout,
    stepped,
    counting_keys(case.key_count / 4),
    case.copies,
    8,
  )
}

fn main() {
  for cause in Cause.all {
    for seed in 0..2 { check_size_is_paid_once(cause, seed) }
    for seed, history in History.all { check_history_hardly_matters(cause, history, seed) }
  }

  check_million_shards()
  check_steps(
    1000,
    rack_count: 0,
    key_count: 100_000,
    copies: 80,
    key_1_ends_on: [712, 875, 292, 610, 246],
    moves: 133_470,
  )
  check_steps(
    10_000,
    rack_count: 14,
    key_count: 1_000_000,
    copies: 14,
    key_1_ends_on: [
      5611, 4513, 1995, 4283, 9634, 2647, 7418, 1110, 458, 9164, 3654, 7877, 4108, 8249,
    ],
    moves: 2696,
  )
  Console.print("large layouts are fast enough")
}

// Fails if the bulk calls are far slower on a large layout than on a small one, where draws run
// out. test/large_layouts.sh runs it.

import shards { Layout, Rack }

data Times { placing: Duration = forever, planning: Duration = forever }

data TooSlow { what: Text, usual: Times, slow: Times }

// Shard s is in rack s mod `racks`, unless that's 0.
fn layout_of(weights: [Int], racks: Size) -> Layout {
  Layout.with_racks(weights, List<Rack?>.filled_by(weights.size, shard => if racks > 0 {
    u32(shard % racks)
  } else {
    none
  }))
}

// Adds a shard that's like the last, in the first's rack.
fn grown(before: Layout) -> Layout {
  var after = copy before
  _ = after.add_shard(before.weights[before.weights.size - 1], before.racks[0])
  after
}

// Times both calls, keeps the best times so far, and checks a few keys against `place`.
fn Times.improve(edit self, before: Layout, keys: [u64], copies: Int) {
  after = grown(before)
  start = Clock.monotonic()
  placements = before.place_all(keys, copies)
  placed = Clock.monotonic()
  moves = before.plan_moves(after, keys, copies, wave_limit: 1000).moves
  @planning = min(@planning, Clock.monotonic() - placed)
  @placing = min(@placing, placed - start)

  last = keys.size - 1
  if before.place(keys[last], copies) != placements.shards_of(last) {
    panic("a key in bulk goes where it would alone")
  }

  if moves.last() is some(move) and not after.place(keys[move.key_index], copies).has(move.to) {
    panic("a move ends where its key belongs")
  }
}

// The machine may be busy, so a layout that seems too slow is given a few more tries.
fn compare(what: Str, plain: Layout, hard: Layout, keys: [u64], copies: Int, factor: Int) {
  var usual = Times {}, slow = Times {}
  for _ in 0..4 {
    usual.improve(plain, keys, copies)
    slow.improve(hard, keys, copies)
    if slow.placing <= usual.placing * factor and slow.planning <= usual.planning * factor {
      return
    }
  }

  fail TooSlow { what, usual, slow }
}

fn counted(count: Size) -> List<u64> { List.filled_by(count, id => u64(id)) }

fn expect_moves(before: Layout, keys: [u64], copies: Int, expected: Size) {
  count = before.plan_moves(grown(before), keys, copies, wave_limit: 1000).moves.size
  if count != expected {
    panic("there should be {expected} moves, but there are {count}")
  }
}

fn check_million_shards() {
  (layout, keys) = (layout_of(List.filled(1_000_000, 1), racks: 9), counted(1_000_000))
  if layout.place_all(keys, 9).shards_of(446)
      != [62599, 758106, 550087, 294092, 648186, 273756, 145418, 961868, 457183] {
    panic("key 446 stays where it was")
  }

  expect_moves(layout, keys, 9, 18)
  compare("a million shards", layout_of(List.filled(1000, 1), racks: 9), layout, keys, 9, 15)
}

fn main() {
  check_million_shards()
  Console.print("large layouts are fast enough")
}

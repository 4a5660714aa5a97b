// Times the package on millions of keys, and fails if a key that's placed in bulk or moved by a
// plan isn't where it would be alone. The one argument is the number of keys, which is ten million
// by default.

import shards { Layout, Placements }

data Disagreement { key: u64 }

fn per_key(since: MonotonicTime, keys: [u64]) -> Text {
  nanoseconds = (Clock.monotonic() - since).float_seconds() * 1e9 / F64(keys.size)
  nanoseconds.to_fixed(1).pad_start(9)
}

fn time_case(keys: [u64], shard_count: Int, weight: Int, copies: Int, racks: Size = 0) {
  var layout = Layout(List.filled(shard_count, weight))
  if racks > 0 {
    for shard in 0..shard_count { layout.set_rack(u32(shard), u32(shard % racks)) }
  }

  var start = Clock.monotonic()
  placements = layout.place_all(keys, copies)
  in_bulk = per_key(start, keys)

  start = Clock.monotonic()
  for i, key in keys {
    if layout.place(key, copies) != placements.shards_of(i) { fail Disagreement { key } }
  }

  alone = per_key(start, keys)

  planning = time_plan(layout, keys, placements)
  columns = [shard_count, layout.owners.size, racks, copies].map(n => n.with_commas().pad_start(10))
  Console.print("{columns.join("")}{alone}{in_bulk}{planning}")
}

// Plans for a tenth more shards, and checks that the plan leaves each key where it then belongs.
fn time_plan(before: Layout, keys: [u64], placements: Placements) -> Text {
  copies = placements.copies
  var after = copy before
  for shard in 0..before.weights.size.ceil_div(10) {
    _ = after.add_shard(before.weights[0], before.racks[shard])
  }

  start = Clock.monotonic()
  plan = before.plan_moves(after, keys, copies, wave_limit: 10_000)
  planning = per_key(start, keys)

  var holders = copy placements.shards
  for move in plan.moves {
    edit held = holders.chunk(move.key_index, copies)
    at = held.find(move.from) else fail Disagreement { key: keys[move.key_index] }
    held[at] = move.to
  }

  wanted = after.place_all(keys, copies)
  for i, key in keys {
    if not wanted.shards_of(i).all(shard => holders.chunk(i, copies).has(shard)) {
      fail Disagreement { key }
    }
  }

  planning
}

fn usage() -> u8 {
  Log.line("the argument has to be a number of keys")
  2
}

fn main() -> u8 {
  requested = if Env.args().first() is some(arg) { arg.to_int() } else { 10_000_000 }
  key_count = requested else return usage()
  if key_count < 1 { return usage() }

  keys = List.filled_by(key_count, i => u64(i) *% 0x9e37_79b9_7f4a_7c15)
  Console.print("Nanoseconds for each of {key_count.with_commas()} keys")
  Console.print("    shards     slots     racks    copies    alone  in bulk     plan")
  for (shard_count, weight) in [(8, 2), (100, 10), (1000, 100), (1000, 2000)] {
    for copies in [1, 3] { time_case(keys, shard_count, weight, copies) }
  }

  for racks in [3, 300] { time_case(keys, 1000, weight: 1, copies: 3, racks) }

  0
}

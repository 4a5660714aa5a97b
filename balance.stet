// Measures how evenly some keys were placed.

part of shards

// `loads` has an item for each shard, even one that's drained.
pub data Balance { loads: List<Load>, first_copies: Spread, all_copies: Spread }

// What one shard holds. `all_copies` includes its first copies.
pub data Load { weight: Size, first_copies: Size = 0, all_copies: Size = 0 }

// Compares the active shards' loads with their shares by weight. A shard with exactly its share
// counts as 1, and one with 5% too much as 1.05. `deviation` is the root mean square of their
// distances from 1.
pub data Spread { lowest: F64, highest: F64, deviation: F64 }

pub fn Placements.balance(self) -> Balance {
  tally = @tally()
  loads = List.filled_by(@weights.size, shard => {
    first_copies = tally.first_copies[shard]
    Load { weight: @weights[shard], first_copies, all_copies: first_copies + tally.replicas[shard] }
  })

  first_copies = spread_of(loads, load => load.first_copies)
  all_copies = spread_of(loads, load => load.all_copies)
  Balance { loads, first_copies, all_copies }
}

// Counting waits on memory unless it's asked for this many items ahead.
const prefetch_distance = 1024

// How many copies each shard holds.
type Tally { first_copies: List<Int>, replicas: List<Int> }

// Each part of the keys has a tally of its own, so there are only as many parts as pay for one.
fn Placements.tally(self) -> Tally {
  most_parts = (@shards.size / max(1 << 16, 16 * @weights.size)).clamp(1, 64)
  keys_in_part = max(@key_count().ceil_div(most_parts), 1)
  part_size = keys_in_part * @copies
  none_yet = List<Int>.filled(@weights.size, 0)
  parallel.fold(
    @key_count().ceil_div(keys_in_part),
    most_parts,
    Tally { first_copies: none_yet, replicas: none_yet },
    (edit tally, part) => {
      shards = @shards.chunk_up_to(part, part_size)
      count_copies(shards, @copies, edit tally.first_copies, edit tally.replicas)
    },
    (edit tally, take later) => {
      for shard, count in later.first_copies { tally.first_copies[shard] += count }
      for shard, count in later.replicas { tally.replicas[shard] += count }
    },
  )
}

fn count_copies(shards: [Shard], copies: Int, edit first_copies: [Int], edit replicas: [Int]) {
  require copies >= 1, replicas.size == first_copies.size

  // The usual numbers of copies each get a loop of their own, with no loop inside it.
  match copies {
    1 => count_each(shards, 1, edit first_copies, edit replicas)
    2 => count_each(shards, 2, edit first_copies, edit replicas)
    3 => count_each(shards, 3, edit first_copies, edit replicas)
    else => count_each(shards, copies, edit first_copies, edit replicas)
  }
}

inline fn count_each(shards: [Shard], copies: Int, edit first_copies: [Int], edit replicas: [Int]) {
  var at: Size = 0
  while at + copies <= shards.size {
    shards.prefetch(at + prefetch_distance)
    first_copies[shards[at]] += 1
    for number in 1..copies { replicas[shards[at + number]] += 1 }
    at += copies
  }
}

fn spread_of(loads: [Load], held: fn(Load) -> Size) -> Spread {
  total = loads.sum(load => held(load))

  // With no keys, every shard has exactly its share.
  if total == 0 { return Spread { lowest: 1.0, highest: 1.0, deviation: 0.0 } }

  slots = loads.sum(load => load.weight)
  var lowest = F64.infinity(), highest = 0.0, squares = 0.0, active = 0
  for load in loads {
    if load.weight == 0 { continue }
    ratio = (F64(held(load)) * F64(slots)) / (F64(total) * F64(load.weight))
    lowest = min(lowest, ratio)
    highest = max(highest, ratio)
    squares += (ratio - 1.0).powi(2)
    active += 1
  }

  Spread { lowest, highest, deviation: (squares / F64(active)).sqrt() }
}

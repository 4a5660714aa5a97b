// Measures how evenly some keys were placed.

part of shards

// `loads` has an item for each shard, even one that's drained.
pub data Balance { loads: List<Load>, first_copies: Spread, all_copies: Spread }

// What one shard holds. `all_copies` includes its first copies.
pub data Load { weight: Size, first_copies: Size = 0, all_copies: Size = 0 }

// Compares the active shards' loads with their shares by weight. A shard with exactly its share
// counts as 1, and one with 5% too much as 1.05. `deviation` is the root mean square of their
// distances from 1.
pub data Spread { lowest: F64, highest: F64, deviation: F64 }

pub fn Placements.balance(self) -> Balance {
  var loads = @weights.map(weight => Load { weight })
  for shard in @shards { loads[shard].all_copies += 1 }
  for at in 0..@shards.size by @copies { loads[@shards[at]].first_copies += 1 }

  first_copies = spread_of(loads, load => load.first_copies)
  all_copies = spread_of(loads, load => load.all_copies)
  Balance { loads, first_copies, all_copies }
}

fn spread_of(loads: [Load], held: fn(Load) -> Size) -> Spread {
  total = loads.sum(load => held(load))

  // With no keys, every shard has exactly its share.
  if total == 0 { return Spread { lowest: 1.0, highest: 1.0, deviation: 0.0 } }

  slots = loads.sum(load => load.weight)
  var lowest = F64.infinity(), highest = 0.0, squares = 0.0, active = 0
  for load in loads {
    if load.weight == 0 { continue }
    ratio = (F64(held(load)) * F64(slots)) / (F64(total) * F64(load.weight))
    lowest = min(lowest, ratio)
    highest = max(highest, ratio)
    squares += (ratio - 1.0).powi(2)
    active += 1
  }

  Spread { lowest, highest, deviation: (squares / F64(active)).sqrt() }
}

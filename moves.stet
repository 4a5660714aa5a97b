// Plans the moves from one layout to another.

part of shards

// Moves one copy of the key that's at `key_index` in the list that the plan was made for.
pub data Move { key_index: Size, from: Shard, to: Shard }

// No move depends on another, since a key never goes to a shard that it was on, or leaves one that
// it will be on. They're in the keys' order, so a wave is spread over the shards as its keys are.
pub type Plan { pub readonly moves: List<Move>, pub readonly wave_limit: Int where it >= 1 }

// The fewest waves that can hold the moves.
pub fn Plan.wave_count(self) -> Size {
  claim (result - 1) * @wave_limit < @moves.size <= result * @wave_limit

  @moves.size.ceil_div(@wave_limit)
}

// Returns the moves of a wave. Waves are numbered from 0, and only the last may be short.
pub fn Plan.wave(self, number: Int) -> [Move] {
  require 0 <= number < @wave_count()

  claim never panics
  claim 1 <= result.size <= @wave_limit
  claim result == @moves[number * @wave_limit..min((number + 1) * @wave_limit, @moves.size)]

  @moves[number * @wave_limit..].first_items(@wave_limit)
}

// Plans how to take the keys from their shards in this layout to their shards in `after`. A copy
// only moves if its shard no longer holds the key, so nothing moves when two copies just trade
// ranks.
pub fn Layout.plan_moves(self, after: Layout, keys: [u64], copies: Int, wave_limit: Int) -> Plan
    fails Problem {
  claim succeeds == (wave_limit >= 1 and 1 <= copies <= min(@active_shards, after.active_shards))
  claim if succeeds { result.wave_limit == wave_limit }

  if wave_limit < 1 { fail :wave_limit_too_low(wave_limit) }
  @check_copies(copies)
  after.check_copies(copies)

  shared_slots = common_prefix_size(@owners, after.owners)
  blocks = parallel.filled_by(keys.size.ceil_div(block_size), number => {
    start = number * block_size
    moves_of_block(self, after, shared_slots, keys[start..].first_items(block_size), start, copies)
  })

  Plan { moves: blocks.flatten(), wave_limit }
}

fn common_prefix_size(a: [Shard], b: [Shard]) -> Size {
  var size: Size = 0
  while size < min(a.size, b.size) and a[size] == b[size] { size += 1 }
  size
}

// A draw that lands in the slots that both layouts start with lands in the same one if there are
// fewer slots. So every key is placed in the larger layout, but only those that drew a slot beyond
// the shared ones have to be placed in the smaller.
fn moves_of_block(
  before: Layout,
  after: Layout,
  shared_slots: Size,
  keys: [u64],
  start: Size,
  copies: Int,
) -> List<Move> {
  is_growing = after.owners.size >= before.owners.size
  larger = if is_growing { after } else { before }
  smaller = if is_growing { before } else { after }

  var in_larger = List<Shard>.filled(keys.size * copies, 0)
  highest = larger.place_block(keys, copies, edit in_larger)
  affected = indexes_from(highest, shared_slots)

  var in_smaller = List<Shard>.filled(affected.size * copies, 0)
  _ = smaller.place_block(affected.map(i => keys[i]), copies, edit in_smaller)

  var moves = List<Move>()
  for n, i in affected {
    if is_growing {
      add_moves(edit moves, start + i, in_smaller.chunk(n, copies), in_larger.chunk(i, copies))
    } else {
      add_moves(edit moves, start + i, in_larger.chunk(i, copies), in_smaller.chunk(n, copies))
    }
  }

  moves
}

// Returns the indexes of the slots that are at least `limit`, without a branch for each.
fn indexes_from(slots: [u32], limit: Size) -> List<Size> {
  var indexes = List<Size>.filled(slots.size, 0), count: Size = 0
  for i, slot in slots {
    indexes[count] = i
    count += Int(slot >= limit)
  }

  indexes.truncate(count)
  indexes
}

// Pairs the shards that a key leaves with those that it joins, in order.
fn add_moves(edit moves: List<Move>, key_index: Size, was: [Shard], now: [Shard]) {
  var joined: Size = 0
  for from in was {
    if now.has(from) { continue }
    while was.has(now[joined]) { joined += 1 }
    moves.push(Move { key_index, from, to: now[joined] })
    joined += 1
  }
}

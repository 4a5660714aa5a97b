// A plan of the moves from one layout to another, and its waves.
//
// The files in planning/ find the moves. change.stet compares the layouts. stages.stet takes the
// keys a stage at a time, batches.stet shares a stage among the cores, and blocks.stet works on a
// few thousand of a batch's keys in SIMD lanes. Last, pairing.stet keeps moves within racks.

part of shards

// Moves one copy of the key that's at `key_index` in the list that the plan was made for.
pub data Move { key_index: Size, from: Shard, to: Shard }

// A move's `key_index` is a Size, so the proofs have to show that each index is under this. No list
// of keys comes near it.
const key_index_limit = Size.largest()

// No move depends on another, since a key never goes to a shard that it was on, or leaves one that
// it will be on. They're in the keys' order, so a wave is spread over the shards as its keys are.
pub type Plan {
  pub readonly moves: List<Move>,
  pub readonly wave_limit: Int where it >= 1,
  pub readonly whole_keys: Bool,
  // With whole keys, where each wave starts in `moves`, and then where the last ends. Otherwise
  // it's empty, since the limit says where they start.
  wave_edges: List<Size>,
}
  claim if @whole_keys {
    are_whole_waves(@moves, @wave_edges, @wave_limit, @moves.size)
  }

Plan is Equal

// Without whole keys, that's the fewest waves that can hold the moves.
pub fn Plan.wave_count(self) -> Size {
  claim if not @whole_keys {
    (result - 1) * @wave_limit < @moves.size <= result * @wave_limit
  }

  claim @moves_in_waves(0) == 0 and @moves_in_waves(result) == @moves.size

  if @whole_keys { @wave_edges.size - 1 } else { @moves.size.ceil_div(@wave_limit) }
}

// Returns the moves of a wave. Waves are numbered from 0. With whole keys any may be short, and
// otherwise only the last.
pub fn Plan.wave(self, number: Int) -> [Move] {
  require 0 <= number < @wave_count()

  claim never panics
  claim 1 <= result.size <= @wave_limit
  claim result == @moves[@moves_in_waves(number)..@moves_in_waves(number + 1)]
  claim if not @whole_keys {
    result == @moves[number * @wave_limit..min((number + 1) * @wave_limit, @moves.size)]
  }

  if @whole_keys { return @moves[@wave_edges[number]..@wave_edges[number + 1]] }
  @moves[number * @wave_limit..].first_items(@wave_limit)
}

// Plans how to take the keys from their shards in this layout to their shards in `after`. A copy
// only moves if its shard no longer holds the key, so nothing moves when two copies just trade
// ranks. A key's moves stay within a rack where they can.
//
// With `whole_keys`, all of a key's moves are in one wave, so the plan is refused if some key has
// more moves than the limit. A limit of at least `copies` is always enough.
pub fn Layout.plan_moves(
  self,
  after: Layout,
  keys: [u64],
  copies: Int,
  wave_limit: Int,
  whole_keys: Bool = false,
) -> Plan fails Problem {
  claim succeeds
    == (wave_limit >= 1
      and 1 <= copies <= min(@active_shards, after.active_shards)
      and (not whole_keys or every_key_fits(planned(self, after, keys, copies, 0), wave_limit)))

  claim if succeeds {
    result.wave_limit == wave_limit and result.whole_keys == whole_keys
  }

  claim if succeeds {
    has_slots(@owners)
      and has_slots(after.owners)
      and result.moves == planned(self, after, keys, copies, 0)
  }

  if wave_limit < 1 { fail :wave_limit_too_low(wave_limit) }
  @check_copies(copies)
  after.check_copies(copies)

  moves = Change.between(self, after).moves(keys, copies, keys_in_stage)
  proof planned_moves_are_in_order(self, after, keys, copies)
  wave_edges = if whole_keys { edges_between_keys(moves, wave_limit) } else { [] }
  Plan { moves, wave_limit, whole_keys, wave_edges }
}

// Ends each wave at the limit, or else just before the key that the limit would split. So it only
// looks at a few moves for each wave.
fn edges_between_keys(moves: [Move], wave_limit: Int) -> List<Size> fails Problem {
  require wave_limit >= 1
  proved require is_in_key_order(moves)
  claim succeeds == every_key_fits(moves, wave_limit)
  claim if succeeds { are_whole_waves(moves, result, wave_limit, moves.size) }

  var edges: List<Size> = [0], start: Size = 0
  while moves.size - start > wave_limit {
    invariant are_whole_waves(moves, edges, wave_limit, start) and is_between_keys(moves, start)
    invariant every_key_fits(moves[..start], wave_limit)

    var end = start + wave_limit
    left_out = moves[end].key_index
    while end > start and moves[end - 1].key_index == left_out { end -= 1 }

    proof key_has_every_move_between(moves, end, start + wave_limit)
    if end == start { fail :wave_limit_too_low(wave_limit) }
    edges.push(end)
    start = end
  }

  if start < moves.size { edges.push(moves.size) }
  edges
}

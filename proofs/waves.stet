// Says why waves of whole keys split no key, and when there are such waves.

part of shards

// If two moves are for the same key, so are those between them.
proof fn key_has_every_move_between(moves: [Move], first: Int, last: Int) {
  require is_in_key_order(moves), 0 <= first <= last < moves.size
  require moves[first].key_index == moves[last].key_index

  spec index = moves[first].key_index
  claim move_count(moves, index) > last - first
}

// An edge that's between keys has all of a key's moves on one side.
pub proof fn pause_has_all_or_none(moves: [Move], index: Int, shard: Shard) {
  require is_in_key_order(moves)
  claim every edge in 1..=moves.size {
    if is_between_keys(moves, edge) {
      made = if index <= moves[edge - 1].key_index { moves } else { [] }
      times_left(moves[..edge], index, shard) == times_left(made, index, shard)
        and times_joined(moves[..edge], index, shard) == times_joined(made, index, shard)
    }
  }
}

pub proof fn no_key_has_more_moves_than_copies(
  before: Layout,
  after: Layout,
  keys: [u64],
  copies: Size,
) {
  require has_slots(before.owners), has_slots(after.owners)
  claim every_key_fits(planned(before, after, keys, copies, 0), copies)

  moves = planned(before, after, keys, copies, 0)
  planned_moves_are_in_order(before, after, keys, copies)
  prove every index in 0..keys.size { move_count(moves, index) <= copies } by {
    moves_of_one_key(before, after, keys, copies, index)
  }
}

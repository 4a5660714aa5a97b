// Says why no rack fills up partway through a plan. Once a key's moves are paired, those that cross
// racks either only enter a rack or only leave it.

part of shards

pub proof fn planned_moves_spare_racks(
  before: Layout,
  after: Layout,
  keys: [u64],
  copies: Int,
  made: [Move],
  index: Size,
  shard: Shard,
) {
  require before.has_room_for(copies), after.has_room_for(copies), index < keys.size

  spec racks = racks_in_plan(before, after)
  spec was = placement(before.owners, before.racks, keys[index], copies)
  spec now = placement(after.owners, after.racks, keys[index], copies)
  spec moves = planned(before, after, keys, copies, 0).filter(move => move.key_index == index)
  claim gained_by_rack(racks, moves.filter(move => made.has(move)), shard)
    <= max(0, held_in_rack(racks, now, shard) - held_in_rack(racks, was, shard))

  placement_is_spread(before, keys[index], copies)
  placement_is_spread(after, keys[index], copies)
  moves_of_one_key(before, after, keys, copies, index)
  all_moves_change_rack(racks, index, was, now, shard)
  paired_moves_go_one_way(racks, moves_of_key(index, was, now), shard)
  some_moves_gain_less(racks, moves, made, shard)
}

proof fn moves_of_one_key(before: Layout, after: Layout, keys: [u64], copies: Int, index: Size) {
  require has_slots(before.owners), has_slots(after.owners), index < keys.size
  decreases keys.size

  spec was = placement(before.owners, before.racks, keys[index], copies)
  spec now = placement(after.owners, after.racks, keys[index], copies)
  claim planned(before, after, keys, copies, 0).filter(move => move.key_index == index)
    == paired_by_rack(racks_in_plan(before, after), moves_of_key(index, was, now))

  earlier = keys[..keys.size - 1]
  if index < earlier.size {
    moves_of_one_key(before, after, earlier, copies, index)
  } else {
    planned_moves_are_in_order(before, after, earlier, copies)
  }
}

proof fn all_moves_change_rack(
  racks: [Rack?],
  index: Size,
  was: [Shard],
  now: [Shard],
  shard: Shard,
) {
  require all_different(was), all_different(now), was.size == now.size

  spec moves = moves_of_key(index, was, now)
  claim gained_by_rack(racks, paired_by_rack(racks, moves), shard)
    == held_in_rack(racks, now, shard) - held_in_rack(racks, was, shard)

  leaves_as_many_as_it_joins(was, now)
  prove moves.map(move => move.from) == without(was, now)
  prove moves.map(move => move.to) == without(now, was)
  pairing_keeps_joined(racks, moves, other => rack_id(racks, other) == rack_id(racks, shard))
  rack_keeps_shared(racks, was, now, shard)
}

// Counted from either side, a rack has as many copies that stay.
proof fn rack_keeps_shared(racks: [Rack?], was: [Shard], now: [Shard], shard: Shard) {
  require all_different(was), all_different(now)
  decreases was.size
  claim held_in_rack(racks, was, shard) - held_in_rack(racks, without(was, now), shard)
    == held_in_rack(racks, now, shard) - held_in_rack(racks, without(now, was), shard)

  if was.last() is some(last) {
    earlier = was[..was.size - 1]
    rack_keeps_shared(racks, earlier, now, shard)
    one_more_is_shared(racks, earlier, last, now, shard)
  }
}

proof fn one_more_is_shared(
  racks: [Rack?],
  earlier: [Shard],
  last: Shard,
  now: [Shard],
  shard: Shard,
) {
  require all_different(now), not earlier.has(last)
  decreases now.size
  claim held_in_rack(racks, without(now, earlier), shard)
    == held_in_rack(racks, without(now, earlier + [last]), shard)
      + Int(now.has(last) and rack_id(racks, last) == rack_id(racks, shard))

  if now.size > 0 {
    one_more_is_shared(racks, earlier, last, now[..now.size - 1], shard)
  }
}

spec fn none_enter(racks: [Rack?], moves: [Move], shard: Shard) -> Bool {
  id = rack_id(racks, shard)
  every move in moves {
    rack_id(racks, move.to) != id or rack_id(racks, move.from) == id
  }
}

spec fn none_leave(racks: [Rack?], moves: [Move], shard: Shard) -> Bool {
  id = rack_id(racks, shard)
  every move in moves {
    rack_id(racks, move.from) != id or rack_id(racks, move.to) == id
  }
}

proof fn paired_moves_go_one_way(racks: [Rack?], moves: [Move], shard: Shard) {
  spec paired = paired_by_rack(racks, moves)
  claim none_enter(racks, paired, shard) or none_leave(racks, paired, shard)

  (left, joined) = (moves.map(move => move.from), moves.map(move => move.to))
  left_over = unpaired(racks, left, joined)
  prove every n, move in paired {
    rack_id(racks, move.from) == rack_id(racks, move.to)
      or (left_over.has(move.to)
        and every other in left_over { rack_id(racks, other) != rack_id(racks, move.from) })
  } by {
    unpaired_only_shrinks(racks, left, joined, n + 1)
  }
}

proof fn some_moves_gain_less(racks: [Rack?], moves: [Move], made: [Move], shard: Shard) {
  decreases moves.size

  spec gained = gained_by_rack(racks, moves.filter(move => made.has(move)), shard)
  claim if none_enter(racks, moves, shard) { gained <= 0 }
  claim if none_leave(racks, moves, shard) { gained <= gained_by_rack(racks, moves, shard) }

  if moves.size > 0 {
    some_moves_gain_less(racks, moves[..moves.size - 1], made, shard)
  }
}

// Says why a plan's moves are paired by rack, and why that keeps each move that's needed.

part of shards

// Pairs the moves of each key in turn.
spec fn each_key_paired(racks: [Rack?], moves: [Move]) -> [Move] {
  decreases moves.size

  last = moves.last() else return []
  start = (moves.find_last_where(move => move.key_index != last.key_index) else -1) + 1
  each_key_paired(racks, moves[..start]) + paired_by_rack(racks, moves[start..])
}

proof fn key_is_paired(racks: [Rack?], earlier: [Move], moves: [Move], index: Int) {
  require earlier.is_empty() or earlier[earlier.size - 1].key_index != index
  require every move in moves { move.key_index == index }
  claim each_key_paired(racks, earlier + moves)
    == each_key_paired(racks, earlier) + paired_by_rack(racks, moves)
}

spec fn paired_rows(
  racks: [Rack?],
  was: Columns,
  now: Columns,
  first_key: Int,
  indexes: [u32],
) -> [Move] {
  index = indexes.last() else return []
  n = indexes.size - 1
  paired_rows(racks, was, now, first_key, indexes[..n])
    + paired_by_rack(racks, moves_of_key(first_key + index, row_of(was, n), row_of(now, n)))
}

spec fn are_on_their_own(racks: [Rack?], shards: [Shard]) -> Bool {
  every shard in shards { rack_id(racks, shard) == id_on_its_own(shard) }
}

spec fn joins_no_rack(racks: [Rack?], now: Columns) -> Bool {
  every i in 0..now.key_count { are_on_their_own(racks, row_of(now, i)) }
}

proof fn new_layout_has_no_racks(before: Layout, after: Layout, keys: [u64], now: Columns) {
  require has_no_racks(after.racks), after.has_room_for(now.copies), now.key_count == keys.size
  require every i, key in keys {
    row_of(now, i) == placement(after.owners, after.racks, key, now.copies)
  }

  claim joins_no_rack(racks_in_plan(before, after), now)

  prove every i, key in keys {
    are_on_their_own(racks_in_plan(before, after), row_of(now, i))
  } by {
    placement_is_spread(after, key, now.copies)
  }
}

proof fn rows_are_paired(
  racks: [Rack?],
  was: Columns,
  now: Columns,
  first_key: Int,
  indexes: [u32],
) {
  require picks.is_increasing(indexes), indexes.size <= now.key_count
  decreases indexes.size

  spec moves = moves_of_rows(was, now, first_key, indexes)
  spec paired = paired_rows(racks, was, now, first_key, indexes)
  claim every move in moves {
    indexes.size > 0 and move.key_index <= first_key + indexes[indexes.size - 1]
  }

  claim each_key_paired(racks, moves) == paired
  claim if was.copies <= 1 or joins_no_rack(racks, now) { moves == paired }

  if indexes.last() is some(index) {
    n = indexes.size - 1
    rows_are_paired(racks, was, now, first_key, indexes[..n])
    added = moves_of_key(first_key + index, row_of(was, n), row_of(now, n))
    if was.copies <= 1 { one_move_stays_paired(racks, added) }
    if joins_no_rack(racks, now) {
      moves_stay_paired(racks, first_key + index, row_of(was, n), row_of(now, n))
    }
  }
}

proof fn one_move_stays_paired(racks: [Rack?], moves: [Move]) {
  require moves.size <= 1
  claim paired_by_rack(racks, moves) == moves
}

proof fn moves_stay_paired(racks: [Rack?], index: Int, was: [Shard], now: [Shard]) {
  require are_on_their_own(racks, now)

  spec moves = moves_of_key(index, was, now)
  claim paired_by_rack(racks, moves) == moves

  (left, joined) = (moves.map(move => move.from), moves.map(move => move.to))
  nothing_is_paired(racks, left, joined, left.size)
}

proof fn nothing_is_paired(racks: [Rack?], left: [Shard], joined: [Shard], count: Int) {
  require 0 <= count <= left.size, every from in left { first_in_rack(racks, joined, from) is none }
  decreases count
  claim unpaired(racks, left[..count], joined) == joined

  if count > 0 { nothing_is_paired(racks, left, joined, count - 1) }
}

// `to` is the shard in its own rack that `left[n]` is paired with, or blank if there's none.
spec fn is_first_choice(racks: [Rack?], left: [Shard], joined: [Shard], n: Int, to: Shard) -> Bool {
  require 0 <= n < left.size

  waiting = unpaired(racks, left[..n], joined)
  if first_in_rack(racks, waiting, left[n]) is some(at) {
    to == waiting[at] and to != blank
  } else {
    to == blank
  }
}

// How many of the first `count` shards that are left have no partner in their own racks.
spec fn left_over_before(racks: [Rack?], left: [Shard], joined: [Shard], count: Int) -> Int {
  require 0 <= count <= left.size

  count - joined.size + unpaired(racks, left[..count], joined).size
}

// The moves before `end` are those of whole keys and have been paired, and the rest are as they
// were.
spec fn BlockMoves.is_paired_until(self, original: BlockMoves, racks: [Rack?], end: Int) -> Bool {
  0 <= end <= @from.size
    and @first_key == original.first_key
    and @key_indexes == original.key_indexes
    and @from == original.from
    and @to[end..] == original.to[end..]
    and (end == 0 or end == @from.size or @key_indexes[end - 1] != @key_indexes[end])
    and @listed()[..end] == each_key_paired(racks, original.listed()[..end])
}

proof fn next_key_is_paired(
  racks: [Rack?],
  original: BlockMoves,
  before: BlockMoves,
  after: BlockMoves,
  start: Int,
  end: Int,
) {
  spec indexes = original.key_indexes

  require before.is_paired_until(original, racks, start), start < end <= indexes.size
  require every index in indexes { original.first_key + index < key_index_limit }
  require every n in start..end { indexes[n] == indexes[start] }
  require end == indexes.size or indexes[end] != indexes[start]
  require after.first_key == before.first_key,
    after.key_indexes == indexes,
    after.from == before.from
  require after.to[..start] == before.to[..start], after.to[end..] == before.to[end..]
  require if end == start + 1 {
    after.to[start] == before.to[start]
  } else {
    every n, to in after.to[start..end] {
      to == partner(racks, before.from[start..end], before.to[start..end], n)
    }
  }

  claim after.is_paired_until(original, racks, end)

  (all, moves) = (original.listed(), original.listed()[start..end])
  key_is_paired(racks, all[..start], moves, original.first_key + indexes[start])
  prove moves.map(move => move.from) == before.from[start..end]
  prove moves.map(move => move.to) == before.to[start..end]
  if end == start + 1 { one_move_stays_paired(racks, moves) }
  prove after.listed()[..start] == before.listed()[..start]
}

// Whatever is unpaired at the end was unpaired before, and each shard that's left takes at most
// one.
proof fn unpaired_only_shrinks(racks: [Rack?], left: [Shard], joined: [Shard], count: Int) {
  require 0 <= count <= left.size
  decreases left.size

  spec (waiting, left_over) =
    (unpaired(racks, left[..count], joined), unpaired(racks, left, joined))
  claim left_over_before(racks, left, joined, count) <= left.size - joined.size + left_over.size
  claim every shard in left_over { waiting.has(shard) }

  if count < left.size {
    unpaired_only_shrinks(racks, left[..left.size - 1], joined, count)
  }
}

proof fn partners_are_counted(
  racks: [Rack?],
  left: [Shard],
  joined: [Shard],
  partners: [Shard],
  count: Int,
  test: fn(Shard) -> Bool,
) {
  require left.size == joined.size, partners.size == left.size, 0 <= count <= left.size
  require every n, to in partners { to == partner(racks, left, joined, n) }
  decreases count

  spec (used, left_over) =
    (left_over_before(racks, left, joined, count), unpaired(racks, left, joined))
  claim 0 <= used <= left_over.size
    and partners[..count].count(test) + unpaired(racks, left[..count], joined).count(test)
      == joined.count(test) + left_over[..used].count(test)

  unpaired_only_shrinks(racks, left, joined, count)
  if count > 0 {
    partners_are_counted(racks, left, joined, partners, count - 1, test)
  }
}

// Pairing only changes the order of the shards that a key joins.
proof fn pairing_keeps_joined(racks: [Rack?], moves: [Move], test: fn(Shard) -> Bool) {
  spec paired = paired_by_rack(racks, moves)
  claim paired.count(move => test(move.to)) == moves.count(move => test(move.to))
  claim paired.count(move => test(move.from)) == moves.count(move => test(move.from))

  (left, joined) = (moves.map(move => move.from), moves.map(move => move.to))
  partners_are_counted(racks, left, joined, paired.map(move => move.to), moves.size, test)
}

proof fn pairing_keeps_moves(racks: [Rack?], moves: [Move], index: Int, shard: Shard) {
  require every move in moves { move.key_index == moves[0].key_index }

  spec paired = paired_by_rack(racks, moves)
  claim times_left(paired, index, shard) == times_left(moves, index, shard)
  claim times_joined(paired, index, shard) == times_joined(moves, index, shard)

  pairing_keeps_joined(racks, moves, other => other == shard)
}

// Says why a plan has exactly the moves that `planned` gives, and what follows from that.

part of shards

// The moves of the keys in `start..end`.
spec fn Change.planned(self, keys: [u64], copies: Int, start: Int, end: Int) -> [Move] {
  if not (@has_room_for(copies) and 0 <= start <= end <= keys.size) { return [] }
  planned(@before(), @after(), keys[start..end], copies, start)
}

// These blocks have the moves of a batch's first `keys_done` keys.
spec fn Change.has_batch(
  self,
  keys: [u64],
  first_key: Int,
  copies: Int,
  keys_done: Int,
  blocks: [BlockMoves],
) -> Bool {
  @has_room_for(copies)
    and 0 <= keys_done <= keys.size
    and all_moves(blocks) == planned(@before(), @after(), keys[..keys_done], copies, first_key)
}

spec fn Change.has_batches(
  self,
  keys: [u64],
  first_key: Int,
  copies: Int,
  size: Int,
  keys_done: [Size],
  found: [List<BlockMoves>],
) -> Bool {
  size > 0
    and keys_done.size == (keys.size + size - 1) / size
    and found.size == keys_done.size
    and every number, done in keys_done {
      @has_batch(
        part_of(keys, number, size),
        first_key + number * size,
        copies,
        done,
        found[number],
      )
    }
}

spec fn Change.can_use(self, indexing: Indexing<ChangeIndex>) -> Bool {
  if indexing is :shared(both) {
    @smaller.has_index(both.smaller) and @larger.has_index(both.larger)
  } else {
    true
  }
}

proof fn plan_splits_at_any_key(
  before: Layout,
  after: Layout,
  keys: [u64],
  copies: Int,
  first_key: Int,
  middle: Int,
) {
  require has_slots(before.owners), has_slots(after.owners), 0 <= middle <= keys.size
  decreases keys.size
  claim planned(before, after, keys, copies, first_key)
    == planned(before, after, keys[..middle], copies, first_key)
      + planned(before, after, keys[middle..], copies, first_key + middle)

  if middle < keys.size {
    plan_splits_at_any_key(before, after, keys[..keys.size - 1], copies, first_key, middle)
  }
}

proof fn adjacent_key_ranges_join(
  change: Change,
  keys: [u64],
  copies: Int,
  start: Int,
  middle: Int,
  end: Int,
) {
  require change.has_room_for(copies), 0 <= start <= middle <= end <= keys.size
  claim change.planned(keys, copies, start, end)
    == change.planned(keys, copies, start, middle) + change.planned(keys, copies, middle, end)
}

// The key at which each batch starts, and then the end of the last.
spec fn batch_edges(start: Int, end: Int, size: Int) -> [Int] {
  opaque

  require start < end, size > 0
  claim result.size == (end - start + size - 1) / size + 1
  claim every number, edge in result { edge == min(start + number * size, end) }
  claim result[0] == start and result[result.size - 1] == end
  claim every number in 1..result.size { start <= result[number - 1] < result[number] <= end }

  range_list(0, (end - start + size - 1) / size + 1).map(number => min(start + number * size, end))
}

spec fn BlockMoves.listed(self) -> [Move] {
  claim result.size == @from.size

  zipped(@first_key, @key_indexes, @from, @to)
}

spec fn zipped(first_key: Int, key_indexes: [u32], from: [Shard], to: [Shard]) -> [Move] {
  opaque

  require key_indexes.size == from.size, to.size == from.size
  claim result.size == from.size
  claim every n, move in result {
    move.key_index == (Size.of(first_key + key_indexes[n]) else 0)
      and move.from == from[n]
      and move.to == to[n]
  }

  range_list(0, from.size).map(n => Move {
    key_index: Size.of(first_key + key_indexes[n]) else 0,
    from: from[n],
    to: to[n],
  })
}

spec fn all_moves(blocks: [BlockMoves]) -> [Move] {
  claim result.size == blocks.sum(block => block.from.size)

  last = blocks.last() else return []
  all_moves(blocks[..blocks.size - 1]) + last.listed()
}

// The shards of the key at `index`.
spec fn row_of(chosen: Columns, index: Int) -> [Shard] {
  opaque

  claim result.size == chosen.copies
    and every number, shard in result { shard == chosen.at(number, index) }

  range_list(0, chosen.copies).map(number => chosen.at(number, index))
}

spec fn has_whole_rows(chosen: Columns) -> Bool {
  every i in 0..chosen.key_count {
    all_different(row_of(chosen, i)) and not row_of(chosen, i).has(blank)
  }
}

spec fn moves_of_rows(was: Columns, now: Columns, first_key: Int, indexes: [u32]) -> [Move] {
  index = indexes.last() else return []
  n = indexes.size - 1
  moves_of_rows(was, now, first_key, indexes[..n])
    + moves_of_key(first_key + index, row_of(was, n), row_of(now, n))
}

proof fn rows_are_placements(layout: Layout, keys: [u64], chosen: Columns) {
  require layout.has_room_for(chosen.copies),
    chosen.key_count == keys.size,
    layout.has_placed(keys, chosen)
  claim every i, key in keys {
    row_of(chosen, i) == placement(layout.owners, layout.racks, key, chosen.copies)
  }

  claim has_whole_rows(chosen)

  prove every i, key in keys {
    all_different(row_of(chosen, i)) and not row_of(chosen, i).has(blank)
  } by {
    placement_is_spread(layout, key, chosen.copies)
  }
}

proof fn suspects_have_every_move(
  before: Layout,
  after: Layout,
  keys: [u64],
  copies: Int,
  first_key: Int,
  was: Columns,
  now: Columns,
  indexes: [u32],
) {
  require has_slots(before.owners), has_slots(after.owners), picks.is_increasing(indexes)
  require every n, index in indexes {
    index < keys.size
      and row_of(was, n) == placement(before.owners, before.racks, keys[index], copies)
      and row_of(now, n) == placement(after.owners, after.racks, keys[index], copies)
  }

  require every i, key in keys {
    (any index in indexes { index == i })
      or placement(before.owners, before.racks, key, copies)
        == placement(after.owners, after.racks, key, copies)
  }

  decreases keys.size
  claim paired_rows(racks_in_plan(before, after), was, now, first_key, indexes)
    == planned(before, after, keys, copies, first_key)

  if keys.last() is some(key) {
    earlier = keys[..keys.size - 1]
    if indexes.size > 0 and indexes[indexes.size - 1] == earlier.size {
      suspects_have_every_move(
        before,
        after,
        earlier,
        copies,
        first_key,
        was,
        now,
        indexes[..indexes.size - 1],
      )
    } else {
      suspects_have_every_move(before, after, earlier, copies, first_key, was, now, indexes)
    }
  }
}

// `rows` has each key's shards in turn, and `marks` selects those that `theirs` doesn't have.
spec fn marks_unshared(
  marks: picks.Selection,
  rows: [u32],
  mine: Columns,
  theirs: Columns,
) -> Bool {
  rows.size == mine.key_count * mine.copies and every i in 0..mine.key_count {
    marks_row(marks, rows, i * mine.copies, row_of(mine, i), row_of(theirs, i))
  }
}

spec fn marks_row(
  marks: picks.Selection,
  rows: [u32],
  start: Int,
  mine: [Shard],
  theirs: [Shard],
) -> Bool {
  every number, shard in mine {
    marks.has(start + number) == not theirs.has(shard)
      and (theirs.has(shard) or rows.get(start + number) == shard)
  }
}

proof fn unshared_are_marked(
  mine: Columns,
  theirs: Columns,
  blanked: Columns,
  rows: [u32],
  marks: picks.Selection,
) {
  require has_whole_rows(mine),
    has_whole_rows(theirs),
    theirs.has_shape(mine.key_count, mine.copies)
  require blanked.has_shape(mine.key_count, mine.copies), rows.size == mine.key_count * mine.copies
  require every number in 0..mine.copies {
    blanked.lost_shared(mine, number, theirs, theirs.copies)
  }

  require every number in 0..mine.copies {
    every i in 0..mine.key_count { rows[i * mine.copies + number] == blanked.at(number, i) }
  }

  require every at, item in rows { marks.has(at) == (item != blank) }
  claim marks_unshared(marks, rows, mine, theirs)

  prove every i in 0..mine.key_count { mine.has_no_repeats(i) and theirs.has_no_repeats(i) } by {
    row_has_no_repeats(mine, i)
  }

  prove every i in 0..mine.key_count {
    every number, shard in row_of(mine, i) {
      shard != blank
        and blanked.at(number, i) == if row_of(theirs, i).has(shard) { blank } else { shard }
    }
  } by {
    row_has(theirs, i, shard)
  }
}

proof fn row_has_no_repeats(chosen: Columns, index: Int) {
  require all_different(row_of(chosen, index))
  claim chosen.has_no_repeats(index)
}

proof fn row_has(chosen: Columns, index: Int, shard: Shard) {
  claim row_of(chosen, index).has(shard)
    == any number in 0..chosen.copies { chosen.at(number, index) == shard }
}

proof fn row_keeps_unshared(
  marks: picks.Selection,
  rows: [u32],
  start: Int,
  mine: [Shard],
  theirs: [Shard],
) {
  require 0 <= start, start + mine.size <= rows.size, marks_row(marks, rows, start, mine, theirs)
  decreases mine.size
  claim marks.kept(rows[..start + mine.size]) == marks.kept(rows[..start]) + without(mine, theirs)

  if mine.size > 0 {
    row_keeps_unshared(marks, rows, start, mine[..mine.size - 1], theirs)
  }
}

proof fn row_keeps_index(
  marks: picks.Selection,
  rows: [u32],
  start: Int,
  mine: [Shard],
  theirs: [Shard],
  labels: [u32],
  index: u32,
) {
  require 0 <= start, start + mine.size <= labels.size, marks_row(marks, rows, start, mine, theirs)
  require every number in 0..mine.size { labels[start + number] == index }
  decreases mine.size
  claim marks.kept(labels[..start + mine.size])
    == marks.kept(labels[..start]) + without(mine, theirs).map(_ => index)

  if mine.size > 0 {
    row_keeps_index(marks, rows, start, mine[..mine.size - 1], theirs, labels, index)
  }
}

// A key leaves as many shards as it joins.
proof fn leaves_as_many_as_it_joins(was: [Shard], now: [Shard]) {
  require all_different(was), all_different(now)
  decreases was.size
  claim was.size - without(was, now).size == now.size - without(now, was).size

  if was.last() is some(last) {
    earlier = was[..was.size - 1]
    leaves_as_many_as_it_joins(earlier, now)
    choosing_uses_slots(now, earlier, last)
    is_there_once(now, last)
  }
}

proof fn is_there_once(shards: [Shard], shard: Shard) {
  require all_different(shards)
  decreases shards.size
  claim times_listed(shards, shard) == Int(shards.has(shard))

  if shards.size > 0 { is_there_once(shards[..shards.size - 1], shard) }
}

// `labels` has each key's index once for each of its copies.
proof fn lists_stay_in_step(
  was: Columns,
  now: Columns,
  first_key: Size,
  indexes: [u32],
  leaving: picks.Selection,
  was_rows: [u32],
  joining: picks.Selection,
  now_rows: [u32],
  labels: [u32],
) {
  require indexes.size <= was.key_count,
    now.has_shape(was.key_count, was.copies),
    labels.size == was_rows.size
  require has_whole_rows(was),
    has_whole_rows(now),
    every index in indexes { first_key + index < key_index_limit }
  require marks_unshared(leaving, was_rows, was, now), marks_unshared(joining, now_rows, now, was)
  require every number in 0..was.copies {
    every i, index in indexes { labels[i * was.copies + number] == index }
  }

  decreases indexes.size

  spec end = indexes.size * was.copies
  spec key_indexes = leaving.kept(labels[..end])
  spec from = leaving.kept(was_rows[..end])
  spec to = joining.kept(now_rows[..end])
  claim key_indexes.size == from.size
    and to.size == from.size
    and zipped(first_key, key_indexes, from, to) == moves_of_rows(was, now, first_key, indexes)
  claim every index in key_indexes { first_key + index < key_index_limit }

  if indexes.last() is some(index) {
    n = indexes.size - 1
    start = n * was.copies
    (had, has) = (row_of(was, n), row_of(now, n))
    lists_stay_in_step(
      was,
      now,
      first_key,
      indexes[..n],
      leaving,
      was_rows,
      joining,
      now_rows,
      labels,
    )
    prove every number in 0..was.copies { labels[n * was.copies + number] == indexes[n] }

    row_keeps_unshared(joining, now_rows, start, has, had)
    row_keeps_index(leaving, was_rows, start, had, has, labels, index)
    leaves_as_many_as_it_joins(had, has)
    zip_adds_key(
      first_key,
      leaving.kept(labels[..start]),
      leaving.kept(was_rows[..start]),
      joining.kept(now_rows[..start]),
      index,
      had,
      has,
    )
  }
}

proof fn zip_adds_key(
  first_key: Size,
  key_indexes: [u32],
  from: [Shard],
  to: [Shard],
  index: u32,
  was: [Shard],
  now: [Shard],
) {
  spec left = without(was, now)
  spec joined = without(now, was)

  require key_indexes.size == from.size,
    to.size == from.size,
    left.size == joined.size,
    first_key + index < key_index_limit

  claim zipped(first_key, key_indexes + left.map(_ => index), from + left, to + joined)
    == zipped(first_key, key_indexes, from, to) + moves_of_key(first_key + index, was, now)
}

pub spec fn times_left(moves: [Move], index: Int, shard: Shard) -> Int {
  moves.count(move => move.key_index == index and move.from == shard)
}

pub spec fn times_joined(moves: [Move], index: Int, shard: Shard) -> Int {
  moves.count(move => move.key_index == index and move.to == shard)
}

spec fn is_in_key_order(moves: [Move]) -> Bool {
  every later in 0..moves.size {
    every earlier in 0..later { moves[earlier].key_index <= moves[later].key_index }
  }
}

pub proof fn planned_moves_are_in_order(before: Layout, after: Layout, keys: [u64], copies: Int) {
  require has_slots(before.owners), has_slots(after.owners)
  decreases keys.size

  spec moves = planned(before, after, keys, copies, 0)
  claim every move in moves { move.key_index < keys.size }
  claim is_in_key_order(moves)

  if keys.size > 0 {
    planned_moves_are_in_order(before, after, keys[..keys.size - 1], copies)
  }
}

// Use the lemma above. This name only stays because it's public, so a user's proof may cite it.
pub proof fn planned_moves_are_sorted(before: Layout, after: Layout, keys: [u64], copies: Int) {
  require has_slots(before.owners), has_slots(after.owners)
  claim is_in_key_order(planned(before, after, keys, copies, 0))

  planned_moves_are_in_order(before, after, keys, copies)
}

pub proof fn planned_moves_are_needed(
  before: Layout,
  after: Layout,
  keys: [u64],
  copies: Int,
  index: Size,
  shard: Shard,
) {
  require before.has_room_for(copies), after.has_room_for(copies), index < keys.size
  decreases keys.size

  spec moves = planned(before, after, keys, copies, 0)
  spec was = placement(before.owners, before.racks, keys[index], copies)
  spec now = placement(after.owners, after.racks, keys[index], copies)
  claim times_left(moves, index, shard) == Int(was.has(shard) and not now.has(shard))
  claim times_joined(moves, index, shard) == Int(now.has(shard) and not was.has(shard))

  last = keys.size - 1
  earlier = planned(before, after, keys[..last], copies, 0)
  added = moves_of_key(
    last,
    placement(before.owners, before.racks, keys[last], copies),
    placement(after.owners, after.racks, keys[last], copies),
  )
  if index < last {
    planned_moves_are_needed(before, after, keys[..last], copies, index, shard)
  } else {
    planned_moves_are_in_order(before, after, keys[..last], copies)
    prove times_left(earlier, index, shard) == 0 and times_joined(earlier, index, shard) == 0
    placement_is_spread(before, keys[index], copies)
    placement_is_spread(after, keys[index], copies)
    leaves_as_many_as_it_joins(was, now)
    moves_are_counted(added, index, without(was, now), without(now, was), shard)
    is_left_once(was, now, shard)
  }

  pairing_keeps_moves(racks_in_plan(before, after), added, index, shard)
}

proof fn moves_are_counted(
  moves: [Move],
  index: Int,
  left: [Shard],
  joined: [Shard],
  shard: Shard,
) {
  require left.size == moves.size, joined.size == moves.size
  require every n, move in moves {
    move.key_index == index and move.from == left[n] and move.to == joined[n]
  }

  decreases moves.size
  claim times_left(moves, index, shard) == times_listed(left, shard)
  claim times_joined(moves, index, shard) == times_listed(joined, shard)

  n = moves.size - 1
  if n >= 0 {
    moves_are_counted(moves[..n], index, left[..n], joined[..n], shard)
  }
}

proof fn is_left_once(was: [Shard], now: [Shard], shard: Shard) {
  require all_different(was)
  decreases was.size
  claim times_listed(without(was, now), shard) == Int(was.has(shard) and not now.has(shard))

  if was.size > 0 { is_left_once(was[..was.size - 1], now, shard) }
}

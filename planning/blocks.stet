// Finds the moves of one block of keys, by comparing their shards' columns in the two layouts.

part of shards

// A block's moves, with a list for each field. The indexes count from `first_key`.
type BlockMoves { first_key: Size, key_indexes: List<u32>, from: List<Shard>, to: List<Shard> }
  claim @key_indexes.size == @from.size and @to.size == @from.size

// `slots` has the keys' first draws in the larger layout, and `chosen` has the shards that those
// give.
fn Change.moves_of_block(
  self,
  keys: [u64],
  first_key: Size,
  slots: Columns,
  chosen: Columns,
  indexing: Indexing<ChangeIndex>,
  edit scratch: Scratch,
) -> BlockMoves fails NeedsIndex {
  spec copies = chosen.copies
  proved require @has_room_for(copies), first_key + keys.size <= key_index_limit
  proved require slots.has_shape(keys.size, min(copies, max_draws)), chosen.key_count == keys.size
  proved require @larger.are_draws(keys, slots, slots.copies),
    @larger.has_drawn(keys, chosen, slots.copies, copies)
  proved require @can_use(indexing)
  claim succeeds or indexing.may_stop()
  claim if succeeds {
    result.listed() == planned(@before(), @after(), keys, copies, first_key)
  }

  indexes = @keys_that_may_move(slots, chosen)
  prove every i, key in keys {
    (any index in indexes { index == i }) or @stays(key, copies)
  } by {
    if @can_pass_over(slots, chosen, i, slots.copies) {
      passed_over_key_stays(self, key, slots, chosen, i)
    }
  }

  suspects = picks.picked(keys, indexes)
  var in_larger = chosen.picked(indexes)
  @larger.draw_further(
    suspects,
    slots.copies,
    indexing_of_larger(indexing),
    edit in_larger,
    edit scratch,
  )
  in_smaller = @place_in_smaller(
    suspects,
    slots.picked(indexes),
    chosen.copies,
    indexing_of_smaller(indexing),
    edit scratch,
  )
  proof rows_are_placements(@larger, suspects, in_larger)
  proof rows_are_placements(@smaller, suspects, in_smaller)
  (was, now) = if @is_growing { (in_smaller, in_larger) } else { (in_larger, in_smaller) }
  proof suspects_have_every_move(@before(), @after(), keys, copies, first_key, was, now, indexes)
  proof rows_are_paired(@racks(), was, now, first_key, indexes)
  prove if @rack_ids.is_empty() { joins_no_rack(@racks(), now) } by {
    new_layout_has_no_racks(@before(), @after(), suspects, now)
  }

  var moves = moves_between(was, now, first_key, indexes)
  if chosen.copies > 1 and not @rack_ids.is_empty() { @keep_within_racks(edit moves) }
  moves
}

// Those are the keys that drew a slot which changed, or that need more draws. If racks could make
// the layouts accept different draws, every slot counts as changed.
simd fn Change.keys_that_may_move(self, slots: Columns, chosen: Columns) -> List<u32> {
  proved require slots.key_count == chosen.key_count
  claim picks.is_increasing(result) and every index in result { index < chosen.key_count }
  claim every i in 0..chosen.key_count {
    (any index in result { index == i }) or @can_pass_over(slots, chosen, i, slots.copies)
  }

  simd512.enable()
  (first, end) = (@first_changed, @end_changed)
  shared = if @opens_same_shards(chosen.copies) { u32(@smaller.owners.size) } else { 0 }
  var suspects = picks.equal_to(chosen.column(chosen.copies - 1), blank)
  for draw in 0..slots.copies {
    invariant every i in 0..chosen.key_count {
      suspects.has(i) or @can_pass_over(slots, chosen, i, draw)
    }

    drawn = slots.column(draw)
    changed = picks.select(drawn.size, i => {
      ((first <= drawn[i]) & (drawn[i] < end)) | (drawn[i] >= shared)
    })

    suspects.add(changed)
  }

  suspects.indexes()
}

// `slots` has the keys' first draws in the larger layout. Only those past the smaller one's end are
// made again.
fn Change.place_in_smaller(
  self,
  keys: [u64],
  take slots: Columns,
  copies: Size,
  indexing: Indexing<Index>,
  edit scratch: Scratch,
) -> Columns fails NeedsIndex {
  proved require @has_room_for(copies), slots.has_shape(keys.size, min(copies, max_draws))
  proved require @larger.are_draws(keys, slots, slots.copies), @smaller.can_use(indexing)
  claim succeeds or indexing.may_stop()
  claim if succeeds {
    result.has_shape(keys.size, copies) and @smaller.has_placed(keys, result)
  }

  spec in_larger = slots
  for draw in 0..slots.copies {
    invariant slots.has_shape(keys.size, min(copies, max_draws))
      and @smaller.are_draws(keys, slots, draw)
    invariant every later in draw..slots.copies { slots.has_column_of(in_larger, later) }

    past_end = picks.at_least(slots.column(draw), u32(@smaller.owners.size)).indexes()
    var again = List<u32>.filled(past_end.size, 0)
    @smaller.draw_slots(picks.picked(keys, past_end), draw, edit again, edit scratch)
    picks.put_back(again, past_end, edit slots.column(draw))
    prove every index in past_end {
      slots.at(draw, index) == drawn_slot(keys[index], draw, @smaller.owners.size)
    }

    prove every i, key in keys {
      slots.at(draw, i) == drawn_slot(key, draw, @smaller.owners.size)
    } by {
      shared_slot_is_drawn_in_both(key, draw, @smaller.owners.size, @larger.owners.size)
    }
  }

  var chosen = Columns()
  @smaller.accept_first_slots(proof_only(keys), slots, copies, edit chosen)
  @smaller.draw_further(keys, slots.copies, indexing, edit chosen, edit scratch)
  chosen
}

// Pairs the shards that a key leaves with those that it joins, in order. There are as many of one
// as of the other, so the two lists stay in step.
fn moves_between(
  take was: Columns,
  take now: Columns,
  first_key: Size,
  indexes: [u32],
) -> BlockMoves {
  proved require was.key_count == indexes.size, now.has_shape(was.key_count, was.copies)
  proved require has_whole_rows(was),
    has_whole_rows(now),
    every index in indexes { first_key + index < key_index_limit }
  claim result.listed() == moves_of_rows(was, now, first_key, indexes)
  claim every index in result.key_indexes { result.first_key + index < key_index_limit }

  // Once the shards that a key keeps are blanked, just those that it leaves or joins remain.
  spec (had, has) = (was, now)
  columns.blank_shared(edit was, edit now)

  // Moves are in the keys' order, so each list is picked from columns that have been turned into a
  // row for each key. The three lists take turns with `rows`, to save memory.
  var rows = List<u32>.filled(was.key_count * was.copies, 0)
  now.interleave(edit rows)
  joining = picks.all_but(rows, blank)
  to = joining.of(rows)
  proof unshared_are_marked(has, had, now, rows, joining)
  spec now_rows = rows

  was.interleave(edit rows)
  leaving = picks.all_but(rows, blank)
  from = leaving.of(rows)
  proof unshared_are_marked(had, has, was, rows, leaving)
  spec was_rows = rows

  // With a key's index in place of each of its shards, `leaving` picks it once for each move. `was`
  // has the right shape for that, and isn't needed any more.
  var labels = take was
  labels.fill_columns(indexes)
  labels.interleave(edit rows)
  key_indexes = leaving.of(rows)
  proof lists_stay_in_step(had, has, first_key, indexes, leaving, was_rows, joining, now_rows, rows)
  BlockMoves { first_key, key_indexes, from, to }
}

// Plans the moves from one layout to another.

part of shards

// Moves one copy of the key that's at `key_index` in the list that the plan was made for.
pub data Move { key_index: Size, from: Shard, to: Shard }

// No move depends on another, since a key never goes to a shard that it was on, or leaves one that
// it will be on. They're in the keys' order, so a wave is spread over the shards as its keys are.
pub type Plan {
  pub readonly moves: List<Move>,
  pub readonly wave_limit: Int where it >= 1,
  pub readonly whole_keys: Bool,
  // With whole keys, where each wave starts in `moves`, and then where the last ends. Otherwise
  // it's empty, since the limit says where they start.
  wave_edges: List<Size>,
}
  claim if @whole_keys {
    are_whole_waves(@moves, @wave_edges, @wave_limit, @moves.size)
  }

Plan is Equal

// Without whole keys, that's the fewest waves that can hold the moves.
pub fn Plan.wave_count(self) -> Size {
  claim if not @whole_keys {
    (result - 1) * @wave_limit < @moves.size <= result * @wave_limit
  }

  claim @moves_in_waves(0) == 0 and @moves_in_waves(result) == @moves.size

  if @whole_keys { @wave_edges.size - 1 } else { @moves.size.ceil_div(@wave_limit) }
}

// Returns the moves of a wave. Waves are numbered from 0. With whole keys any may be short, and
// otherwise only the last.
pub fn Plan.wave(self, number: Int) -> [Move] {
  require 0 <= number < @wave_count()

  claim never panics
  claim 1 <= result.size <= @wave_limit
  claim result == @moves[@moves_in_waves(number)..@moves_in_waves(number + 1)]
  claim if not @whole_keys {
    result == @moves[number * @wave_limit..min((number + 1) * @wave_limit, @moves.size)]
  }

  if @whole_keys { return @moves[@wave_edges[number]..@wave_edges[number + 1]] }
  @moves[number * @wave_limit..].first_items(@wave_limit)
}

// Plans how to take the keys from their shards in this layout to their shards in `after`. A copy
// only moves if its shard no longer holds the key, so nothing moves when two copies just trade
// ranks. A key's moves stay within a rack where they can.
//
// With `whole_keys`, all of a key's moves are in one wave, so the plan is refused if some key has
// more moves than the limit. A limit of at least `copies` is always enough.
pub fn Layout.plan_moves(
  self,
  after: Layout,
  keys: [u64],
  copies: Int,
  wave_limit: Int,
  whole_keys: Bool = false,
) -> Plan fails Problem {
  claim succeeds
    == (wave_limit >= 1
      and 1 <= copies <= min(@active_shards, after.active_shards)
      and (not whole_keys or every_key_fits(planned(self, after, keys, copies, 0), wave_limit)))

  claim if succeeds {
    result.wave_limit == wave_limit and result.whole_keys == whole_keys
  }

  claim if succeeds {
    has_slots(@owners)
      and has_slots(after.owners)
      and result.moves == planned(self, after, keys, copies, 0)
  }

  if wave_limit < 1 { fail :wave_limit_too_low(wave_limit) }
  @check_copies(copies)
  after.check_copies(copies)

  moves = Change.between(self, after).moves(keys, copies, keys_in_stage)
  proof planned_moves_are_in_order(self, after, keys, copies)
  wave_edges = if whole_keys { edges_between_keys(moves, wave_limit) } else { [] }
  Plan { moves, wave_limit, whole_keys, wave_edges }
}

// Ends each wave at the limit, or else just before the key that the limit would split. So it only
// looks at a few moves for each wave.
fn edges_between_keys(moves: [Move], wave_limit: Int) -> List<Size> fails Problem {
  require wave_limit >= 1
  proved require is_in_key_order(moves)
  claim succeeds == every_key_fits(moves, wave_limit)
  claim if succeeds { are_whole_waves(moves, result, wave_limit, moves.size) }

  var edges: List<Size> = [0], start: Size = 0
  while moves.size - start > wave_limit {
    invariant are_whole_waves(moves, edges, wave_limit, start) and is_between_keys(moves, start)
    invariant every_key_fits(moves[..start], wave_limit)

    var end = start + wave_limit
    left_out = moves[end].key_index
    while end > start and moves[end - 1].key_index == left_out { end -= 1 }

    proof key_has_every_move_between(moves, end, start + wave_limit)
    if end == start { fail :wave_limit_too_low(wave_limit) }
    edges.push(end)
    start = end
  }

  if start < moves.size { edges.push(moves.size) }
  edges
}

// Nobody knows how many moves there are until they're found. They're found for this many keys at a
// time, and then copied into the plan, so that few are ever in memory twice.
const keys_in_stage = 1 << 24

// Two layouts, by their numbers of slots. Of the slots that they both have, only those from
// `first_changed` up to `end_changed` may have different owners.
type Change {
  smaller: read Layout,
  larger: read Layout,
  is_growing: Bool,
  first_changed: u32,
  end_changed: u32,
  // Whether each shard that they both have is in the same rack in both.
  keeps_racks: Bool,
  // Each shard's rack throughout the plan. It's empty if the new layout has no racks, since no move
  // can then stay within one.
  rack_ids: List<RackId>,
}
  claim @smaller.owners.size <= @larger.owners.size
  claim only_differ_in(@smaller.owners, @larger.owners, @first_changed, @end_changed)
  claim @knows_racks()

fn Change.between(before: Layout, after: Layout) -> Change {
  claim identical(result.before(), before) and identical(result.after(), after)
  claim min(result.smaller.active_shards, result.larger.active_shards)
    == min(before.active_shards, after.active_shards)

  is_growing = after.owners.size >= before.owners.size
  smaller = if is_growing { before } else { after }
  larger = if is_growing { after } else { before }

  (first, end) = changed_slots(smaller, larger)
  shared = min(before.racks.size, after.racks.size)
  Change {
    smaller,
    larger,
    is_growing,
    first_changed: u32(first),
    end_changed: u32(end),
    keeps_racks: before.rack_ids[..shared] == after.rack_ids[..shared],
    rack_ids: if after.has_racks() { after.rack_ids + before.rack_ids[shared..] } else { [] },
  }
}

// Returns the shortest range that has every slot whose owners differ, which may be empty.
fn changed_slots(smaller: Layout, larger: Layout) -> (Size, Size) {
  claim only_differ_in(smaller.owners, larger.owners, result.0, result.1)

  var first: Size = 0, end: Size = 0, at: Size = 0, other: Size = 0, other_start: Size = 0
  for number, run in smaller.runs {
    invariant at == run_start(smaller.runs, number) and first <= end <= at <= smaller.owners.size
    invariant other <= larger.runs.size
      and other_start == run_start(larger.runs, other)
      and other_start <= at
    invariant only_differ_in(smaller.owners[..at], larger.owners, first, end)

    run_end = at + run.slots
    while at < run_end {
      invariant run_start(smaller.runs, number) <= at <= run_end and first <= end <= at
      invariant other <= larger.runs.size
        and other_start == run_start(larger.runs, other)
        and other_start <= at
      invariant other == larger.runs.size or at <= other_start + larger.runs[other].slots

      other_run = larger.runs[other]
      other_end = other_start + other_run.slots
      next = min(run_end, other_end)

      if run.shard != other_run.shard {
        if end == 0 { first = at }
        end = next
      }

      if next == other_end { (other, other_start) = (other + 1, other_end) }
      at = next
    }
  }

  (first, end)
}

fn Change.moves(self, keys: [u64], copies: Size, stage_size: Size) -> List<Move> {
  require stage_size > 0
  proved require @has_room_for(copies)
  claim result == @planned(keys, copies, 0, keys.size)

  var moves = List<Move>(), count: Size = 0
  for start in 0..keys.size by stage_size {
    // The list may be longer than the moves that have been found so far, up to a limit.
    invariant count <= moves.size <= 8 * count
      and moves[..count] == @planned(keys, copies, 0, min(start, keys.size))

    count = @add_stage(keys, start, min(start + stage_size, keys.size), copies, edit moves, count)
  }

  guessed_far_too_many = moves.size > 2 * count
  moves.truncate(count)
  if guessed_far_too_many { moves.shrink_to_fit() }
  moves
}

// Writes the moves of the keys in `start..end` after the first `written`, and returns how many
// there are then.
fn Change.add_stage(
  self,
  keys: [u64],
  start: Size,
  end: Size,
  copies: Size,
  edit moves: List<Move>,
  written: Size,
) -> Size {
  proved require @has_room_for(copies), start < end <= keys.size
  proved require written <= moves.size, moves[..written] == @planned(keys, copies, 0, start)
  claim result <= moves.size and moves[..result] == @planned(keys, copies, 0, end)
  claim written <= result and moves.size <= max(old moves.size, 8 * result)

  stage = keys[start..end]
  size = batch_size(stage.size, copies)
  found = @moves_of_batches(stage, start, copies, size)

  spec edges = batch_edges(start, end, size)
  prove every number, batch in found {
    all_moves(batch.blocks) == @planned(keys, copies, edges[number], edges[number + 1])
  }

  prove every number, batch in found {
    @planned(keys, copies, 0, edges[number + 1])
      == @planned(keys, copies, 0, edges[number]) + all_moves(batch.blocks)
  } by {
    adjacent_key_ranges_join(self, keys, copies, 0, edges[number], edges[number + 1])
  }

  var bounds: List<Int> = [written], count = written
  for number, batch in found {
    invariant bounds.size == number + 1 and bounds[number] == count and written <= count
    invariant every n, bound in bounds { bound == @planned(keys, copies, 0, edges[n]).size }

    count += batch.blocks.sum(block => block.from.size)
    bounds.push(count)
  }

  make_room(edit moves, count, keys_done: end, key_count: keys.size)
  parallel.parts(edit moves, bounds, (number, edit part) => {
    invariant 0 <= bounds[number] <= moves.size
      and moves[..bounds[number]] == @planned(keys, copies, 0, edges[number])

    write_moves(found[number].blocks, edit part)
  })

  count
}

// Growing a list clears its new items on one core, while a new list's memory isn't touched until
// it's written. So the first moves that are found are used to guess how many there will be in all.
// The first keys may be nothing like the rest, so the guess is only trusted so far.
fn make_room(edit moves: List<Move>, count: Size, keys_done: Size, key_count: Size) {
  require 0 < keys_done <= key_count
  claim moves.size >= count and (old moves).is_prefix_of(moves)
  claim moves.size <= max(old moves.size, 8 * count)

  unwritten = Move { key_index: 0, from: 0, to: 0 }
  if moves.is_empty() {
    to_come = Int(i128(count) * i128(key_count - keys_done) / i128(keys_done))
    moves = List.filled(min(count + to_come + to_come / 16, 8 * count), unwritten)
  } else {
    moves.grow_to(count, unwritten)
  }
}

// A block's moves, with a list for each field. The indexes count from `first_key`.
type BlockMoves { first_key: Size, key_indexes: List<u32>, from: List<Shard>, to: List<Shard> }
  claim @key_indexes.size == @from.size and @to.size == @from.size

fn write_moves(blocks: [BlockMoves], edit moves: [Move]) {
  claim all_moves(blocks).is_prefix_of(moves)

  var at: Size = 0
  for number, block in blocks {
    invariant at <= moves.size and moves[..at] == all_moves(blocks[..number])

    edit part = moves[at..at + block.from.size]
    (key_indexes, to) = (block.key_indexes[..part.size], block.to[..part.size])
    for i, from in block.from {
      part[i] = Move { key_index: block.first_key + key_indexes[i], from, to: to[i] }
    }

    at += part.size
  }
}

// The moves of a batch's first `keys_done` keys.
type BatchMoves { blocks: List<BlockMoves> = [], keys_done: Size = 0, is_finished: Bool = false }

type Indexings { smaller: Indexing, larger: Indexing }

// Finds the moves of each batch of `size` keys.
fn Change.moves_of_batches(
  self,
  keys: [u64],
  first_key: Size,
  copies: Size,
  size: Size,
) -> List<BatchMoves> {
  require size > 0
  proved require @has_room_for(copies), first_key + keys.size <= 1 << 56
  claim result.size == keys.size.ceil_div(size)
  claim every number, batch in result {
    all_moves(batch.blocks) == planned(
      @before(),
      @after(),
      part_of(keys, number, size),
      copies,
      first_key + number * size,
    )
  }

  count = keys.size.ceil_div(size)
  at_first = Indexings { smaller: Indexing.at_first(count), larger: Indexing.at_first(count) }
  var found = parallel.filled_by(count, number => {
    @moves_of_batch(
      keys.chunk_up_to(number, size),
      first_key + number * size,
      copies,
      at_first,
      BatchMoves {},
    )
  })

  if found.all(batch => batch.is_finished) { return found }
  (smaller, larger) = parallel.both_complete(() => @smaller.index(), () => @larger.index())
  shared = Indexings { smaller: :shared(smaller), larger: :shared(larger) }
  found.parallel_each((number, edit batch) => {
    earlier = replace(edit batch, BatchMoves {})
    batch = @moves_of_batch(
      keys.chunk_up_to(number, size),
      first_key + number * size,
      copies,
      shared,
      earlier,
    )
  })

  found
}

// Goes on from where `batch` got to, until it's finished or needs an index.
//
// A draw that lands in a slot that both layouts have lands in the same one if there are fewer
// slots. So every key makes its first draws in the larger layout, and most need no more than that.
fn Change.moves_of_batch(
  self,
  keys: [u64],
  first_key: Size,
  copies: Size,
  indexing: Indexings,
  take batch: BatchMoves,
) -> BatchMoves {
  proved require @has_room_for(copies), first_key + keys.size <= 1 << 56, @can_use(indexing)
  proved require @has_found(keys, first_key, copies, batch)
  claim @has_found(keys, first_key, copies, result)
  claim result.is_finished or indexing.may_stop()

  var blocks = take batch.blocks, scratch = Scratch(), slots = Columns(), chosen = Columns()
  for start in batch.keys_done..keys.size by block_size(copies) {
    invariant all_moves(blocks)
      == planned(@before(), @after(), keys[..min(start, keys.size)], copies, first_key)

    block = keys[start..].first_items(block_size(copies))
    @larger.draw_first_slots(block, copies, edit slots, edit scratch)
    @larger.accept_first_slots(proof_only(block), slots, copies, edit chosen)
    moves = @moves_of_block(
      block,
      first_key + start,
      slots,
      chosen,
      indexing,
      edit scratch,
    ) catch NeedsIndex(_) {
      return BatchMoves { blocks, keys_done: start }
    }

    blocks.push(moves)
    proof plan_splits_at_any_key(
      @before(),
      @after(),
      keys[..start + block.size],
      copies,
      first_key,
      start,
    )
  }

  BatchMoves { blocks, keys_done: keys.size, is_finished: true }
}

// `slots` has the keys' first draws in the larger layout, and `chosen` has the shards that those
// give.
fn Change.moves_of_block(
  self,
  keys: [u64],
  first_key: Size,
  slots: Columns,
  chosen: Columns,
  indexing: Indexings,
  edit scratch: Scratch,
) -> BlockMoves fails NeedsIndex {
  spec copies = chosen.copies
  proved require @has_room_for(copies), first_key + keys.size <= 1 << 56
  proved require slots.has_shape(keys.size, min(copies, max_draws)), chosen.key_count == keys.size
  proved require @larger.are_draws(keys, slots, slots.copies),
    @larger.has_drawn(keys, chosen, slots.copies, copies)
  proved require @can_use(indexing)
  claim succeeds or indexing.may_stop()
  claim if succeeds {
    result.listed() == planned(@before(), @after(), keys, copies, first_key)
  }

  indexes = @keys_that_may_move(slots, chosen)
  prove every i, key in keys {
    (any index in indexes { index == i }) or @stays(key, copies)
  } by {
    if @can_pass_over(slots, chosen, i, slots.copies) {
      passed_over_key_stays(self, key, slots, chosen, i)
    }
  }

  suspects = picks.picked(keys, indexes)
  var in_larger = chosen.picked(indexes)
  @larger.draw_further(suspects, slots.copies, indexing.larger, edit in_larger, edit scratch)
  in_smaller = @place_in_smaller(
    suspects,
    slots.picked(indexes),
    chosen.copies,
    indexing.smaller,
    edit scratch,
  )
  proof rows_are_placements(@larger, suspects, in_larger)
  proof rows_are_placements(@smaller, suspects, in_smaller)
  (was, now) = if @is_growing { (in_smaller, in_larger) } else { (in_larger, in_smaller) }
  proof suspects_have_every_move(@before(), @after(), keys, copies, first_key, was, now, indexes)
  proof rows_are_paired(@racks(), was, now, first_key, indexes)
  prove if @rack_ids.is_empty() { joins_no_rack(@racks(), now) } by {
    new_layout_has_no_racks(@before(), @after(), suspects, now)
  }

  var moves = moves_between(was, now, first_key, indexes)
  if chosen.copies > 1 and not @rack_ids.is_empty() { @keep_within_racks(edit moves) }
  moves
}

// Those are the keys that drew a slot which changed, or that need more draws. If racks could make
// the layouts accept different draws, every slot counts as changed.
simd fn Change.keys_that_may_move(self, slots: Columns, chosen: Columns) -> List<u32> {
  proved require slots.key_count == chosen.key_count
  claim picks.is_increasing(result) and every index in result { index < chosen.key_count }
  claim every i in 0..chosen.key_count {
    (any index in result { index == i }) or @can_pass_over(slots, chosen, i, slots.copies)
  }

  simd512.enable()
  (first, end) = (@first_changed, @end_changed)
  shared = if @opens_same_shards(chosen.copies) { u32(@smaller.owners.size) } else { 0 }
  var suspects = picks.equal_to(chosen.column(chosen.copies - 1), blank)
  for draw in 0..slots.copies {
    invariant every i in 0..chosen.key_count {
      suspects.has(i) or @can_pass_over(slots, chosen, i, draw)
    }

    drawn = slots.column(draw)
    changed = picks.select(drawn.size, i => {
      ((first <= drawn[i]) & (drawn[i] < end)) | (drawn[i] >= shared)
    })

    suspects.add(changed)
  }

  suspects.indexes()
}

// Even with the same racks, a layout that has fewer of them active starts its rounds sooner.
fn Change.opens_same_shards(self, copies: Size) -> Bool {
  claim result == @opens_alike(copies)

  if copies > 1 and not @keeps_racks { return false }
  for number in 1..copies {
    if @smaller.rack_sizes.round_of(number) != @larger.rack_sizes.round_of(number) { return false }
  }

  true
}

// `slots` has the keys' first draws in the larger layout. Only those past the smaller one's end are
// made again.
fn Change.place_in_smaller(
  self,
  keys: [u64],
  take slots: Columns,
  copies: Size,
  indexing: Indexing,
  edit scratch: Scratch,
) -> Columns fails NeedsIndex {
  proved require @has_room_for(copies), slots.has_shape(keys.size, min(copies, max_draws))
  proved require @larger.are_draws(keys, slots, slots.copies), @smaller.can_use(indexing)
  claim succeeds or indexing.may_stop()
  claim if succeeds {
    result.has_shape(keys.size, copies) and @smaller.has_placed(keys, result)
  }

  spec in_larger = slots
  for draw in 0..slots.copies {
    invariant slots.has_shape(keys.size, min(copies, max_draws))
      and @smaller.are_draws(keys, slots, draw)
    invariant every later in draw..slots.copies { slots.has_column_of(in_larger, later) }

    past_end = picks.at_least(slots.column(draw), u32(@smaller.owners.size)).indexes()
    var again = List<u32>.filled(past_end.size, 0)
    @smaller.draw_slots(picks.picked(keys, past_end), draw, edit again, edit scratch)
    picks.put_back(again, past_end, edit slots.column(draw))
    prove every index in past_end {
      slots.at(draw, index) == drawn_slot(keys[index], draw, @smaller.owners.size)
    }

    prove every i, key in keys {
      slots.at(draw, i) == drawn_slot(key, draw, @smaller.owners.size)
    } by {
      shared_slot_is_drawn_in_both(key, draw, @smaller.owners.size, @larger.owners.size)
    }
  }

  var chosen = Columns()
  @smaller.accept_first_slots(proof_only(keys), slots, copies, edit chosen)
  @smaller.draw_further(keys, slots.copies, indexing, edit chosen, edit scratch)
  chosen
}

// Pairs the shards that a key leaves with those that it joins, in order. There are as many of one
// as of the other, so the two lists stay in step.
fn moves_between(
  take was: Columns,
  take now: Columns,
  first_key: Size,
  indexes: [u32],
) -> BlockMoves {
  proved require was.key_count == indexes.size, now.has_shape(was.key_count, was.copies)
  proved require has_whole_rows(was),
    has_whole_rows(now),
    every index in indexes { first_key + index < 1 << 56 }
  claim result.listed() == moves_of_rows(was, now, first_key, indexes)
  claim every index in result.key_indexes { result.first_key + index < 1 << 56 }

  spec (had, has) = (was, now)
  columns.blank_shared(edit was, edit now)
  var rows = List<u32>.filled(was.key_count * was.copies, 0)
  now.interleave(edit rows)
  joining = picks.all_but(rows, blank)
  to = joining.of(rows)
  proof unshared_are_marked(has, had, now, rows, joining)
  spec now_rows = rows

  was.interleave(edit rows)
  leaving = picks.all_but(rows, blank)
  from = leaving.of(rows)
  proof unshared_are_marked(had, has, was, rows, leaving)
  spec was_rows = rows

  for number in 0..was.copies {
    invariant every done in 0..number {
      every i, index in indexes { was.at(done, i) == index }
    }

    was.column(number).copy_from(indexes)
  }

  was.interleave(edit rows)
  key_indexes = leaving.of(rows)
  proof lists_stay_in_step(had, has, first_key, indexes, leaving, was_rows, joining, now_rows, rows)
  BlockMoves { first_key, key_indexes, from, to }
}

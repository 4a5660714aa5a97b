// Places many keys at once, on every core.

part of shards

// How many keys are worked on together. A block's working lists fit in one core's cache.
fn block_size(copies: Size) -> Size {
  claim result > 0

  if copies <= 4 { 8192 } else { 2048 }
}

// The shards of each of a list of keys.
pub type Placements {
  pub readonly copies: Int where it >= 1,
  // Each key's shards in turn, so the first key's are `shards[..copies]`.
  pub readonly shards: List<Shard>,
  // The layout's weights at the time, which the balance is measured against.
  weights: List<Size>,
  // Its racks, unless it had none.
  racks: List<Rack?> = [],
}
  claim @shards.size % @copies == 0

pub fn Placements.key_count(self) -> Size { @shards.size / @copies }

// Returns the shards of the key at `index`, with the first copy's shard first.
pub fn Placements.shards_of(self, index: Int) -> [Shard] {
  require 0 <= index < @key_count()

  @shards[index * @copies..(index + 1) * @copies]
}

// Gives each key the same shards as `place` does.
pub fn Layout.place_all(self, keys: [u64], copies: Int = 1) -> Placements fails Problem {
  claim succeeds == (1 <= copies <= @active_shards)
  claim if succeeds {
    result.copies == copies and result.weights == @weights and result.key_count() == keys.size
  }

  claim if succeeds {
    result.racks == @racks or (result.racks.is_empty() and has_no_racks(@racks))
  }

  claim if succeeds {
    every i, key in keys { @place(key, copies) == result.shards_of(i) }
  }

  claim if succeeds {
    has_slots(@owners) and every i, key in keys {
      result.shards_of(i) == placement(@owners, @racks, key, copies)
    }
  }

  // No two of a key's copies share a shard, and none is on a drained one.
  claim if succeeds {
    every i in 0..keys.size { @is_spread_over(result.shards_of(i), copies) }
  }

  claim if succeeds {
    every i in 0..keys.size { @is_spread_over_racks(result.shards_of(i)) }
  }

  @check_copies(copies)
  proof active_layout_has_slots(self)

  var shards = List<Shard>.filled(keys.size * copies, 0)
  size = batch_size(keys.size, copies)
  run_batches(
    keys,
    size,
    () => @index(),
    (indexing, edit keys_done) => {
      @place_batches(keys, copies, size, indexing, edit keys_done, edit shards)
    },
  )

  placements = Placements {
    copies,
    shards,
    weights: @weights,
    racks: if @has_racks() { @racks } else { [] },
  }

  // Each row is its key's placement, so it's spread as those are.
  proof rows_are_spread(self, keys, placements)
  placements
}

// One core takes a batch of blocks at a time, and uses the same working memory for them all.
fn batch_size(key_count: Size, copies: Size) -> Size {
  claim result > 0

  block_size(copies) * (key_count / block_size(copies) / 128).clamp(1, 64)
}

type Scratch { estimator: Estimator, seeds: List<u64> }

fn Scratch.new() -> Scratch { Scratch { estimator: Estimator(), seeds: [] } }

// Makes one of `run_batches`'s passes.
fn Layout.place_batches(
  self,
  keys: [u64],
  copies: Size,
  size: Size,
  indexing: Indexing<Index>,
  edit keys_done: [Size],
  edit shards: [Shard],
) {
  proved require @has_room_for(copies),
    @can_use(indexing),
    @has_batches(keys, copies, size, keys_done, shards)
  claim @has_batches(keys, copies, size, keys_done, shards)
  claim indexing.may_stop() or are_all_done(keys, size, keys_done)
  claim if are_all_done(keys, size, keys_done) { @has_rows(keys, copies, shards, keys.size) }

  parallel.each_index(keys_done.size, number => {
    invariant every earlier in 0..number {
      @has_batch(
        part_of(keys, earlier, size),
        copies,
        keys_done[earlier],
        part_of(shards, earlier, size * copies),
      ) and (indexing.may_stop() or keys_done[earlier] == part_of(keys, earlier, size).size)
    }

    batch = keys.chunk_up_to(number, size)
    prove batch == part_of(keys, number, size)
    edit rows = shards.chunk_up_to(number, size * copies)
    prove rows == part_of(old shards, number, size * copies)
    prove keys_done[number] == (old keys_done)[number]
    prove @has_batch(
      part_of(keys, number, size),
      copies,
      (old keys_done)[number],
      part_of(old shards, number, size * copies),
    )
    keys_done[number] = @place_batch(batch, keys_done[number], copies, indexing, edit rows)
  })

  proof if are_all_done(keys, size, keys_done) {
    batches_give_rows(self, keys, copies, size, keys_done, shards, keys_done.size)
  }
}

// Places the keys after the first `keys_done`, until it needs an index. Returns how many are done
// then.
fn Layout.place_batch(
  self,
  keys: [u64],
  keys_done: Size,
  copies: Size,
  indexing: Indexing<Index>,
  edit shards: [Shard],
) -> Size {
  require keys_done <= keys.size
  proved require @has_room_for(copies), @can_use(indexing), shards.size == keys.size * copies
  spec began_well = @has_batch(keys, copies, keys_done, old shards)
  claim if began_well { @has_batch(keys, copies, result, shards) }
  claim indexing.may_stop() or result == keys.size

  var scratch = Scratch(), slots = Columns(), chosen = Columns()
  for start in keys_done..keys.size by block_size(copies) {
    // The keys before this block have their shards, whether from this call or an earlier one.
    invariant if began_well { @has_rows(keys, copies, shards, min(start, keys.size)) }

    block = keys[start..].first_items(block_size(copies))
    @draw_first_slots(block, copies, edit slots, edit scratch)
    @accept_first_slots(proof_only(block), slots, copies, edit chosen)
    @draw_further(block, slots.copies, indexing, edit chosen, edit scratch) catch NeedsIndex(_) {
      return start
    }

    chosen.interleave(edit shards[start * copies..(start + block.size) * copies])
    proof block_gives_rows(
      self,
      block,
      chosen,
      shards[start * copies..(start + block.size) * copies],
    )
  }

  keys.size
}

// Makes the draws that every key needs, which is one for each copy.
fn Layout.draw_first_slots(
  self,
  keys: [u64],
  copies: Size,
  edit slots: Columns,
  edit scratch: Scratch,
) {
  proved require has_slots(@owners)
  claim slots.has_shape(keys.size, min(copies, max_draws)) and @are_draws(keys, slots, slots.copies)

  slots.reshape(keys.size, min(copies, max_draws))
  for draw in 0..slots.copies {
    @draw_slots(keys, draw, edit slots.column(draw), edit scratch)
  }
}

// Sets `chosen` to the shards that those draws give. It's blank where they were wasted.
fn Layout.accept_first_slots(
  self,
  keys: ProofOnly<List<u64>>,
  slots: Columns,
  copies: Size,
  edit chosen: Columns,
) {
  proved require @has_room_for(copies), slots.has_shape(keys.size, min(copies, max_draws))
  proved require @are_draws(keys, slots, slots.copies)
  claim chosen.has_shape(keys.size, copies) and @has_drawn(keys, chosen, slots.copies, copies)

  chosen.reshape(slots.key_count, copies)
  for draw in 0..slots.copies {
    // The columns before this one hold what `place` has chosen after as many draws.
    invariant chosen.has_shape(keys.size, copies) and @has_drawn(keys, chosen, draw, draw)

    picks.pick(@owners, slots.column(draw), edit chosen.column(draw))
    spec picked = chosen
    prove every i, key in keys {
      holds(picked, i, after_draws(@owners, @racks, key, copies, draw), draw)
        and picked.at(draw, i) == @drawn_shard(key, draw)
    }

    if draw > 0 and @has_racks() {
      var drawn = copy chosen.column(draw)
      @blank_crowded(chosen, draw, edit drawn)
      chosen.column(draw).copy_from(drawn)
    }

    prove every i, key in keys { @is_offer(key, copies, draw, chosen.at(draw, i)) } by {
      draw_is_offered(self, key, picked, i, draw, draw)
    }

    spec offered = chosen
    chosen.accept_column(draw)
    proof column_is_accepted(self, keys, offered, chosen, draw)
  }

  for number in slots.copies..copies {
    invariant chosen.has_shape(keys.size, copies) and @has_drawn(keys, chosen, slots.copies, number)

    chosen.column(number).fill(blank)
  }
}

// Fills in the blanks, from draw number `draw` on. Each draw is made for just the keys that need
// it.
fn Layout.draw_further(
  self,
  keys: [u64],
  draw: Size,
  indexing: Indexing<Index>,
  edit chosen: Columns,
  edit scratch: Scratch,
) fails NeedsIndex {
  proved require @has_room_for(chosen.copies), chosen.key_count == keys.size, 1 <= draw <= max_draws
  proved require @has_drawn(keys, chosen, draw, chosen.copies), @can_use(indexing)
  decreases max_draws - draw
  claim succeeds or indexing.may_stop()
  claim if succeeds {
    chosen.has_shape(keys.size, old chosen.copies) and @has_placed(keys, chosen)
  }

  prove every i, key in keys {
    if chosen.copies == 1 or chosen.at(chosen.copies - 1, i) != blank { @is_placed(key, chosen, i) }
  } by {
    full_row_is_placed(self, key, chosen, i, draw)
  }

  if chosen.copies == 1 { return }
  indexes = picks.equal_to(chosen.column(chosen.copies - 1), blank).indexes()
  if indexes.is_empty() { return }

  waiting = picks.picked(keys, indexes)
  var theirs = chosen.picked(indexes)
  if draw < max_draws {
    var slots = List<u32>.filled(waiting.size, 0), drawn = List<Shard>.filled(waiting.size, 0)
    @draw_slots(waiting, draw, edit slots, edit scratch)
    picks.pick(@owners, slots, edit drawn)
    if @has_racks() { @blank_crowded(theirs, theirs.copies - 1, edit drawn) }
    prove every i, key in waiting { @is_offer(key, theirs.copies, draw, drawn[i]) } by {
      draw_is_offered(self, key, theirs, i, draw, theirs.copies - 1)
    }

    spec (before, offers) = (theirs, drawn)
    theirs.accept(edit drawn)
    proof draw_is_accepted(self, waiting, before, offers, theirs, draw)
    @draw_further(waiting, draw + 1, indexing, edit theirs, edit scratch)
  } else {
    @top_up(waiting, indexing, edit theirs)
  }

  spec before_put_back = chosen
  chosen.put_back(theirs, indexes)
  proof all_are_put_back(self, keys, before_put_back, waiting, theirs, indexes, chosen)
}

fn Layout.draw_slots(self, keys: [u64], draw: Size, edit slots: [u32], edit scratch: Scratch) {
  proved require has_slots(@owners)
  claim slots.size == keys.size
    and every i, key in keys { slots[i] == drawn_slot(key, draw, @owners.size) }

  if draw == 0 {
    return lanes.find_slots(keys, @owners.size, edit slots, edit scratch.estimator)
  }

  scratch.seeds.grow_to(keys.size, 0)
  make_seeds(keys, draw, edit scratch.seeds[..keys.size])
  lanes.find_slots(scratch.seeds[..keys.size], @owners.size, edit slots, edit scratch.estimator)
}

simd fn make_seeds(keys: [u64], draw: Size, edit seeds: [u64]) {
  require seeds.size == keys.size, draw > 0
  claim every i, key in keys { seeds[i] == seed_of(key, draw) }

  simd512.enable()
  for i, key in keys { seeds[i] = seed_of(key, draw) }
}

// Says why a key that a plan passes over can't move.

part of shards

spec fn only_differ_in(smaller: [Shard], larger: [Shard], first: Int, end: Int) -> Bool {
  every slot, owner in smaller { first <= slot < end or larger.get(slot) == owner }
}

spec fn Change.before(self) -> Layout {
  if @is_growing { @smaller } else { @larger }
}

spec fn Change.after(self) -> Layout {
  if @is_growing { @larger } else { @smaller }
}

spec fn Change.racks(self) -> [Rack?] { racks_in_plan(@before(), @after()) }

spec fn Change.knows_racks(self) -> Bool {
  (if @keeps_racks {
    every shard in 0..min(@smaller.racks.size, @larger.racks.size) {
      rack_id(@smaller.racks, u32(shard)) == rack_id(@larger.racks, u32(shard))
    }
  })
    and if @rack_ids.is_empty() {
      has_no_racks(@after().racks)
    } else {
      are_ids_of(@rack_ids, @racks())
    }
}

spec fn Change.has_room_for(self, copies: Int) -> Bool {
  @smaller.has_room_for(copies) and @larger.has_room_for(copies)
}

// A key that's on the same shards in both layouts has the same ones open, of those that both have.
spec fn Change.opens_alike(self, copies: Int) -> Bool {
  (copies <= 1 or @keeps_racks) and every number in 1..copies {
    @smaller.rack_sizes.round(number) == @larger.rack_sizes.round(number)
  }
}

spec fn Change.stays(self, key: u64, copies: Int) -> Bool {
  @has_room_for(copies)
    and placement(@smaller.owners, @smaller.racks, key, copies)
      == placement(@larger.owners, @larger.racks, key, copies)
}

// The key at `index` has all its copies, and its first draws were of slots that didn't change.
spec fn Change.can_pass_over(
  self,
  slots: Columns,
  chosen: Columns,
  index: Int,
  draws: Int,
) -> Bool {
  chosen.at(chosen.copies - 1, index) != blank
    and (draws == 0 or @opens_alike(chosen.copies))
    and every draw in 0..draws { @is_unchanged(slots.at(draw, index)) }
}

spec fn Change.is_unchanged(self, slot: Int) -> Bool {
  slot < @smaller.owners.size and not (@first_changed <= slot < @end_changed)
}

proof fn shared_slot_is_drawn_in_both(
  key: u64,
  draw: Size,
  fewer: jump.SlotCount,
  more: jump.SlotCount,
) {
  require fewer <= more
  claim drawn_slot(key, draw, more) >= fewer
    or drawn_slot(key, draw, more) == drawn_slot(key, draw, fewer)

  jump.stays_or_lands_in_new_slot(seed_of(key, draw), 0, fewer, more)
}

proof fn passed_over_key_stays(
  change: Change,
  key: u64,
  slots: Columns,
  chosen: Columns,
  index: Int,
) {
  spec (copies, draws) = (chosen.copies, slots.copies)

  require change.has_room_for(copies),
    1 <= draws <= max_draws,
    change.can_pass_over(slots, chosen, index, draws)
  require every draw in 0..draws {
    slots.at(draw, index) == drawn_slot(key, draw, change.larger.owners.size)
  }

  require holds(
    chosen,
    index,
    after_draws(change.larger.owners, change.larger.racks, key, copies, draws),
    copies,
  )

  claim change.stays(key, copies)

  unchanged_draws_agree(change, key, copies, draws)
  enough_draws(change.larger.owners, change.larger.racks, key, copies, draws)
  enough_draws(change.smaller.owners, change.smaller.racks, key, copies, draws)
}

proof fn unchanged_draws_agree(change: Change, key: u64, copies: Int, draws: Size) {
  spec (smaller, larger) = (change.smaller.owners, change.larger.owners)

  require change.has_room_for(copies), change.opens_alike(copies), draws <= max_draws
  require every draw in 0..draws { change.is_unchanged(drawn_slot(key, draw, larger.size)) }
  decreases draws

  claim after_draws(smaller, change.smaller.racks, key, copies, draws)
    == after_draws(larger, change.larger.racks, key, copies, draws)

  if draws > 0 {
    unchanged_draws_agree(change, key, copies, draws - 1)
    shared_slot_is_drawn_in_both(key, draws - 1, smaller.size, larger.size)
    earlier = after_draws(smaller, change.smaller.racks, key, copies, draws - 1)
    shard = change.smaller.drawn_shard(key, draws - 1)
    if earlier.size < copies {
      draws_are_spread(change.smaller, key, copies, draws - 1)
      draws_are_spread(change.larger, key, copies, draws - 1)
      shard_is_open_in_both(change, earlier, shard, copies)
    }
  }
}

proof fn shard_is_open_in_both(change: Change, chosen: [Shard], shard: Shard, copies: Int) {
  spec (smaller, larger) = (change.smaller, change.larger)

  require change.opens_alike(copies), chosen.size < copies
  require smaller.can_extend(chosen), smaller.owners.has(shard)
  require larger.can_extend(chosen), larger.owners.has(shard)

  claim is_open(smaller.owners, smaller.racks, chosen, shard)
    == is_open(larger.owners, larger.racks, chosen, shard)

  open_shards_follow_rounds(smaller, chosen)
  open_shards_follow_rounds(larger, chosen)
  count_same(
    chosen,
    held => rack_id(smaller.racks, held) == rack_id(smaller.racks, shard),
    held => rack_id(larger.racks, held) == rack_id(larger.racks, shard),
  )
}

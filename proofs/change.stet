// Says why a key that a plan passes over can't move.

part of shards

spec fn only_differ_in(smaller: [Shard], larger: [Shard], first: Int, end: Int) -> Bool {
  every slot, owner in smaller { first <= slot < end or larger.get(slot) == owner }
}

spec fn Change.before(self) -> Layout {
  if @is_growing { @smaller } else { @larger }
}

spec fn Change.after(self) -> Layout {
  if @is_growing { @larger } else { @smaller }
}

spec fn Change.knows_racks(self) -> Bool {
  racks = racks_in_plan(@before(), @after())
  (if @keeps_racks {
    every shard in 0..min(@smaller.racks.size, @larger.racks.size) {
      rack_id(@smaller.racks, u32(shard)) == rack_id(@larger.racks, u32(shard))
    }
  })
    and if @rack_ids.is_empty() {
      has_no_racks(@after().racks)
    } else {
      are_ids_of(@rack_ids, racks)
    }
}

spec fn Change.has_room_for(self, copies: Int) -> Bool {
  @smaller.has_room_for(copies) and @larger.has_room_for(copies)
}

spec fn Change.stays(self, key: u64, copies: Int) -> Bool {
  @has_room_for(copies)
    and placement(@smaller.owners, @smaller.racks, key, copies)
      == placement(@larger.owners, @larger.racks, key, copies)
}

// The key at `index` has all its copies, and its first draws were of slots that didn't change.
spec fn Change.can_pass_over(
  self,
  slots: Columns,
  chosen: Columns,
  index: Int,
  draws: Int,
) -> Bool {
  chosen.at(chosen.copies - 1, index) != blank
    and every draw in 0..draws { @is_unchanged(slots.at(draw, index)) }
}

spec fn Change.is_unchanged(self, slot: Int) -> Bool {
  slot < @smaller.owners.size and not (@first_changed <= slot < @end_changed)
}

proof fn shared_slot_is_drawn_in_both(
  key: u64,
  draw: Size,
  fewer: jump.SlotCount,
  more: jump.SlotCount,
) {
  require fewer <= more
  claim drawn_slot(key, draw, more) >= fewer
    or drawn_slot(key, draw, more) == drawn_slot(key, draw, fewer)

  jump.stays_or_lands_in_new_slot(seed_of(key, draw), 0, fewer, more)
}

proof fn passed_over_key_stays(
  change: Change,
  key: u64,
  slots: Columns,
  chosen: Columns,
  index: Int,
) {
  spec (copies, draws) = (chosen.copies, slots.copies)

  require change.has_room_for(copies),
    1 <= draws <= max_draws,
    change.can_pass_over(slots, chosen, index, draws)
  require every draw in 0..draws {
    slots.at(draw, index) == drawn_slot(key, draw, change.larger.owners.size)
  }

  require holds(
    chosen,
    index,
    after_draws(change.larger.owners, change.larger.racks, key, copies, draws),
    copies,
  )

  claim change.stays(key, copies)

  unchanged_draws_agree(change, key, copies, draws)
  enough_draws(change.larger.owners, change.larger.racks, key, copies, draws)
  enough_draws(change.smaller.owners, change.smaller.racks, key, copies, draws)
}

proof fn unchanged_draws_agree(change: Change, key: u64, copies: Int, draws: Size) {
  spec (smaller, larger) = (change.smaller.owners, change.larger.owners)

  require change.has_room_for(copies), draws <= max_draws
  require every draw in 0..draws { change.is_unchanged(drawn_slot(key, draw, larger.size)) }
  decreases draws

  claim after_draws(smaller, change.smaller.racks, key, copies, draws)
    == after_draws(larger, change.larger.racks, key, copies, draws)

  if draws > 0 {
    unchanged_draws_agree(change, key, copies, draws - 1)
    shared_slot_is_drawn_in_both(key, draws - 1, smaller.size, larger.size)
  }
}

// Lemmas about where a key belongs.

part of shards

pub proof fn placement_is_spread(layout: Layout, key: u64, copies: Int) {
  require 1 <= copies <= layout.active_shards
  claim has_slots(layout.owners)
  claim layout.is_spread_over(placement(layout.owners, layout.racks, key, copies), copies)
  claim layout.is_spread_over_racks(placement(layout.owners, layout.racks, key, copies))
  claim placement(layout.owners, layout.racks, key, copies)[0]
    == layout.owners[jump.landing(key, 0, layout.owners.size)]

  drawn = after_draws(layout.owners, layout.racks, key, copies, max_draws)
  draws_are_spread(layout, key, copies, max_draws)
  top_up_is_spread(layout, key, drawn, copies)
}

proof fn active_layout_has_slots(layout: Layout) {
  require layout.active_shards > 0
  claim has_slots(layout.owners)
}

proof fn draws_are_spread(layout: Layout, key: u64, copies: Int, draws: Int) {
  require has_slots(layout.owners), 0 <= draws <= max_draws, copies >= 1
  decreases draws

  spec chosen = after_draws(layout.owners, layout.racks, key, copies, draws)
  claim layout.is_spread_over(chosen, chosen.size) and layout.is_spread_over_racks(chosen)
  claim if draws > 0 {
    chosen.size > 0 and chosen[0] == layout.owners[drawn_slot(key, 0, layout.owners.size)]
  }

  if draws > 0 {
    draws_are_spread(layout, key, copies, draws - 1)
    earlier = after_draws(layout.owners, layout.racks, key, copies, draws - 1)
    shard = layout.owners[drawn_slot(key, draws - 1, layout.owners.size)]
    if is_open(layout.owners, layout.racks, earlier, shard) {
      open_shard_keeps_racks_even(layout, earlier, shard)
    }
  }
}

proof fn top_up_is_spread(layout: Layout, key: u64, chosen: [Shard], copies: Int) {
  require has_slots(layout.owners), chosen.size <= copies <= layout.active_shards
  require layout.is_spread_over(chosen, chosen.size), layout.is_spread_over_racks(chosen)
  decreases copies - chosen.size

  spec all = topped_up(layout.owners, layout.racks, key, chosen, copies)
  claim layout.is_spread_over(all, copies) and chosen.is_prefix_of(all)
  claim layout.is_spread_over_racks(all)

  if copies > chosen.size {
    top_up_is_spread(layout, key, chosen, copies - 1)
    earlier = topped_up(layout.owners, layout.racks, key, chosen, copies - 1)
    last_resort_is_new(layout, key, earlier)
    open_shard_keeps_racks_even(
      layout,
      earlier,
      last_resort(layout.owners, layout.racks, key, earlier),
    )
  }
}

proof fn last_resort_is_new(layout: Layout, key: u64, chosen: [Shard]) {
  require has_slots(layout.owners), chosen.size < layout.active_shards

  spec shard = last_resort(layout.owners, layout.racks, key, chosen)
  claim not chosen.has(shard) and shard < layout.weights.size and layout.weights[shard] > 0
  claim is_open(layout.owners, layout.racks, chosen, shard)

  some_slot_is_open(layout, chosen)
}

proof fn some_slot_is_unused(layout: Layout, chosen: [Shard]) {
  require chosen.size < layout.active_shards
  claim unused_slots(layout.owners, chosen).size > 0

  if unused_slots(layout.owners, chosen).size == 0 { few_are_active(layout.weights, chosen) }
}

// If only the chosen shards have any weight, there are no more active shards than that.
proof fn few_are_active(weights: [Size], chosen: [Shard]) {
  require weights.size <= u32.max_value()
  require every shard, weight in weights { weight == 0 or chosen.has(u32(shard)) }
  decreases chosen.size
  claim weights.count(weight => weight > 0) <= chosen.size

  if chosen.last() is some(last) {
    rest = if last < weights.size { weights.with_item_at(last, 0) } else { weights }
    few_are_active(rest, chosen[..chosen.size - 1])
  }
}

proof fn unused_slots_add_up(layout: Layout, chosen: [Shard]) {
  require layout.is_spread_over(chosen, chosen.size)
  decreases chosen.size
  claim unused_slots(layout.owners, chosen).size
    == layout.owners.size - chosen.sum(shard => layout.weights.get(shard) else 0)

  if chosen.last() is some(last) { unused_slots_add_up(layout, chosen[..chosen.size - 1]) }
}

proof fn choosing_uses_slots(owners: [Shard], chosen: [Shard], shard: Shard) {
  require not chosen.has(shard)
  claim unused_slots(owners, chosen + [shard]).size
    == unused_slots(owners, chosen).size - slots_owned(owners, shard)
}

// A run's slots are either all used or all unused.
proof fn run_is_unused(owners: [Shard], chosen: [Shard], start: Int, run: Run) {
  require 0 <= start, start + run.slots <= owners.size
  require every slot in start..start + run.slots { owners[slot] == run.shard }

  spec before = unused_slots(owners[..start], chosen).size
  spec added = if chosen.has(run.shard) { 0 } else { run.slots }
  claim unused_slots(owners[..start + run.slots], chosen).size == before + added
  claim before + added <= unused_slots(owners, chosen).size
  claim every at in before..before + added { unused_slots(owners, chosen)[at] == run.shard }
}

// Once a key has all its copies, more draws change nothing.
proof fn enough_draws(owners: [Shard], racks: [Rack?], key: u64, copies: Int, draws: Int) {
  require has_slots(owners), 0 <= draws <= max_draws
  require after_draws(owners, racks, key, copies, draws).size == copies
  decreases max_draws - draws
  claim after_draws(owners, racks, key, copies, max_draws)
    == after_draws(owners, racks, key, copies, draws)
  claim placement(owners, racks, key, copies) == after_draws(owners, racks, key, copies, draws)

  if draws < max_draws { enough_draws(owners, racks, key, copies, draws + 1) }
}

pub proof fn placement_only_grows(
  owners: [Shard],
  racks: [Rack?],
  key: u64,
  fewer: Int,
  more: Int,
) {
  require has_slots(owners), 0 <= fewer <= more
  claim placement(owners, racks, key, fewer).is_prefix_of(placement(owners, racks, key, more))

  many = after_draws(owners, racks, key, more, max_draws)
  draws_only_grow(owners, racks, key, fewer, more, max_draws)
  top_up_only_grows(owners, racks, key, many, fewer, more)
}

proof fn draws_only_grow(
  owners: [Shard],
  racks: [Rack?],
  key: u64,
  fewer: Int,
  more: Int,
  draws: Int,
) {
  require has_slots(owners), 0 <= fewer <= more, 0 <= draws <= max_draws
  decreases draws

  spec few = after_draws(owners, racks, key, fewer, draws)
  spec many = after_draws(owners, racks, key, more, draws)
  claim few == many or (few.size == fewer and few.is_prefix_of(many))

  if draws > 0 { draws_only_grow(owners, racks, key, fewer, more, draws - 1) }
}

proof fn top_up_only_grows(
  owners: [Shard],
  racks: [Rack?],
  key: u64,
  chosen: [Shard],
  fewer: Int,
  more: Int,
) {
  require has_slots(owners), fewer <= more
  decreases more - fewer
  claim topped_up(owners, racks, key, chosen, fewer)
    .is_prefix_of(topped_up(owners, racks, key, chosen, more))

  if fewer < more {
    top_up_only_grows(owners, racks, key, chosen, fewer, more - 1)
  }
}

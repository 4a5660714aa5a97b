// Laws that span several calls. This file has no "pub module" line, so users can't import it.

import ./jump/jump
import ./shards { Layout, Move, Plan, Shard }

// Adding slots moves a key's first copy only into a new slot.
pub proof fn first_copy_stays_or_takes_new_slot(
  before: Layout,
  after: Layout,
  key: u64,
  copies: Int,
) {
  require before.owners.size > 0, before.owners.is_prefix_of(after.owners)

  spec slot = jump.landing(key, 0, after.owners.size)
  claim if before.place(key, copies) returns was and after.place(key, copies) returns now {
    now[0] == after.owners[slot] and (now[0] == was[0] or slot >= before.owners.size)
  }

  jump.stays_or_lands_in_new_slot(key, 0, before.owners.size, after.owners.size)
}

// A shard of weight 0 gets no copies.
pub proof fn drained_shard_gets_nothing(layout: Layout, shard: Shard, key: u64, copies: Int) {
  require shard < layout.weights.size, layout.weights[shard] == 0
  claim if layout.place(key, copies) returns chosen { not chosen.has(shard) }
}

// A layout that's saved and restored has the same weights, and places every key as before.
pub proof fn restored_layout_is_the_same(layout: Layout, key: u64, copies: Int) {
  claim Layout.restore_with_racks(layout.weights.size, layout.owners, layout.racks) succeeds
  claim if Layout.restore_with_racks(
    layout.weights.size, layout.owners, layout.racks,
  ) returns restored {
    restored.weights == layout.weights
      and restored.racks == layout.racks
      and restored.active_shards == layout.active_shards
  }

  claim if Layout.restore_with_racks(
    layout.weights.size, layout.owners, layout.racks,
  ) returns restored
      and layout.place(key, copies) returns was
      and restored.place(key, copies) returns now {
    now == was
  }
}

// So does one without racks that's restored from a save which has none.
pub proof fn old_save_is_the_same(layout: Layout, key: u64, copies: Int) {
  require shards.has_no_racks(layout.racks)
  claim Layout.restore(layout.weights.size, layout.owners) succeeds
  claim if Layout.restore(layout.weights.size, layout.owners) returns restored {
    restored.weights == layout.weights and restored.active_shards == layout.active_shards
  }

  claim if Layout.restore(layout.weights.size, layout.owners) returns restored
      and layout.place(key, copies) returns was
      and restored.place(key, copies) returns now {
    now == was
  }
}

// Asking for more copies keeps the shards that a key already had.
pub proof fn more_copies_keep_earlier_ones(layout: Layout, key: u64, fewer: Int, more: Int) {
  require fewer <= more
  claim if layout.place(key, fewer) returns few and layout.place(key, more) returns many {
    few.is_prefix_of(many)
  }

  if layout.owners.size > 0 and fewer >= 0 {
    shards.placement_only_grows(layout.owners, layout.racks, key, fewer, more)
  }
}

// Racks never affect the first copy.
pub proof fn first_copy_ignores_racks(a: Layout, b: Layout, key: u64, copies: Int) {
  require a.owners == b.owners
  claim if a.place(key, copies) returns in_a and b.place(key, copies) returns in_b {
    in_a[0] == in_b[0]
  }
}

// With enough racks, no two copies share one. `examples` has an active shard from each of those
// racks.
pub proof fn copies_have_racks_to_themselves(
  layout: Layout,
  key: u64,
  copies: Int,
  examples: [Shard],
) {
  require examples.size >= copies, shards.are_in_different_racks(layout.racks, examples)
  require every shard in examples { shard < layout.weights.size and layout.weights[shard] > 0 }
  claim if layout.place(key, copies) returns chosen {
    shards.are_in_different_racks(layout.racks, chosen)
  }

  if 1 <= copies <= layout.active_shards {
    shards.placement_is_spread(layout, key, copies)
    shards.enough_racks(
      layout,
      shards.placement(layout.owners, layout.racks, key, copies),
      examples,
    )
  }
}

// When a shard is added, no first copy moves between the shards that were already there.
pub fn add_and_place(edit layout: Layout, weight: Int, key: u64, copies: Int) -> Bool {
  claim if succeeds { result }

  was = layout.place(key, copies)[0]
  spec slots_before = layout.owners.size
  added = layout.add_shard(weight)
  proof jump.stays_or_lands_in_new_slot(key, 0, slots_before, layout.owners.size)
  now = layout.place(key, copies)[0]
  now == was or now == added
}

// When a shard's weight rises, a first copy can only move to that shard.
pub fn grow_and_place(
  edit layout: Layout,
  shard: Shard,
  weight: Int,
  key: u64,
  copies: Int,
) -> Bool {
  require shard < layout.weights.size, weight >= layout.weights[shard]
  claim if succeeds { result }

  was = layout.place(key, copies)[0]
  spec slots_before = layout.owners.size
  layout.set_weight(shard, weight)
  proof jump.stays_or_lands_in_new_slot(key, 0, slots_before, layout.owners.size)
  now = layout.place(key, copies)[0]
  now == was or now == shard
}

// Undoing a layout's latest growth restores its slots, and so puts every key back where it was.
pub fn grow_and_undo(edit layout: Layout, shard: Shard, weight: Int) {
  require shard < layout.weights.size, weight >= layout.weights[shard]
  claim if succeeds { layout.owners == old layout.owners }

  before = layout.weights[shard]
  layout.set_weight(shard, weight)
  layout.set_weight(shard, before)
}

// Adding slots moves a first copy that was placed in bulk only into a new slot.
pub proof fn first_copy_in_bulk_stays_or_takes_new_slot(
  before: Layout,
  after: Layout,
  keys: [u64],
  copies: Int,
  index: Size,
) {
  require before.owners.size > 0, before.owners.is_prefix_of(after.owners), index < keys.size

  spec slot = jump.landing(keys[index], 0, after.owners.size)
  claim if before.place_all(keys, copies) returns was
      and after.place_all(keys, copies) returns now {
    first = now.shards_of(index)[0]
    first == after.owners[slot] and (first == was.shards_of(index)[0] or slot >= before.owners.size)
  }

  jump.stays_or_lands_in_new_slot(keys[index], 0, before.owners.size, after.owners.size)
}

// A plan takes a key off each shard that no longer holds it, and onto each that newly does, once.
// It has no other move for that key. So the key ends up on exactly its new shards, no copy moves
// that could have stayed, and no move depends on another.
pub proof fn plan_makes_just_the_needed_moves(
  before: Layout,
  after: Layout,
  keys: [u64],
  copies: Int,
  wave_limit: Int,
  index: Size,
  shard: Shard,
) {
  require index < keys.size
  claim if before.plan_moves(after, keys, copies, wave_limit) returns plan {
    held = before.place(keys[index], copies).has(shard)
    holds = after.place(keys[index], copies).has(shard)
    plan.moves.count(move => move.key_index == index and move.from == shard)
        == Int(held and not holds)
      and plan.moves.count(move => move.key_index == index and move.to == shard)
        == Int(holds and not held)
  }

  if 1 <= copies <= min(before.active_shards, after.active_shards) {
    shards.placement_is_spread(before, keys[index], copies)
    shards.placement_is_spread(after, keys[index], copies)
    shards.planned_moves_are_needed(before, after, keys, copies, index, shard)
  }
}

// Whichever of a plan's moves have been made, the rack that `shard` is in holds no more of a key's
// copies than it does before the plan or after it.
pub proof fn no_rack_fills_up_during_a_plan(
  before: Layout,
  after: Layout,
  keys: [u64],
  copies: Int,
  wave_limit: Int,
  made: [Move],
  index: Size,
  shard: Shard,
) {
  require index < keys.size

  spec racks = shards.racks_in_plan(before, after)
  claim if before.plan_moves(after, keys, copies, wave_limit) returns plan {
    at_start = shards.held_in_rack(racks, before.place(keys[index], copies), shard)
    at_end = shards.held_in_rack(racks, after.place(keys[index], copies), shard)
    done = plan.moves.filter(move => move.key_index == index).filter(move => made.has(move))
    at_start + shards.gained_by_rack(racks, done, shard) <= max(at_start, at_end)
  }

  if 1 <= copies <= min(before.active_shards, after.active_shards) {
    shards.planned_moves_spare_racks(before, after, keys, copies, made, index, shard)
  }
}

// Each of a plan's moves is for one of the keys, and they're in the keys' order.
pub proof fn plan_is_in_order(
  before: Layout,
  after: Layout,
  keys: [u64],
  copies: Int,
  wave_limit: Int,
) {
  claim if before.plan_moves(after, keys, copies, wave_limit) returns plan {
    (every move in plan.moves { move.key_index < keys.size })
      and every n in 1..plan.moves.size { plan.moves[n - 1].key_index <= plan.moves[n].key_index }
  }

  if before.owners.size > 0 and after.owners.size > 0 {
    shards.planned_moves_are_in_order(before, after, keys, copies)
  }
}

// Without racks, a key is placed as it was before there were any.
pub proof fn placement_without_racks_is_unchanged(layout: Layout, key: u64, copies: Int) {
  require shards.has_no_racks(layout.racks), layout.owners.size > 0
  claim if layout.place(key, copies) returns chosen {
    chosen == shards.plain_placement(layout.owners, key, copies)
  }

  if 1 <= copies <= layout.active_shards { shards.placement_is_plain(layout, key, copies) }
}

// So is a plan made.
pub proof fn plan_without_racks_is_unchanged(
  before: Layout,
  after: Layout,
  keys: [u64],
  copies: Int,
  wave_limit: Int,
) {
  require shards.has_no_racks(before.racks), before.owners.size > 0
  require shards.has_no_racks(after.racks), after.owners.size > 0
  claim if before.plan_moves(after, keys, copies, wave_limit) returns plan {
    plan.moves == shards.plainly_planned(before.owners, after.owners, keys, copies)
  }

  if 1 <= copies <= min(before.active_shards, after.active_shards) {
    shards.plan_is_plain(before, after, keys, copies)
  }
}

// Going through the waves makes each of a plan's moves once.
pub fn moves_of_all_waves(plan: Plan) -> List<Move> {
  claim result == plan.moves

  var made = List<Move>()
  for number in 0..plan.wave_count() { made.extend(plan.wave(number)) }

  made
}

// Asking for whole keys changes only where the waves end.
pub proof fn whole_keys_keep_the_moves(
  before: Layout,
  after: Layout,
  keys: [u64],
  copies: Int,
  wave_limit: Int,
) {
  claim if before.plan_moves(after, keys, copies, wave_limit, whole_keys: true) returns whole {
    before.plan_moves(after, keys, copies, wave_limit) returns plain and whole.moves == plain.moves
  }
}

// With whole keys, after any wave, the keys up to its last are on exactly their new shards, and the
// rest are on exactly their old ones.
pub proof fn no_key_is_half_moved_at_a_pause(
  before: Layout,
  after: Layout,
  keys: [u64],
  copies: Int,
  wave_limit: Int,
  number: Size,
  index: Size,
  shard: Shard,
) {
  require index < keys.size
  claim if before.plan_moves(after, keys, copies, wave_limit, whole_keys: true) returns plan
      and number < plan.wave_count() {
    wave = plan.wave(number)
    is_done = index <= wave[wave.size - 1].key_index
    made = plan.moves[..plan.moves_in_waves(number + 1)]
    held = before.place(keys[index], copies).has(shard)
    holds = after.place(keys[index], copies).has(shard)
    Int(held) - shards.times_left(made, index, shard) + shards.times_joined(made, index, shard)
      == Int(if is_done { holds } else { held })
  }

  if 1 <= copies <= min(before.active_shards, after.active_shards) {
    shards.planned_moves_are_needed(before, after, keys, copies, index, shard)
    shards.planned_moves_are_in_order(before, after, keys, copies)
    shards.pause_has_all_or_none(shards.planned(before, after, keys, copies, 0), index, shard)
  }
}

// With whole keys, a wave only ends if it has no room for all of the next key's moves.
pub proof fn wave_takes_every_key_that_fits(plan: Plan, number: Size) {
  require plan.whole_keys, number + 1 < plan.wave_count()
  claim plan.wave(number).size + shards.move_count(plan.moves, plan.wave(number + 1)[0].key_index)
    > plan.wave_limit
}

// A wave limit of at least the number of copies is always enough for whole keys.
pub fn plan_with_room_for_all_copies(
  before: Layout,
  after: Layout,
  keys: [u64],
  copies: Int,
  wave_limit: Int,
) {
  require 1 <= copies <= min(before.active_shards, after.active_shards), wave_limit >= copies
  claim succeeds

  proof shards.no_key_has_more_moves_than_copies(before, after, keys, copies)
  _ = before.plan_moves(after, keys, copies, wave_limit, whole_keys: true)
}

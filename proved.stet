// Laws that span several calls. This file has no "pub module" line, so users can't import it.

import ./jump/jump
import ./shards { Layout, Move, Plan, Shard }

// Adding slots moves a key's first copy only into a new slot.
pub proof fn first_copy_stays_or_takes_new_slot(
  before: Layout,
  after: Layout,
  key: u64,
  copies: Int,
) {
  require before.owners.size > 0, before.owners.is_prefix_of(after.owners)

  spec slot = jump.landing(key, 0, after.owners.size)
  claim if before.place(key, copies) returns was and after.place(key, copies) returns now {
    now[0] == after.owners[slot] and (now[0] == was[0] or slot >= before.owners.size)
  }

  jump.stays_or_lands_in_new_slot(key, 0, before.owners.size, after.owners.size)
}

// When a shard is added, no first copy moves between the shards that were already there.
pub fn add_and_place(edit layout: Layout, weight: Int, key: u64, copies: Int) -> Bool {
  claim if succeeds { result }

  was = layout.place(key, copies)[0]
  spec slots_before = layout.owners.size
  added = layout.add_shard(weight)
  proof jump.stays_or_lands_in_new_slot(key, 0, slots_before, layout.owners.size)
  now = layout.place(key, copies)[0]
  now == was or now == added
}

// When a shard's weight rises, a first copy can only move to that shard.
pub fn grow_and_place(
  edit layout: Layout,
  shard: Shard,
  weight: Int,
  key: u64,
  copies: Int,
) -> Bool {
  require shard < layout.weights.size, weight >= layout.weights[shard]
  claim if succeeds { result }

  was = layout.place(key, copies)[0]
  spec slots_before = layout.owners.size
  layout.set_weight(shard, weight)
  proof jump.stays_or_lands_in_new_slot(key, 0, slots_before, layout.owners.size)
  now = layout.place(key, copies)[0]
  now == was or now == shard
}

// Going through the waves makes each of a plan's moves once.
pub fn moves_of_all_waves(plan: Plan) -> List<Move> {
  claim result == plan.moves

  var made = List<Move>()
  for number in 0..plan.wave_count() { made.extend(plan.wave(number)) }

  made
}

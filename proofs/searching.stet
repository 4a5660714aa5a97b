// Says what a search keeps for a key, and why its shards' groups have just the used slots.

part of shards

spec fn Layout.marks(self, is_chosen: [Bool], chosen: [Shard]) -> Bool {
  is_chosen.size == @weights.size
    and every shard, is_marked in is_chosen { is_marked == chosen.has(u32(shard)) }
}

spec fn Layout.are_groups_of(self, groups: [read Group], chosen: [Shard]) -> Bool {
  groups.size == chosen.size and every n, shard in chosen {
    @is_group(groups[n].runs, id_on_its_own(shard), @owners.size)
  }
}

// It has the first few of the chosen shards, and their groups.
spec fn MarkedShards.is_start_of(self, layout: Layout, chosen: [Shard]) -> Bool {
  @shards.is_prefix_of(chosen) and layout.are_groups_of(@groups, @shards)
}

spec fn Layout.unused_before(self, chosen: [Shard], slot: Int) -> Int {
  require 0 <= slot <= @owners.size

  unused_slots(@owners[..slot], chosen).size
}

proof fn groups_count_used_slots(layout: Layout, chosen: [Shard], groups: [read Group], slot: Int) {
  require layout.can_extend(chosen), layout.rack_sizes.shards_with_racks == 0
  require layout.are_groups_of(groups, chosen), 0 <= slot <= layout.owners.size
  claim groups.sum(group => slots_until(group.runs, slot))
    == slot - layout.unused_before(chosen, slot)

  group_ids = chosen.map(shard => id_on_its_own(shard))
  groups_count_closed_slots(layout, chosen, group_ids, groups)
  unused_shards_are_open(layout, chosen)
}

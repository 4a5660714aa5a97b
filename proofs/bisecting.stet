// Says why a key's closed groups have just the closed slots.

part of shards

// The group that's closed because the key is on `shard`.
spec fn Layout.closed_by(self, chosen: [Shard], shard: Shard) -> GroupId {
  is_ahead = held_in_rack(@racks, chosen, shard) > @rack_sizes.round(chosen.size)
  if is_ahead { rack_id(@racks, shard) } else { id_on_its_own(shard) }
}

// These are the groups that the first `count` chosen shards close, once each.
spec fn Layout.are_closed_groups(self, group_ids: [GroupId], chosen: [Shard], count: Int) -> Bool {
  count <= chosen.size
    and (every later in 0..group_ids.size {
      every earlier in 0..later { group_ids[earlier] != group_ids[later] }
    })
    and (every group_id in group_ids {
      any n in 0..count { group_id == @closed_by(chosen, chosen[n]) }
    })
    and every n in 0..count { group_ids.has(@closed_by(chosen, chosen[n])) }
}

proof fn closed_shard_is_in_one_group(
  layout: Layout,
  chosen: [Shard],
  group_ids: [GroupId],
  shard: Shard,
) {
  require layout.can_extend(chosen),
    layout.are_closed_groups(group_ids, chosen, chosen.size),
    layout.owners.has(shard)
  claim group_ids.count(group_id => is_in_group(layout.racks, shard, group_id))
    == Int(not is_open(layout.owners, layout.racks, chosen, shard))

  racks = layout.racks
  open_shards_follow_rounds(layout, chosen)
  group = layout.closed_by(chosen, shard)
  prove every held in chosen {
    if rack_id(racks, held) == rack_id(racks, shard) {
      held_in_rack(racks, chosen, held) == held_in_rack(racks, chosen, shard)
    }
  }

  prove group_ids.has(group) == not is_open(layout.owners, racks, chosen, shard)
}

proof fn slot_is_in_groups(layout: Layout, group_ids: [GroupId], slot: Int) {
  require 0 <= slot < layout.owners.size
  decreases group_ids.size
  claim group_ids.sum(group_id => layout.slots_in_group(group_id, slot + 1))
    == group_ids.sum(group_id => layout.slots_in_group(group_id, slot))
      + group_ids.count(group_id => is_in_group(layout.racks, layout.owners[slot], group_id))

  if group_ids.size > 0 {
    slot_is_in_groups(layout, group_ids[..group_ids.size - 1], slot)
  }
}

proof fn closed_slots_add_up(layout: Layout, chosen: [Shard], group_ids: [GroupId], slot: Int) {
  require layout.can_extend(chosen),
    layout.are_closed_groups(group_ids, chosen, chosen.size),
    0 <= slot <= layout.owners.size
  decreases slot
  claim group_ids.sum(group_id => layout.slots_in_group(group_id, slot))
    == slot - open_among(layout.owners, layout.racks, chosen, slot).size

  if slot > 0 {
    closed_slots_add_up(layout, chosen, group_ids, slot - 1)
    slot_is_in_groups(layout, group_ids, slot - 1)
    closed_shard_is_in_one_group(layout, chosen, group_ids, layout.owners[slot - 1])
  }
}

proof fn groups_count_closed_slots(
  layout: Layout,
  chosen: [Shard],
  group_ids: [GroupId],
  groups: [read Group],
) {
  require layout.can_extend(chosen), layout.are_closed_groups(group_ids, chosen, chosen.size)
  require groups.size == group_ids.size,
    every n, group_id in group_ids {
      layout.is_group(groups[n].runs, group_id, layout.owners.size)
    }

  claim every slot in 0..=layout.owners.size {
    groups.sum(group => slots_until(group.runs, slot))
      == slot - open_among(layout.owners, layout.racks, chosen, slot).size
  } by {
    closed_slots_add_up(layout, chosen, group_ids, slot)
  }
}

// Says why a key's closed groups have just the closed slots.

part of shards

// The group that's closed because the key is on `shard`.
spec fn Layout.closed_by(self, chosen: [Shard], shard: Shard) -> Int {
  is_ahead = held_in_rack(@racks, chosen, shard) > @rack_sizes.round(chosen.size)
  if is_ahead { rack_id(@racks, shard) } else { -1 - shard }
}

// These are the groups that the first `count` chosen shards close, once each.
spec fn Layout.are_closed_groups(self, ids: [Int], chosen: [Shard], count: Int) -> Bool {
  count <= chosen.size
    and (every later in 0..ids.size {
      every earlier in 0..later { ids[earlier] != ids[later] }
    })
    and (every id in ids {
      any n in 0..count { id == @closed_by(chosen, chosen[n]) }
    })
    and every n in 0..count { ids.has(@closed_by(chosen, chosen[n])) }
}

proof fn closed_shard_is_in_one_group(layout: Layout, chosen: [Shard], ids: [Int], shard: Shard) {
  require layout.can_extend(chosen),
    layout.are_closed_groups(ids, chosen, chosen.size),
    layout.owners.has(shard)
  claim ids.count(id => is_in_group(layout.racks, shard, id))
    == Int(not is_open(layout.owners, layout.racks, chosen, shard))

  racks = layout.racks
  open_shards_follow_rounds(layout, chosen)
  group = layout.closed_by(chosen, shard)
  prove every held in chosen {
    if rack_id(racks, held) == rack_id(racks, shard) {
      held_in_rack(racks, chosen, held) == held_in_rack(racks, chosen, shard)
    }
  }

  prove ids.has(group) == not is_open(layout.owners, racks, chosen, shard)
}

proof fn slot_is_in_groups(layout: Layout, ids: [Int], slot: Int) {
  require 0 <= slot < layout.owners.size
  decreases ids.size
  claim ids.sum(id => layout.slots_in_group(id, slot + 1))
    == ids.sum(id => layout.slots_in_group(id, slot))
      + ids.count(id => is_in_group(layout.racks, layout.owners[slot], id))

  if ids.size > 0 { slot_is_in_groups(layout, ids[..ids.size - 1], slot) }
}

proof fn closed_slots_add_up(layout: Layout, chosen: [Shard], ids: [Int], slot: Int) {
  require layout.can_extend(chosen),
    layout.are_closed_groups(ids, chosen, chosen.size),
    0 <= slot <= layout.owners.size
  decreases slot
  claim ids.sum(id => layout.slots_in_group(id, slot))
    == slot - open_among(layout.owners, layout.racks, chosen, slot).size

  if slot > 0 {
    closed_slots_add_up(layout, chosen, ids, slot - 1)
    slot_is_in_groups(layout, ids, slot - 1)
    closed_shard_is_in_one_group(layout, chosen, ids, layout.owners[slot - 1])
  }
}

proof fn groups_count_closed_slots(
  layout: Layout,
  chosen: [Shard],
  ids: [Int],
  groups: [read Group],
) {
  require layout.can_extend(chosen), layout.are_closed_groups(ids, chosen, chosen.size)
  require groups.size == ids.size,
    every n, id in ids { layout.is_group(groups[n].runs, id, layout.owners.size) }
  claim every slot in 0..=layout.owners.size {
    groups.sum(group => slots_until(group.runs, slot))
      == slot - open_among(layout.owners, layout.racks, chosen, slot).size
  } by {
    closed_slots_add_up(layout, chosen, ids, slot)
  }
}

// Says what an index of racks holds, and why its closed groups have just the closed slots.

part of shards

spec fn is_in_group(racks: [Rack?], shard: Shard, id: Int) -> Bool {
  id == rack_id(racks, shard) or id == -1 - shard
}

spec fn slots_until(runs: [GroupRun], number: Int) -> Int {
  last = runs.last() else return 0
  if last.number < number { last.slots_so_far } else { slots_until(runs[..runs.size - 1], number) }
}

// How many slots a group has in the first `count` runs.
spec fn Layout.slots_in_group(self, id: Int, count: Int) -> Int {
  require count <= @runs.size

  if count <= 0 { return 0 }
  run = @runs[count - 1]
  @slots_in_group(id, count - 1) + if is_in_group(@racks, run.shard, id) { run.slots } else { 0 }
}

// The group has its share of the first `count` runs.
spec fn Layout.is_group(self, group: Group, id: Int, count: Int) -> Bool {
  count <= @runs.size
    and (every run in group.runs { run.number < count })
    and every number in 0..=count {
      slots_until(group.runs, number) == @slots_in_group(id, number)
    }
}

spec fn Layout.has_rack_index(self, index: RackIndex) -> Bool {
  index.starts.size == @runs.size + 1
    and (every number, start in index.starts { start == run_start(@runs, number) })
    and every id: Int {
      @is_group(index.groups.get(id) else Group {}, id, @runs.size)
    }
}

spec fn has_run(before: Group, after: Group, number: Int, slots: Int) -> Bool {
  last = after.runs.last() else return false
  after.runs[..after.runs.size - 1] == before.runs
    and last.number == number
    and last.slots_so_far == slots_until(before.runs, number) + slots
}

proof fn run_joins_group(layout: Layout, before: Group, after: Group, id: Int, number: Int) {
  require 0 <= number < layout.runs.size, layout.is_group(before, id, number)

  spec run = layout.runs[number]

  require if is_in_group(layout.racks, run.shard, id) {
    has_run(before, after, number, run.slots)
  } else {
    after.runs == before.runs
  }

  claim layout.is_group(after, id, number + 1)
}

// The group that's closed because the key is on `shard`.
spec fn Layout.closed_by(self, chosen: [Shard], shard: Shard) -> Int {
  is_ahead = held_in_rack(@racks, chosen, shard) > @rack_sizes.round(chosen.size)
  if is_ahead { rack_id(@racks, shard) } else { -1 - shard }
}

// These are the groups that the first `count` chosen shards close, once each.
spec fn Layout.are_closed_groups(self, ids: [Int], chosen: [Shard], count: Int) -> Bool {
  count <= chosen.size
    and (every later in 0..ids.size {
      every earlier in 0..later { ids[earlier] != ids[later] }
    })
    and (every id in ids {
      any n in 0..count { id == @closed_by(chosen, chosen[n]) }
    })
    and every n in 0..count { ids.has(@closed_by(chosen, chosen[n])) }
}

proof fn closed_shard_is_in_one_group(layout: Layout, chosen: [Shard], ids: [Int], shard: Shard) {
  require layout.can_extend(chosen),
    layout.are_closed_groups(ids, chosen, chosen.size),
    layout.owners.has(shard)
  claim ids.count(id => is_in_group(layout.racks, shard, id))
    == Int(not is_open(layout.owners, layout.racks, chosen, shard))

  racks = layout.racks
  open_shards_follow_rounds(layout, chosen)
  group = layout.closed_by(chosen, shard)
  prove every held in chosen {
    if rack_id(racks, held) == rack_id(racks, shard) {
      held_in_rack(racks, chosen, held) == held_in_rack(racks, chosen, shard)
    }
  }

  prove ids.has(group) == not is_open(layout.owners, racks, chosen, shard)
}

proof fn run_is_in_groups(layout: Layout, ids: [Int], number: Int) {
  require 0 <= number < layout.runs.size
  decreases ids.size

  spec run = layout.runs[number]
  claim ids.sum(id => layout.slots_in_group(id, number + 1))
    == ids.sum(id => layout.slots_in_group(id, number))
      + run.slots * ids.count(id => is_in_group(layout.racks, run.shard, id))

  if ids.size > 0 { run_is_in_groups(layout, ids[..ids.size - 1], number) }
}

proof fn closed_slots_add_up(layout: Layout, chosen: [Shard], ids: [Int], number: Int) {
  require layout.can_extend(chosen),
    layout.are_closed_groups(ids, chosen, chosen.size),
    0 <= number <= layout.runs.size
  decreases number
  claim ids.sum(id => layout.slots_in_group(id, number))
    == run_start(layout.runs, number) - layout.open_before(chosen, number)

  if number > 0 {
    closed_slots_add_up(layout, chosen, ids, number - 1)
    run_is_in_groups(layout, ids, number - 1)
    run_is_open(layout, chosen, number - 1)
    run = layout.runs[number - 1]
    if run.slots > 0 { closed_shard_is_in_one_group(layout, chosen, ids, run.shard) }
  }
}

proof fn groups_count_closed_slots(
  layout: Layout,
  chosen: [Shard],
  ids: [Int],
  groups: [read Group],
  number: Int,
) {
  require layout.can_extend(chosen),
    layout.are_closed_groups(ids, chosen, chosen.size),
    0 <= number <= layout.runs.size
  require groups.size == ids.size,
    every n, id in ids { layout.is_group(groups[n], id, layout.runs.size) }
  claim groups.sum(group => slots_until(group.runs, number))
    == run_start(layout.runs, number) - layout.open_before(chosen, number)

  closed_slots_add_up(layout, chosen, ids, number)
}

// Says what an index of groups holds.

part of shards

spec fn is_in_group(racks: [Rack?], shard: Shard, group_id: GroupId) -> Bool {
  group_id == rack_id(racks, shard) or group_id == id_on_its_own(shard)
}

spec fn are_in_order(runs: [GroupRun]) -> Bool {
  every later in 0..runs.size {
    every earlier in 0..later {
      runs[earlier].own <= runs[later].own and runs[earlier].others <= runs[later].others
    }
  }
}

spec fn GroupRun.shown(self, slot: Int) -> Int { min(Int(@own), slot - @others) }

spec fn slots_until(runs: [GroupRun], slot: Int) -> Int {
  claim result >= 0 and every run in runs { run.shown(slot) <= result }
  claim result == 0 or any run in runs { run.shown(slot) == result }

  last = runs.last() else return 0
  max(slots_until(runs[..runs.size - 1], slot), last.shown(slot))
}

// How many of the first `count` slots are a group's.
spec fn Layout.slots_in_group(self, group_id: GroupId, count: Int) -> Int {
  require count <= @owners.size

  if count <= 0 { return 0 }
  @slots_in_group(group_id, count - 1) + Int(is_in_group(@racks, @owners[count - 1], group_id))
}

// These are a group's runs among the first `count` slots.
spec fn Layout.is_group(self, runs: [GroupRun], group_id: GroupId, count: Int) -> Bool {
  0 <= count <= @owners.size
    and (every run in runs { run.own + run.others <= count })
    and (runs.last()?.own else 0) == @slots_in_group(group_id, count)
    and every slot in 0..=@owners.size {
      slots_until(runs, slot) == @slots_in_group(group_id, min(slot, count))
    }
}

spec fn Layout.has_group_index(self, index: GroupIndex) -> Bool {
  @are_shard_groups(index.of_shard, @owners.size) and @are_rack_groups(index.of_rack, @owners.size)
}

spec fn Layout.are_shard_groups(self, groups: [Group], count: Int) -> Bool {
  groups.size == @weights.size
    and every shard, group in groups { @is_group(group.runs, id_on_its_own(u32(shard)), count) }
}

spec fn Layout.are_rack_groups(self, groups: Map<RackId, Group>, count: Int) -> Bool {
  every rack: RackId {
    if rack >= 0 { @is_group(runs_in(groups, rack), rack, count) }
  }
}

spec fn runs_in(groups: Map<RackId, Group>, rack: RackId) -> [GroupRun] {
  if groups.get(rack) is some(group) { group.runs } else { [] }
}

spec fn has_run(before: [GroupRun], after: [GroupRun], start: Int, slots: Int) -> Bool {
  last = after.last() else return false
  earlier = before.last()?.own else 0
  after[..after.size - 1] == before
    and last.own == earlier + slots
    and last.others == start - earlier
}

proof fn group_gains_a_slot_at_a_time(layout: Layout, group_id: GroupId, from: Int, to: Int) {
  require 0 <= from <= to <= layout.owners.size
  decreases to - from

  spec gain = layout.slots_in_group(group_id, to) - layout.slots_in_group(group_id, from)
  claim 0 <= gain <= to - from
  claim if every slot in from..to { is_in_group(layout.racks, layout.owners[slot], group_id) } {
    gain == to - from
  }

  claim if every slot in from..to { not is_in_group(layout.racks, layout.owners[slot], group_id) } {
    gain == 0
  }

  if from < to { group_gains_a_slot_at_a_time(layout, group_id, from, to - 1) }
}

proof fn run_joins_group(
  layout: Layout,
  before: [GroupRun],
  after: [GroupRun],
  group_id: GroupId,
  number: Int,
) {
  require 0 <= number < layout.runs.size

  spec (start, run) = (run_start(layout.runs, number), layout.runs[number])

  require layout.is_group(before, group_id, start)
  require if is_in_group(layout.racks, run.shard, group_id) {
    has_run(before, after, start, run.slots)
  } else {
    after == before
  }

  claim layout.is_group(after, group_id, start + run.slots)

  end = start + run.slots
  group_gains_a_slot_at_a_time(layout, group_id, start, end)
  prove every slot in 0..=layout.owners.size {
    slots_until(after, slot) == layout.slots_in_group(group_id, min(slot, end))
  } by {
    group_gains_a_slot_at_a_time(layout, group_id, min(slot, start), max(start, min(slot, end)))
  }
}

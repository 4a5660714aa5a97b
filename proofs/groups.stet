// Says what an index of groups holds.

part of shards

spec fn is_in_group(racks: [Rack?], shard: Shard, id: Int) -> Bool {
  id == rack_id(racks, shard) or id == -1 - shard
}

spec fn are_in_order(runs: [GroupRun]) -> Bool {
  every later in 0..runs.size {
    every earlier in 0..later {
      runs[earlier].own <= runs[later].own and runs[earlier].others <= runs[later].others
    }
  }
}

spec fn GroupRun.shown(self, slot: Int) -> Int { min(Int(@own), slot - @others) }

spec fn slots_until(runs: [GroupRun], slot: Int) -> Int {
  claim result >= 0 and every run in runs { run.shown(slot) <= result }
  claim result == 0 or any run in runs { run.shown(slot) == result }

  last = runs.last() else return 0
  max(slots_until(runs[..runs.size - 1], slot), last.shown(slot))
}

// How many of the first `count` slots are a group's.
spec fn Layout.slots_in_group(self, id: Int, count: Int) -> Int {
  require count <= @owners.size

  if count <= 0 { return 0 }
  @slots_in_group(id, count - 1) + Int(is_in_group(@racks, @owners[count - 1], id))
}

// These are a group's runs among the first `count` slots.
spec fn Layout.is_group(self, runs: [GroupRun], id: Int, count: Int) -> Bool {
  0 <= count <= @owners.size
    and (every run in runs { run.own + run.others <= count })
    and (runs.last()?.own else 0) == @slots_in_group(id, count)
    and every slot in 0..=@owners.size {
      slots_until(runs, slot) == @slots_in_group(id, min(slot, count))
    }
}

spec fn Layout.has_group_index(self, index: GroupIndex) -> Bool {
  index.starts.size == @runs.size + 1
    and (every number, start in index.starts { start == run_start(@runs, number) })
    and index.of_shard.size == @weights.size
    and (every shard, group in index.of_shard { @is_group(group.runs, -1 - shard, @owners.size) })
    and every id, group in index.of_rack { @is_group(group.runs, id, @owners.size) }
}

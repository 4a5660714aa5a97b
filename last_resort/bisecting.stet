// Finds the last resort's slot where there are racks, by a binary search of the layout's runs.

part of shards

// Returns some groups that have each closed shard once. A rack is closed if it has had its copy
// in this round, and otherwise just the key's own shards in it are.
fn Layout.closed_groups(self, chosen: [Shard]) -> List<GroupId> {
  proved require @can_extend(chosen)
  claim @are_closed_groups(result, chosen, chosen.size)

  round = @rack_sizes.round_of(chosen.size)
  var group_ids = List<GroupId>()
  for shard in chosen {
    group_ids.push_unique(
      if @copies_in_rack(chosen, shard) > round { @rack_ids[shard] } else { id_on_its_own(shard) }
    )
  }

  group_ids
}

fn Layout.draw_by_bisecting(
  self,
  key: u64,
  chosen: [Shard],
  run_starts: [Int],
  index: GroupIndex,
) -> Shard {
  proved require has_slots(@owners), @can_extend(chosen), @has_group_index(index)
  proved require @are_run_starts(run_starts)
  claim result == last_resort(@owners, @racks, key, chosen)

  var closed = List<read Group>()
  group_ids = @closed_groups(chosen)
  for group_id in group_ids { closed.push(index.group(group_id)) }

  proof groups_count_closed_slots(self, chosen, group_ids, closed)

  proof some_slot_is_open(self, chosen)
  open_count = open_before_slot(closed, @owners.size)
  target = jump.slot_of(seed_of(key, max_draws + chosen.size), open_count)
  var low = 0, high: Int = @runs.size
  while high - low > 1 {
    invariant 0 <= low < high <= @runs.size
    invariant @open_before_run(chosen, low) <= target < @open_before_run(chosen, high)

    middle = (low + high) / 2
    if open_before_slot(closed, run_starts[middle]) <= target {
      low = middle
    } else {
      high = middle
    }
  }

  proof run_is_open(self, chosen, low)
  @runs[low].shard
}

// Finds the last resort's slot by guessing where it is, counting the unused slots before the guess,
// and walking on from there.

part of shards

// A key's first few shards. Each has its group, for counting, and a mark, for walking. The marks
// take no memory until a key searches.
type MarkedShards {
  shards: List<Shard> = [],
  groups: List<read Group> = [],
  is_chosen: List<Bool> = [],
}
  claim every shard in @shards { shard < @is_chosen.size }
  claim every shard, is_marked in @is_chosen { is_marked == (times_listed(@shards, shard) > 0) }

fn MarkedShards.clear(edit self) {
  claim @shards.is_empty() and @groups.is_empty()

  for number, shard in @shards {
    invariant @is_chosen.size == old @is_chosen.size and every other, is_marked in @is_chosen {
      if is_marked { times_listed(@shards[number..], other) > 0 }
    }

    @is_chosen[shard] = false
  }

  @shards.clear()
  @groups.clear()
}

// Adds those of the chosen shards that it doesn't have yet.
fn MarkedShards.catch_up(edit self, chosen: [Shard], index: GroupIndex) {
  from index

  proved require @shards.is_prefix_of(chosen), @groups.size == @shards.size
  proved require every shard in chosen { shard < index.of_shard.size }
  claim @shards == chosen and @groups.size == chosen.size and @is_chosen.size >= index.of_shard.size
  claim every n, group in @groups {
    group.runs
      == if n < old @groups.size { (old @groups)[n].runs } else { index.of_shard[chosen[n]].runs }
  }

  @is_chosen.grow_to(index.of_shard.size, false)
  for shard in chosen[@shards.size..] {
    @shards.push(shard)
    @groups.push(index.of_shard[shard])
    @is_chosen[shard] = true
  }
}

fn Layout.draw_by_searching(
  self,
  key: u64,
  chosen: [Shard],
  index: GroupIndex,
  edit marked: MarkedShards,
) -> Shard {
  from index

  proved require has_slots(@owners), @can_extend(chosen), not @has_racks()
  proved require @has_group_index(index), marked.is_start_of(self, chosen)
  claim result == last_resort(@owners, @racks, key, chosen) and marked.is_start_of(self, chosen)

  marked.catch_up(chosen, index)
  @search_past_groups(key, chosen, marked.groups, marked.is_chosen[..@weights.size])
}

// `closed` has the chosen shards' groups.
fn Layout.search_past_groups(
  self,
  key: u64,
  chosen: [Shard],
  closed: [read Group],
  is_chosen: [Bool],
) -> Shard {
  proved require has_slots(@owners), @can_extend(chosen), not @has_racks()
  proved require @are_groups_of(closed, chosen), @marks(is_chosen, chosen)
  claim terminates
  claim result == last_resort(@owners, @racks, key, chosen)

  proof unused_slots_add_up(self, chosen)
  proof unused_shards_are_open(self, chosen)
  unused_count = @owners.size - chosen.sum(shard => @weights[shard])
  target = jump.slot_of(seed_of(key, max_draws + chosen.size), unused_count)
  prove target == drawn_slot(key, max_draws + chosen.size, unused_count)
  prove last_resort(@owners, @racks, key, chosen) == unused_slots(@owners, chosen)[target]

  // Walking this far takes about as long as counting does.
  near = 4 * chosen.size + 8

  // The drawn slot is in `low..high`, and there are so many unused slots before each end.
  var low = 0, high: Int = @owners.size, before_low = 0, before_high = unused_count, tries = 0
  loop {
    invariant 0 <= low < high <= @owners.size and before_low <= target < before_high
    invariant before_low == @unused_before(chosen, low)
      and before_high == @unused_before(chosen, high)
    decreases high - low

    // That's how far on it would be if those in between were evenly spaced.
    ahead = (target - before_low) * (high - low) / (before_high - before_low)
    if ahead < near {
      end = min(low + 2 * near, high)
      for step, owner in @owners[low..end] {
        invariant before_low == @unused_before(chosen, low + step) and before_low <= target

        proof run_is_unused(@owners, chosen, low + step, Run { shard: owner, slots: 1 })
        before_low += Int(not is_chosen[owner])
        if before_low > target { return owner }
      }

      low = end
    }

    // A guess aims short, since a walk only goes forward. Where guesses do badly, the range is
    // halved.
    tries += 1
    should_halve = ahead < near or (tries > 4 and tries % 2 == 1)
    middle = if should_halve { (low + high) / 2 } else { low + ahead - near / 2 }
    for group in closed { group.prefetch(middle) }

    proof groups_count_used_slots(self, chosen, closed, middle)
    count = open_before_slot(closed, middle)
    if count <= target {
      (low, before_low) = (middle, count)
    } else {
      (high, before_high) = (middle, count)
    }
  }
}

// Finds the last resort's slot by stepping over the runs of the shards that the key is on.

part of shards

// The numbers of each shard's runs.
type RunIndex { of_shard: List<List<Int>> }

fn Layout.index_runs(self) -> RunIndex {
  claim @is_indexed_by(result)

  var of_shard = List.filled(@weights.size, List<Int>())
  for number, run in @runs {
    // Each shard's list has just its own runs so far, in order.
    invariant of_shard.size == @weights.size
      and every shard, numbers in of_shard { are_runs_on(numbers, @runs[..number], [u32(shard)]) }

    of_shard[run.shard].push(number)
  }

  RunIndex { of_shard }
}

// The numbers of the runs of a key's first `shard_count` shards, in order, and how many slots they
// have between them.
type TakenRuns { numbers: List<Int> = [], shard_count: Size = 0, slots: Int = 0 }

fn TakenRuns.clear(edit self) {
  @numbers.clear()
  (@shard_count, @slots) = (0, 0)
}

// How many runs there would be once it had caught up with the chosen shards.
fn TakenRuns.count_for(self, chosen: [Shard], index: RunIndex) -> Int {
  @numbers.size + chosen[@shard_count..].sum(shard => index.of_shard[shard].size)
}

fn Layout.draw_by_stepping(
  self,
  key: u64,
  chosen: [Shard],
  run_starts: [Int],
  index: RunIndex,
  edit taken: TakenRuns,
) -> Shard {
  proved require has_slots(@owners), chosen.size < @active_shards, not @has_racks()
  proved require @is_spread_over(chosen, chosen.size), taken.is_start_of(self, chosen)
  proved require @are_run_starts(run_starts), @is_indexed_by(index)
  claim result == last_resort(@owners, @racks, key, chosen) and taken.is_start_of(self, chosen)

  @take_runs(chosen, index, edit taken)
  @draw_past_runs(key, chosen, taken.numbers, @owners.size - taken.slots, run_starts)
}

// `taken` has the numbers of the chosen shards' runs, in order.
fn Layout.draw_past_runs(
  self,
  key: u64,
  chosen: [Shard],
  taken: [Int],
  unused_count: Int,
  run_starts: [Int],
) -> Shard {
  proved require has_slots(@owners), chosen.size < @active_shards, not @has_racks()
  proved require @is_spread_over(chosen, chosen.size)
  proved require @are_run_starts(run_starts), are_runs_on(taken, @runs, chosen)
  proved require unused_count == @owners.size - @weight_of(chosen)
  claim result == last_resort(@owners, @racks, key, chosen)

  proof unused_slots_add_up(self, chosen)
  proof some_slot_is_unused(self, chosen)
  proof unused_shards_are_open(self, chosen)
  var slot: Int = jump.slot_of(seed_of(key, max_draws + chosen.size), unused_count)
  spec target = drawn_slot(key, max_draws + chosen.size, unused_count)
  for at, number in taken {
    // If no later run is taken, `slot` is the one that was drawn.
    invariant @is_counted_past(chosen, run_after(taken, at), target, slot)

    proof gap_is_unused(self, chosen, run_after(taken, at), number)
    if run_starts[number] > slot {
      proof gap_has_drawn_slot(self, chosen, run_after(taken, at), number, target, slot)
      return @owners[slot]
    }

    proof run_is_unused(@owners, chosen, run_start(@runs, number), @runs[number])
    slot += @runs[number].slots
  }

  proof gap_is_unused(self, chosen, run_after(taken, taken.size), @runs.size)
  proof gap_has_drawn_slot(self, chosen, run_after(taken, taken.size), @runs.size, target, slot)
  @owners[slot]
}

// Adds the runs of the chosen shards that `taken` doesn't have yet.
fn Layout.take_runs(self, chosen: [Shard], index: RunIndex, edit taken: TakenRuns) {
  proved require @is_spread_over(chosen, chosen.size), @is_indexed_by(index)
  proved require taken.is_start_of(self, chosen)
  claim taken.shard_count == chosen.size and taken.is_start_of(self, chosen)

  for at in taken.shard_count..chosen.size {
    invariant are_runs_on(taken.numbers, @runs, chosen[..at])
    invariant taken.slots == @weight_of(chosen[..at])

    merge_in(edit taken.numbers, index.of_shard[chosen[at]])
    taken.slots += @weights[chosen[at]]
  }

  taken.shard_count = chosen.size
}

// Adds some new numbers to a list, and keeps it in order. It's filled in from its end.
fn merge_in(edit numbers: List<Int>, added: [Int]) {
  proved require is_rising(numbers),
    is_rising(added),
    every number in added { not numbers.has(number) }
  claim is_merge_of(numbers, old numbers, added)

  var kept: Int = numbers.size
  numbers.grow_by(added.size, 0)
  for at, number in reverse added {
    invariant is_merging(numbers, old numbers, kept, added, at)

    while kept > 0 and numbers[kept - 1] > number {
      numbers[kept + at] = numbers[kept - 1]
      kept -= 1
    }

    numbers[kept + at] = number
  }
}

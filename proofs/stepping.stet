// Says what an index of runs holds, and why stepping over the taken runs finds the drawn slot.

part of shards

spec fn is_rising(numbers: [Int]) -> Bool {
  every later in 0..numbers.size {
    every earlier in 0..later { numbers[earlier] < numbers[later] }
  }
}

spec fn is_merge_of(all: [Int], a: [Int], b: [Int]) -> Bool {
  is_rising(all) and every number: Int { all.has(number) == (a.has(number) or b.has(number)) }
}

// The end of `all` has been merged from all but the first few numbers of each list.
spec fn is_merging(all: [Int], a: [Int], left_of_a: Int, b: [Int], left_of_b: Int) -> Bool {
  if not (0 <= left_of_a <= a.size and 0 <= left_of_b <= b.size and all.size == a.size + b.size) {
    return false
  }

  done = all[left_of_a + left_of_b..]
  all[..left_of_a] == a[..left_of_a]
    and is_merge_of(done, a[left_of_a..], b[left_of_b..])
    and every number in done {
      (left_of_a == 0 or a[left_of_a - 1] < number)
        and (left_of_b == 0 or b[left_of_b - 1] < number)
    }
}

// These are the numbers of just the runs that are on those shards, in order.
spec fn are_runs_on(numbers: [Int], runs: [Run], shards: [Shard]) -> Bool {
  is_rising(numbers)
    and (every number in numbers { 0 <= number < runs.size and shards.has(runs[number].shard) })
    and every number, run in runs { not shards.has(run.shard) or numbers.has(number) }
}

spec fn Layout.is_indexed_by(self, index: RunIndex) -> Bool {
  index.of_shard.size == @weights.size
    and every shard, numbers in index.of_shard { are_runs_on(numbers, @runs, [u32(shard)]) }
}

// It has the runs of the first few of the chosen shards.
spec fn TakenRuns.is_start_of(self, layout: Layout, chosen: [Shard]) -> Bool {
  @shard_count <= chosen.size
    and are_runs_on(@numbers, layout.runs, chosen[..@shard_count])
    and @slots == layout.weight_of(chosen[..@shard_count])
}

spec fn Layout.weight_of(self, shards: [Shard]) -> Int {
  shards.sum(shard => @weights.get(shard) else 0)
}

// The run that follows the first `count` that are taken.
spec fn run_after(taken: [Int], count: Int) -> Int {
  require 0 <= count <= taken.size

  if count == 0 { 0 } else { taken[count - 1] + 1 }
}

// `slot` would be unused slot number `target`, if all the slots from run `number` on were unused.
spec fn Layout.is_counted_past(self, chosen: [Shard], number: Int, target: Int, slot: Int) -> Bool {
  if not (0 <= number <= @runs.size) { return false }
  start = run_start(@runs, number)
  0 <= start <= min(slot, @owners.size)
    and target == unused_slots(@owners[..start], chosen).size + slot - start
}

spec fn Layout.is_gap(self, chosen: [Shard], first: Int, end: Int) -> Bool {
  0 <= first <= end <= @runs.size
    and every number in first..end { not chosen.has(@runs[number].shard) }
}

proof fn gap_is_unused(layout: Layout, chosen: [Shard], first: Int, end: Int) {
  require layout.is_gap(chosen, first, end)
  decreases end - first

  spec from = run_start(layout.runs, first)
  spec to = run_start(layout.runs, end)
  claim 0 <= from <= to <= layout.owners.size
  claim unused_slots(layout.owners[..to], chosen).size
    == unused_slots(layout.owners[..from], chosen).size + to - from

  if first < end { gap_is_unused(layout, chosen, first, end - 1) }
}

proof fn gap_has_drawn_slot(
  layout: Layout,
  chosen: [Shard],
  first: Int,
  end: Int,
  target: Int,
  slot: Int,
) {
  require layout.is_gap(chosen, first, end), layout.is_counted_past(chosen, first, target, slot)
  require slot < run_start(layout.runs, end)
  decreases end - first
  claim slot < layout.owners.size
    and unused_slots(layout.owners, chosen).get(target) == layout.owners[slot]

  if first < end {
    run_is_unused(layout.owners, chosen, run_start(layout.runs, first), layout.runs[first])
    if slot >= run_start(layout.runs, first + 1) {
      gap_has_drawn_slot(layout, chosen, first + 1, end, target, slot)
    }
  }
}

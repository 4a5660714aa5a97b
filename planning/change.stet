// Compares two layouts, so that a plan can pass over the keys that can't move.

part of shards

// Two layouts, by their numbers of slots. Of the slots that they both have, only those from
// `first_changed` up to `end_changed` may have different owners.
type Change {
  smaller: read Layout,
  larger: read Layout,
  is_growing: Bool,
  first_changed: u32,
  end_changed: u32,
  // Whether each shard that they both have is in the same rack in both.
  keeps_racks: Bool,
  // Each shard's rack throughout the plan. It's empty if the new layout has no racks, since no move
  // can then stay within one.
  rack_ids: List<RackId>,
}
  claim @smaller.owners.size <= @larger.owners.size
  claim only_differ_in(@smaller.owners, @larger.owners, @first_changed, @end_changed)
  claim @knows_racks()

fn Change.between(before: Layout, after: Layout) -> Change {
  claim identical(result.before(), before) and identical(result.after(), after)
  claim min(result.smaller.active_shards, result.larger.active_shards)
    == min(before.active_shards, after.active_shards)

  is_growing = after.owners.size >= before.owners.size
  smaller = if is_growing { before } else { after }
  larger = if is_growing { after } else { before }

  (first, end) = changed_slots(smaller, larger)
  shared = min(before.racks.size, after.racks.size)
  Change {
    smaller,
    larger,
    is_growing,
    first_changed: u32(first),
    end_changed: u32(end),
    keeps_racks: before.rack_ids[..shared] == after.rack_ids[..shared],
    rack_ids: if after.has_racks() { after.rack_ids + before.rack_ids[shared..] } else { [] },
  }
}

// Returns the shortest range that has every slot whose owners differ, which may be empty.
fn changed_slots(smaller: Layout, larger: Layout) -> (Size, Size) {
  claim only_differ_in(smaller.owners, larger.owners, result.0, result.1)

  var first: Size = 0, end: Size = 0, at: Size = 0, other: Size = 0, other_start: Size = 0
  for number, run in smaller.runs {
    invariant at == run_start(smaller.runs, number) and first <= end <= at <= smaller.owners.size
    invariant other <= larger.runs.size
      and other_start == run_start(larger.runs, other)
      and other_start <= at
    invariant only_differ_in(smaller.owners[..at], larger.owners, first, end)

    run_end = at + run.slots
    while at < run_end {
      invariant run_start(smaller.runs, number) <= at <= run_end and first <= end <= at
      invariant other <= larger.runs.size
        and other_start == run_start(larger.runs, other)
        and other_start <= at
      invariant other == larger.runs.size or at <= other_start + larger.runs[other].slots

      other_run = larger.runs[other]
      other_end = other_start + other_run.slots
      next = min(run_end, other_end)

      if run.shard != other_run.shard {
        if end == 0 { first = at }
        end = next
      }

      if next == other_end { (other, other_start) = (other + 1, other_end) }
      at = next
    }
  }

  (first, end)
}

// Even with the same racks, a layout that has fewer of them active starts its rounds sooner.
fn Change.opens_same_shards(self, copies: Size) -> Bool {
  claim result == @opens_alike(copies)

  if copies > 1 and not @keeps_racks { return false }
  for number in 1..copies {
    if @smaller.rack_sizes.round_of(number) != @larger.rack_sizes.round_of(number) { return false }
  }

  true
}

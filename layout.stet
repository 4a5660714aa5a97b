// Says which shard owns each slot. A shard of weight w owns w slots.

part of shards

// The order of the slots depends on how the layout came about, and not just on its weights. So
// change a copy of the layout that's in use, and don't make a new one from the new weights.
pub type Layout {
  // Each shard's weight.
  pub readonly weights: List<Size> = [],
  // Each slot's shard.
  pub readonly owners: List<Shard> = [],
  // Each shard's rack, if it has one.
  pub readonly racks: List<Rack?> = [],
  // How many shards have any weight, which is the most copies that a key can have.
  pub readonly active_shards: Size = 0,
  // The same slots as `owners`, in a form that's quicker to walk through.
  runs: List<Run> = [],
  // What placing a key needs to know about `racks`, so that it needn't go through them.
  rack_sizes: RackSizes = RackSizes {},
  // The same as `racks`, in a form that SIMD lanes can compare.
  rack_ids: List<RackId> = [],
} where owners.size <= max_slots
  claim @active_shards == @weights.count(weight => weight > 0)
  claim @weights.size <= u32.max_value() and every owner in @owners { owner < @weights.size }
  // A shard owns as many slots as its weight.
  claim every shard, weight in @weights { weight == slots_owned(@owners, shard) }
  claim are_runs_of(@runs, @owners)
  claim @racks.size == @weights.size and @rack_sizes.are_those_of(@weights, @racks)
  claim are_ids_of(@rack_ids, @racks)

// Some slots in a row that have the same owner.
type Run { shard: Shard, slots: Size }

pub spec fn slots_owned(owners: [Shard], shard: Int) -> Int {
  owners.count(owner => owner == shard)
}

// The slot at which run `number` starts.
spec fn run_start(runs: [Run], number: Int) -> Int {
  require 0 <= number <= runs.size

  runs[..number].sum(run => run.slots)
}

spec fn are_runs_of(runs: [Run], owners: [Shard]) -> Bool {
  run_start(runs, runs.size) == owners.size and every number, run in runs {
    start = run_start(runs, number)
    0 <= start
      and run.slots > 0
      and start + run.slots <= owners.size
      and every slot in start..start + run.slots { owners[slot] == run.shard }
  }
}

// Makes a layout in which shard i has `weights[i]`.
pub fn Layout.new(weights: [Int]) -> Layout fails Problem {
  claim succeeds
    == (weights.size <= u32.max_value()
      and weights.sum() <= max_slots
      and every weight in weights { weight >= 0 })
  claim if succeeds { result.weights == weights and has_no_racks(result.racks) }

  // That leaves one choice of slots, so the same weights always place every key the same way.
  claim if succeeds { result.owners.is_sorted() }

  // Slots take memory, so none are made until every weight is known to be good.
  check_weights(weights)

  var layout = Layout {}
  layout.weights.reserve(weights.size)
  layout.racks.reserve(weights.size)
  layout.rack_ids.reserve(weights.size)
  for at, weight in weights {
    invariant layout.weights == weights[..at] and layout.owners.size == weights[..at].sum()

    _ = layout.add_shard(weight)
  }

  layout
}

// Rebuilds a layout that has no racks from its `weights.size` and its `owners`. It can't tell if
// the owners were cut short, or if the layout had racks, so save a checksum too, as README.md
// shows.
pub fn Layout.restore(shard_count: Size, owners: [Shard]) -> Layout fails Problem {
  claim succeeds
    == (shard_count <= u32.max_value()
      and owners.size <= max_slots
      and every owner in owners { owner < shard_count })
  claim if succeeds {
    result.weights.size == shard_count and result.owners == owners and has_no_racks(result.racks)
  }

  if shard_count > u32.max_value() { fail :too_many_shards }
  if owners.size > max_slots { fail :too_many_slots }
  for owner in owners {
    if owner >= shard_count { fail :unknown_shard(owner) }
  }

  var weights = List<Size>.filled(shard_count, 0)
  for owner in owners { weights[owner] += 1 }

  active_shards = weights.count(weight => weight > 0)
  Layout {
    active_shards,
    weights,
    owners,
    racks: List.filled(shard_count, none),
    runs: runs_of(owners),
    rack_sizes: RackSizes { unnumbered: active_shards },
    rack_ids: List.filled_by(shard_count, shard => id_on_its_own(u32(shard))),
  }
}

// Adds a shard, and returns its number. The only first copies that move are those that go to it.
pub fn Layout.add_shard(edit self, weight: Int, rack: Rack? = none) -> Shard fails Problem {
  claim succeeds
    == (0 <= weight <= max_slots - old @owners.size and old @weights.size < u32.max_value())
  claim if succeeds {
    result == old @weights.size
      and @weights == old @weights + [weight]
      and @racks == old @racks + [rack]
  }

  claim if succeeds { only_gained(old @owners, @owners, result) }
  claim if succeeds { @owners.size == old @owners.size + weight } else { identical(self, old self) }

  if @weights.size >= u32.max_value() { fail :too_many_shards }
  check_weight(weight, others: @owners.size)

  shard = u32(@weights.size)
  @weights.push(weight)
  @racks.push(rack)
  @rack_ids.push(id_of_rack(rack, shard))
  @active_shards += Int(weight > 0)
  @rack_sizes.add(rack, weight)
  add_slots(edit @owners, edit @runs, shard, weight)
  shard
}

// Changes a shard's weight. A weight of 0 drains the shard, which keeps its number and its rack.
//
// If the weight rises, the only first copies that move are those that go to this shard. If it
// falls, other shards trade some too, though on average no more than this one gives up. So to
// replace a shard, add the new one before you drain the old.
pub fn Layout.set_weight(edit self, shard: Shard, weight: Int) fails Problem {
  claim succeeds
    == (shard < old @weights.size
      and 0 <= weight <= max_slots - old @owners.size + (old @weights)[shard])
  claim if succeeds {
    @owners.size == old @owners.size + weight - (old @weights)[shard]
  }

  claim if succeeds and weight <= (old @weights)[shard] { only_lost(old @owners, @owners, shard) }
  claim if succeeds { @weights == (old @weights).with_item_at(shard, weight) }
  claim if succeeds and weight >= (old @weights)[shard] { only_gained(old @owners, @owners, shard) }
  claim @racks == old @racks
  claim if fails { identical(self, old self) }

  current = @weights.get(shard) else fail :unknown_shard(shard)
  check_weight(weight, others: @owners.size - current)

  @weights[shard] = weight
  @active_shards += Int(weight > 0) - Int(current > 0)
  @rack_sizes.remove(@racks[shard], current)
  @rack_sizes.add(@racks[shard], weight)
  if weight >= current {
    add_slots(edit @owners, edit @runs, shard, weight - current)
  } else {
    give_up_slots(edit @owners, shard, current - weight)
    @runs = runs_of(@owners)
  }
}

// The slots are as they were, apart from any new ones at the end, which all belong to `shard`.
spec fn only_gained(before: [Shard], after: [Shard], shard: Shard) -> Bool {
  before.is_prefix_of(after) and every slot in before.size..after.size { after[slot] == shard }
}

// There are no more slots than there were, and each that's left has the same owner, unless that
// was `shard`.
spec fn only_lost(before: [Shard], after: [Shard], shard: Shard) -> Bool {
  after.size <= before.size
    and every slot, owner in after { owner == before[slot] or before[slot] == shard }
}

fn add_slots(edit owners: List<Shard>, edit runs: List<Run>, shard: Shard, count: Size) {
  proved require are_runs_of(runs, owners)
  claim are_runs_of(runs, owners)
  claim owners.size == old owners.size + count and only_gained(old owners, owners, shard)
  claim every other: Int {
    slots_owned(owners, other)
      == slots_owned(old owners, other) + if other == shard { count } else { 0 }
  }

  owners.grow_by(count, shard)
  add_run(edit runs, shard, count)
}

fn check_weights(weights: [Int]) fails Problem {
  if weights.size > u32.max_value() { fail :too_many_shards }
  var slots = 0
  for weight in weights {
    check_weight(weight, others: slots)
    slots += weight
  }
}

fn check_weight(weight: Int, others: Int) fails Problem {
  if weight < 0 { fail :negative_weight(weight) }
  if weight > max_slots - others { fail :too_many_slots }
}

// Jump hashing can only drop its last slot, so that slot's owner takes over the one that's given
// up. The shard gives up its highest slots, so that undoing the latest growth restores the old
// layout.
fn give_up_slots(edit owners: List<Shard>, shard: Shard, count: Size) {
  claim owners.size == old owners.size - count and only_lost(old owners, owners, shard)
  claim every other: Int {
    slots_owned(owners, other)
      == slots_owned(old owners, other) - if other == shard { count } else { 0 }
  }

  var end = owners.size
  for given_up in 0..count {
    invariant every other: Int {
      slots_owned(owners, other)
        == slots_owned(old owners, other) - if other == shard { given_up } else { 0 }
    }

    end = owners[..end].find_last_where(owner => owner == shard)
      else panic("a shard owns as many slots as its weight")

    _ = owners.swap_remove(end)
  }
}

fn runs_of(owners: [Shard]) -> List<Run> {
  claim are_runs_of(result, owners)

  var runs = List<Run>()
  for slot, owner in owners {
    invariant are_runs_of(runs, owners[..slot])

    add_run(edit runs, owner, 1)
  }

  runs
}

fn add_run(edit runs: List<Run>, shard: Shard, slots: Size) {
  claim has_run_added(old runs, runs, shard, slots)

  if runs.last()?.shard == shard {
    runs[runs.size - 1].slots += slots
  } else if slots > 0 {
    runs.push(Run { shard, slots })
  }
}

// The slots are either in a new last run, or were added to the one that was last.
spec fn has_run_added(before: [Run], after: [Run], shard: Shard, slots: Int) -> Bool {
  last = after.last() else return slots == 0 and before.is_empty()
  earlier = after[..after.size - 1]
  (slots == 0 and after == before)
    or (last.shard == shard and last.slots == slots and slots > 0 and earlier == before)
    or (last.shard == shard
      and after.size == before.size
      and earlier == before[..before.size - 1]
      and before[before.size - 1].shard == shard
      and last.slots == before[before.size - 1].slots + slots)
}

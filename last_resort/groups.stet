// Counts the slots that a group of shards has before any slot, in about the same time however many
// runs it has. Each rack is a group, and so is each shard on its own.

part of shards

// A numbered rack's group goes by the rack's number, and a shard's by its `id_on_its_own`, even if
// it's in a rack. So a RackId is also the GroupId of that rack.
type GroupId = Int

type GroupIndex { of_shard: List<Group>, of_rack: Map<RackId, Group> }

type Group {
  // Each of the group's runs, in order.
  runs: List<GroupRun> = [],
  // For each 2^shift slots from `first_slot` on, where in `runs` to look first. A bad hint only
  // costs time. A group with few runs has none.
  hints: List<u32> = [],
  first_slot: u32 = 0,
  shift: u8 = 0,
}
  claim are_in_order(@runs)

// Of the layout's slots up to a run's end, how many are its group's and how many aren't.
type GroupRun { own: u32, others: u32 }

// How many runs are looked at to count a group's slots.
const window = 4

fn Layout.index_groups(self) -> GroupIndex {
  claim @has_group_index(result)

  var start = 0, of_rack = Map<RackId, Group>()
  var of_shard = List.filled(@weights.size, Group {})
  for number, run in @runs {
    invariant start == run_start(@runs, number)
    invariant @are_shard_groups(of_shard, run_start(@runs, number))
    invariant @are_rack_groups(of_rack, run_start(@runs, number))

    rack = @rack_ids[run.shard]
    spec (had_shards, had_racks) = (of_shard, of_rack)
    of_shard[run.shard].add(start, run.slots)
    if rack >= 0 { of_rack.get_or_insert(rack, Group {}).add(start, run.slots) }
    prove every shard, group in of_shard {
      @is_group(group.runs, id_on_its_own(u32(shard)), start + run.slots)
    } by {
      run_joins_group(self, had_shards[shard].runs, group.runs, id_on_its_own(u32(shard)), number)
    }

    prove every other: RackId {
      if other >= 0 { @is_group(runs_in(of_rack, other), other, start + run.slots) }
    } by {
      if other >= 0 {
        run_joins_group(self, runs_in(had_racks, other), runs_in(of_rack, other), other, number)
      }
    }

    start += run.slots
  }

  spec (of_each_shard, of_each_rack) = (of_shard, of_rack)
  for edit group in of_shard { group.add_hints() }
  prove every shard, group in of_shard { group.runs == of_each_shard[shard].runs }
  for _, edit group in of_rack { group.add_hints() }
  prove every rack: RackId { runs_in(of_rack, rack) == runs_in(of_each_rack, rack) }
  GroupIndex { of_shard, of_rack }
}

fn GroupIndex.group(self, group_id: GroupId) -> read Group {
  if group_id < 0 { return @of_shard[shard_on_its_own(group_id)] }
  @of_rack.get(group_id) else panic("a chosen shard's rack has a run")
}

fn Group.add(edit self, start: Int, slots: Size) {
  proved require every run in @runs { run.end() <= start }
  claim has_run(old @runs, @runs, start, slots)

  earlier = Int(@runs.last()?.own else 0)
  @runs.push(GroupRun { own: u32(earlier + slots), others: u32(start - earlier) })
}

// Makes no more hints than there are runs, spread evenly from the first run's end to the last's.
fn Group.add_hints(edit self) {
  claim @runs == old @runs

  if @runs.size <= window { return }
  first = @runs[0].end()
  span = @runs[@runs.size - 1].end() - first
  @first_slot = u32(first)
  while (span >> @shift) >= @runs.size { @shift += 1 }

  var ended = 0
  for number in 0..=span >> @shift {
    while @runs[ended].end() < first + (number << @shift) { ended += 1 }

    @hints.push(u32(@window_after(ended)))
  }
}

// Where the window starts that has the last of the first `ended` runs, and the next.
fn Group.window_after(self, ended: Int) -> Int { (ended - 1).clamp(0, @runs.size - window) }

inline fn Group.slots_before(self, slot: Int) -> Int {
  claim result == slots_until(@runs, slot)

  if @hints.is_empty() { return most_shown(@runs, slot) }
  at = @hint_for(slot)
  runs = @runs[at..at + window]

  // The window has to have the runs on both sides of `slot`, if there are any.
  (first, last) = (runs[0], runs[window - 1])
  starts_in_time = (slot - first.others >= first.own) | (at == 0)
  ends_in_time = (slot - last.others <= last.own) | (at + window == @runs.size)
  if starts_in_time & ends_in_time { return most_shown(runs, slot) }

  found = @window_after(@runs.partition_point(run => run.end() < slot))
  most_shown(@runs[found..found + window], slot)
}

inline fn Group.hint_for(self, slot: Int) -> Int {
  Int(@hints[((slot - @first_slot) >> @shift).clamp(0, @hints.size - 1)])
}

// Starts to fetch what `slots_before` will read.
inline fn Group.prefetch(self, slot: Int) {
  if not @hints.is_empty() { @runs.prefetch(@hint_for(slot) + window / 2) }
}

// Each run shows that its group has at least so many slots before `slot`. For one of the two on
// each side of it, that's all of them.
inline fn most_shown(runs: [GroupRun], slot: Int) -> Int {
  claim result == slots_until(runs, slot)

  var most = 0
  for run in runs { most = max(most, min(Int(run.own), slot - run.others)) }

  most
}

fn GroupRun.end(self) -> Int { Int(@own) + @others }

// How many of the slots before `slot` are in none of these groups, which mustn't overlap.
inline fn open_before_slot(closed: [read Group], slot: Int) -> Int {
  claim result == slot - closed.sum(group => slots_until(group.runs, slot))

  slot - closed.sum(group => group.slots_before(slot))
}

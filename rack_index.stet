// Makes the last resort's draw for the bulk calls, where there are racks. A closed rack may have
// most of the layout's runs, so this doesn't step over them. It counts them by binary search.

part of shards

// The runs of each group of shards, by its id. Each rack is a group, and so is each shard on its
// own. `starts` has where each run starts, and then where the last one ends.
type RackIndex { starts: List<Int>, groups: Map<Int, Group> }

// Each of a group's runs, in order.
type Group { runs: List<GroupRun> = [] }
  claim every later in 0..@runs.size {
    every earlier in 0..later { @runs[earlier].number < @runs[later].number }
  }

// A run's number in the layout, and how many slots its group has up to its end.
type GroupRun { number: Int, slots_so_far: Int }

fn Layout.index_racks(self) -> RackIndex {
  claim @has_rack_index(result)

  var starts: List<Int> = [0], groups = Map<Int, Group>()
  for number, run in @runs {
    invariant starts.size == number + 1
      and every n, start in starts { start == run_start(@runs, n) }
    invariant every id: Int { @is_group(groups.get(id) else Group {}, id, number) }

    (own_id, id) = (id_on_its_own(run.shard), @rack_ids[run.shard])
    spec before = groups
    groups.get_or_insert(own_id, Group {}).add(number, run.slots)
    if id != own_id { groups.get_or_insert(id, Group {}).add(number, run.slots) }
    prove every other: Int {
      @is_group(groups.get(other) else Group {}, other, number + 1)
    } by {
      run_joins_group(
        self,
        before.get(other) else Group {},
        groups.get(other) else Group {},
        other,
        number,
      )
    }

    starts.push(starts[number] + run.slots)
  }

  RackIndex { starts, groups }
}

fn Group.add(edit self, number: Int, slots: Size) {
  proved require every run in @runs { run.number < number }
  claim has_run(old self, self, number, slots)

  earlier = @runs.last()?.slots_so_far else 0
  @runs.push(GroupRun { number, slots_so_far: earlier + slots })
}

// How many slots the group has before the layout's run `number`.
fn Group.slots_before(self, number: Int) -> Int {
  claim result == slots_until(@runs, number)

  count = @runs.partition_point(run => run.number < number)
  if count == 0 { 0 } else { @runs[count - 1].slots_so_far }
}

// The ids of some groups that have each closed shard once. A rack is closed if it has had its copy
// in this round, and otherwise just the key's own shards in it are.
fn Layout.closed_groups(self, chosen: [Shard]) -> List<Int> {
  proved require @can_extend(chosen)
  claim @are_closed_groups(result, chosen, chosen.size)

  round = @rack_sizes.round_of(chosen.size)
  var ids = List<Int>()
  for shard in chosen {
    ids.push_unique(
      if @copies_in_rack(chosen, shard) > round { @rack_ids[shard] } else { id_on_its_own(shard) }
    )
  }

  ids
}

fn Layout.draw_past_racks(self, key: u64, chosen: [Shard], index: RackIndex) -> Shard {
  proved require has_slots(@owners), @can_extend(chosen), @has_rack_index(index)
  claim result == last_resort(@owners, @racks, key, chosen)

  var closed = List<read Group>()
  ids = @closed_groups(chosen)
  for at, id in ids {
    invariant closed.size == at and every n in 0..at { @is_group(closed[n], ids[n], @runs.size) }

    closed.push(index.groups.get(id) else panic("a chosen shard has a run"))
  }

  prove every number in 0..=@runs.size {
    index.starts[number] - closed.sum(group => slots_until(group.runs, number))
      == @open_before(chosen, number)
  } by {
    groups_count_closed_slots(self, chosen, ids, closed, number)
  }

  proof some_slot_is_open(self, chosen)
  open_count = index.open_before(closed, @runs.size)
  target = jump.slot_of(seed_of(key, max_draws + chosen.size), open_count)
  var low = 0, high: Int = @runs.size
  while high - low > 1 {
    invariant 0 <= low < high <= @runs.size
    invariant @open_before(chosen, low) <= target < @open_before(chosen, high)

    middle = (low + high) / 2
    if index.open_before(closed, middle) <= target { low = middle } else { high = middle }
  }

  proof run_is_open(self, chosen, low)
  @runs[low].shard
}

// How many open slots there are before run `number`.
fn RackIndex.open_before(self, closed: [read Group], number: Int) -> Int {
  claim 0 <= number < @starts.size
    and result == @starts[number] - closed.sum(group => slots_until(group.runs, number))

  @starts[number] - closed.sum(group => group.slots_before(number))
}

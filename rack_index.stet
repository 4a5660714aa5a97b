// Makes the last resort's draw for the bulk calls, where there are racks. A closed rack may have
// most of the layout's runs, so this doesn't step over them. It counts them by binary search.

part of shards

// The runs of each group of shards, by its id. Each rack is a group, and so is each shard on its
// own. `starts` has where each run starts, and then where the last one ends.
type RackIndex { starts: List<Int>, groups: Map<Int, Group> }

// Each of a group's runs, in order.
type Group { runs: List<GroupRun> = [] }

// A run's number in the layout, and how many slots its group has up to its end.
type GroupRun { number: Int, slots_so_far: Int }

fn Layout.index_racks(self) -> RackIndex {
  var starts: List<Int> = [0], groups = Map<Int, Group>()
  for number, run in @runs {
    (own_id, id) = (id_on_its_own(run.shard), @rack_ids[run.shard])
    groups.get_or_insert(own_id, Group {}).add(number, run.slots)
    if id != own_id { groups.get_or_insert(id, Group {}).add(number, run.slots) }
    starts.push(starts[number] + run.slots)
  }

  RackIndex { starts, groups }
}

fn Group.add(edit self, number: Int, slots: Size) {
  earlier = @runs.last()?.slots_so_far else 0
  @runs.push(GroupRun { number, slots_so_far: earlier + slots })
}

// How many slots the group has before the layout's run `number`.
fn Group.slots_before(self, number: Int) -> Int {
  count = @runs.partition_point(run => run.number < number)
  if count == 0 { 0 } else { @runs[count - 1].slots_so_far }
}

// The ids of some groups that have each closed shard once. A rack is closed if it has had its copy
// in this round, and otherwise just the key's own shards in it are.
fn Layout.closed_groups(self, chosen: [Shard]) -> List<Int> {
  round = @rack_sizes.round_of(chosen.size)
  var ids = List<Int>()
  for shard in chosen {
    ids.push_unique(
      if @copies_in_rack(chosen, shard) > round { @rack_ids[shard] } else { id_on_its_own(shard) }
    )
  }

  ids
}

fn Layout.draw_past_racks(self, key: u64, chosen: [Shard], index: RackIndex) -> Shard {
  proved require has_slots(@owners), @can_extend(chosen)
  claim result == last_resort(@owners, @racks, key, chosen)

  var closed = List<read Group>()
  for id in @closed_groups(chosen) {
    closed.push(index.groups.get(id) else panic("a chosen shard has a run"))
  }

  open_count = index.open_before(closed, @runs.size)
  target = jump.slot_of(seed_of(key, max_draws + chosen.size), open_count)
  var low = 0, high: Int = @runs.size
  while high - low > 1 {
    middle = (low + high) / 2
    if index.open_before(closed, middle) <= target { low = middle } else { high = middle }
  }

  @runs[low].shard
}

// How many open slots there are before run `number`.
fn RackIndex.open_before(self, closed: [read Group], number: Int) -> Int {
  @starts[number] - closed.sum(group => group.slots_before(number))
}

// Gives keys in bulk the copies that are still missing when their draws have run out.
//
// The last resort draws a number n, and takes the nth of the slots whose shards are open. `place`
// finds that slot by walking through all the layout's runs, which is too slow for many keys. The
// bulk calls have three ways to find it with an index. They give the same answer, and each has a
// file in last_resort/.
//
// - Stepping is for layouts without racks, where the only closed shards are the key's own. It steps
//   over just their runs. That's the quickest way, since a shard usually has only one.
// - Searching takes over if those shards have many runs, as they do if they were raised in steps.
//   It counts their slots before a guessed one, which takes about as long however many runs there
//   are, and then walks a short way.
// - Bisecting is for layouts with racks. A closed rack may have most of the runs, so it can neither
//   step over them nor count on a short walk. It counts open slots in a binary search of the runs.
//
// The last two do their counting with last_resort/groups.stet. indexing.stet decides when the index
// is made.

part of shards

type Index {
  // Where each of the layout's runs starts.
  run_starts: List<Int>,
  tables: Tables,
}

// What else the layout's ways need. One without racks is scattered if some shard has more than a
// few runs.
type Tables = compact(RunIndex) | scattered(RunIndex, GroupIndex) | racked(GroupIndex)

// It's quicker to step over a key's runs than to search, if its shards have about this many each.
const few_runs = 4

// A search also has to guess and walk, however few shards the key is on. That's counted as this
// many more shards, so that a key with few copies doesn't search too soon.
const search_overhead = 16

fn Layout.index(self) -> Index {
  claim @has_index(result)

  Index { run_starts: @run_starts(), tables: @tables() }
}

fn Layout.run_starts(self) -> List<Int> {
  claim @are_run_starts(result)

  var starts = List<Int>(), start = 0
  starts.reserve(@runs.size)
  for number, run in @runs {
    invariant start == run_start(@runs, number) and starts.size == number

    starts.push(start)
    start += run.slots
  }

  starts
}

fn Layout.tables(self) -> Tables {
  claim @has_tables(result)

  if @has_racks() { return :racked(@index_groups()) }
  runs = @index_runs()
  if runs.of_shard.all(numbers => numbers.size <= few_runs) { return :compact(runs) }
  :scattered(runs, @index_groups())
}

spec fn Layout.has_index(self, index: Index) -> Bool {
  @are_run_starts(index.run_starts) and @has_tables(index.tables)
}

spec fn Layout.are_run_starts(self, starts: [Int]) -> Bool {
  starts.size == @runs.size and every number, start in starts { start == run_start(@runs, number) }
}

spec fn Layout.has_tables(self, tables: Tables) -> Bool {
  match tables {
    :compact(runs) => not @has_racks() and @is_indexed_by(runs)
    :scattered(runs, groups) =>
      not @has_racks() and @is_indexed_by(runs) and @has_group_index(groups)
    :racked(groups) => @has_group_index(groups)
  }
}

fn Layout.top_up_by(self, index: Index, keys: [u64], edit chosen: Columns) {
  proved require @has_room_for(chosen.copies), chosen.key_count == keys.size, @has_index(index)
  proved require @has_drawn(keys, chosen, max_draws, chosen.copies)
  spec copies = old chosen.copies
  claim chosen.has_shape(keys.size, copies) and @has_placed(keys, chosen)

  var shards = List<Shard>.filled(chosen.copies, 0), taken = TakenRuns {}, marked = MarkedShards {}
  for i, key in keys {
    invariant every later in i..keys.size {
      every n in 0..copies { chosen.at(n, later) == (old chosen).at(n, later) }
    }

    // Stepping and searching each keep track of the key's shards, and catch up when they're used.
    taken.clear()
    marked.clear()
    spec (before, wanted) = (chosen, placement(@owners, @racks, key, copies))
    for number in 0..chosen.copies {
      invariant chosen.has_shape(keys.size, copies)
        and shards.size == copies
        and shards[..number] == wanted[..number]

      // Either may be behind, but neither has a shard that the key isn't on.
      invariant taken.is_start_of(self, shards[..number])
        and marked.is_start_of(self, shards[..number])
      invariant every n in 0..copies {
        every other in 0..keys.size {
          chosen.at(n, other)
            == if other == i and n < number { wanted[n] } else { before.at(n, other) }
        }
      }

      proof next_copy(self, key, copies, number)
      edit shard = chosen.column(number)[i]
      if shard == blank {
        shard =
          @draw_last_resort(key, shards[..number], shards.size, index, edit taken, edit marked)
      }

      shards[number] = shard
    }
  }
}

// Chooses the way to find a key's next shard.
fn Layout.draw_last_resort(
  self,
  key: u64,
  chosen: [Shard],
  copies: Size,
  index: Index,
  edit taken: TakenRuns,
  edit marked: MarkedShards,
) -> Shard {
  from index

  proved require has_slots(@owners), @can_extend(chosen), @has_index(index)
  proved require taken.is_start_of(self, chosen), marked.is_start_of(self, chosen)
  claim result == last_resort(@owners, @racks, key, chosen)
  claim taken.is_start_of(self, chosen) and marked.is_start_of(self, chosen)

  match index.tables {
    :compact(runs) => @draw_by_stepping(key, chosen, index.run_starts, runs, edit taken)
    :scattered(runs, groups) => {
      // A key only gains runs, so once it has searched there's no need to count them again.
      has_searched = not marked.shards.is_empty()
      if has_searched or taken.count_for(chosen, runs) > few_runs * (copies + search_overhead) {
        @draw_by_searching(key, chosen, groups, edit marked)
      } else {
        @draw_by_stepping(key, chosen, index.run_starts, runs, edit taken)
      }
    }
    :racked(groups) => @draw_by_bisecting(key, chosen, index.run_starts, groups)
  }
}

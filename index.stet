// Decides when the bulk calls index a layout, which they need to where a key's draws run out.
//
// An index takes time and memory for the whole layout, and most calls need none. So a call starts
// without one. If a batch needs one, it stops, and the call then makes a single index for all such
// batches to go on with. That wastes a block's draws, so a small call or layout is indexed on the
// spot.

part of shards

// Without racks, a layout is scattered if some shard has many runs, as it does if several were
// raised in steps.
type Index = compact(RunIndex) | scattered(RunIndex, GroupIndex) | racked(GroupIndex)

// It's quicker to step over a key's runs than to search, if its shards have about this many each.
const few_runs = 4

// What a block does if it needs an index.
type Indexing = on_the_spot | only_if_quick | shared(Index)

type NeedsIndex {}

// A few batches run side by side, so their indexes take no longer than one would.
fn Indexing.at_first(batch_count: Int) -> Indexing {
  if batch_count <= 4 { :on_the_spot } else { :only_if_quick }
}

spec fn Indexing.may_stop(self) -> Bool { self is :only_if_quick }

fn Layout.index(self) -> Index {
  claim @has_index(result)

  if @has_racks() { return :racked(@index_groups()) }
  runs = @index_runs()
  if runs.of_shard.all(numbers => numbers.size <= few_runs) { return :compact(runs) }
  :scattered(runs, @index_groups())
}

spec fn Layout.has_index(self, index: Index) -> Bool {
  match index {
    :compact(runs) => not @has_racks() and @is_indexed_by(runs)
    :scattered(runs, groups) =>
      not @has_racks() and @is_indexed_by(runs) and @has_group_index(groups)
    :racked(groups) => @has_group_index(groups)
  }
}

spec fn Layout.can_use(self, indexing: Indexing) -> Bool {
  if indexing is :shared(index) { @has_index(index) } else { true }
}

// Says whether an index takes about as long as the draws that would be wasted by stopping, or less.
fn Layout.is_quick_to_index(self, waiting_keys: Size) -> Bool {
  max(@runs.size, @weights.size) / 32 <= 1024 + waiting_keys
}

// Gives the keys the copies that are still missing when their draws have run out.
fn Layout.top_up(self, keys: [u64], indexing: Indexing, edit chosen: Columns) fails NeedsIndex {
  proved require @has_room_for(chosen.copies), chosen.key_count == keys.size, @can_use(indexing)
  proved require @has_drawn(keys, chosen, max_draws, chosen.copies)
  claim succeeds or indexing.may_stop()
  claim if succeeds {
    chosen.has_shape(keys.size, old chosen.copies) and @has_placed(keys, chosen)
  }

  if indexing is :shared(index) { return @top_up_by(index, keys, edit chosen) }
  if indexing is :only_if_quick and not @is_quick_to_index(keys.size) { fail NeedsIndex {} }
  @top_up_by(@index(), keys, edit chosen)
}

fn Layout.top_up_by(self, index: Index, keys: [u64], edit chosen: Columns) {
  proved require @has_room_for(chosen.copies), chosen.key_count == keys.size, @has_index(index)
  proved require @has_drawn(keys, chosen, max_draws, chosen.copies)
  claim chosen.has_shape(keys.size, old chosen.copies) and @has_placed(keys, chosen)

  match index {
    :compact(runs) => @draw_unused_shards(keys, runs, most_runs: none, edit chosen)
    :scattered(runs, groups) => {
      @draw_unused_shards(keys, runs, most_runs: few_runs * (chosen.copies + 16), edit chosen)
      @search_unused_shards(keys, groups, edit chosen)
    }
    :racked(groups) => @draw_open_shards(keys, groups, edit chosen)
  }
}

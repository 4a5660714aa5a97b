// Decides when the bulk calls index a layout, which they need to where a key's draws run out.
//
// An index takes time and memory for the whole layout, and most calls need none. So a call starts
// without one. A batch that needs one stops, unless the layout is quick to index, and the call then
// makes a single index for all such batches to go on with.

part of shards

type Index = without_racks(RunIndex) | with_racks(GroupIndex)

type NeedsIndex {}

fn Layout.index(self) -> Index {
  claim @has_index(result)

  if @has_racks() { :with_racks(@index_groups()) } else { :without_racks(@index_runs()) }
}

spec fn Layout.has_index(self, index: Index) -> Bool {
  match index {
    :without_racks(runs) => not @has_racks() and @is_indexed_by(runs)
    :with_racks(groups) => @has_group_index(groups)
  }
}

spec fn Layout.can_use(self, shared: Index?) -> Bool {
  if shared is some(index) { @has_index(index) } else { true }
}

// Says whether an index takes about as long as the draws that would be wasted by stopping, or less.
fn Layout.is_quick_to_index(self, waiting_keys: Size) -> Bool {
  max(@runs.size, @weights.size) / 32 <= 1024 + waiting_keys
}

// Gives the keys the copies that are still missing when their draws have run out.
fn Layout.top_up(self, keys: [u64], shared: Index?, edit chosen: Columns) fails NeedsIndex {
  proved require @has_room_for(chosen.copies), chosen.key_count == keys.size, @can_use(shared)
  proved require @has_drawn(keys, chosen, max_draws, chosen.copies)
  claim succeeds or shared is none
  claim if succeeds {
    chosen.has_shape(keys.size, old chosen.copies) and @has_placed(keys, chosen)
  }

  if shared is some(index) { return @top_up_by(index, keys, edit chosen) }
  if not @is_quick_to_index(keys.size) { fail NeedsIndex {} }
  @top_up_by(@index(), keys, edit chosen)
}

fn Layout.top_up_by(self, index: Index, keys: [u64], edit chosen: Columns) {
  proved require @has_room_for(chosen.copies), chosen.key_count == keys.size, @has_index(index)
  proved require @has_drawn(keys, chosen, max_draws, chosen.copies)
  claim chosen.has_shape(keys.size, old chosen.copies) and @has_placed(keys, chosen)

  match index {
    :without_racks(runs) => @draw_unused_shards(keys, runs, edit chosen)
    :with_racks(groups) => @draw_open_shards(keys, groups, edit chosen)
  }
}

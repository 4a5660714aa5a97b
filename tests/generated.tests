// Turns the values that Stet generates for a test into keys, layouts and numbers of copies.

import random
import shards { Layout, Rack }

pub fn random_keys(seed: u8, count: Size) -> List<u64> {
  var rng = random.new(seed)
  List.filled_by(count, _ => (u64(rng.below(1 << 32)) << 32) | u64(rng.below(1 << 32)))
}

// The heavy weight makes draws run out.
pub table Weight | slots: Int {
  drained        | 0
  tiny           | 1
  small          | 3
  medium         | 10
  heavy          | 700
}

// Picks a shard, or a small number such as how many copies.
pub type Pick = u8 where it < 12
pub type WeightChange = add(Weight) | set(Pick, Weight)

fn apply(edit layout: Layout, changes: [WeightChange]) {
  for change in changes {
    match change {
      :add(weight) => _ = layout.add_shard(weight.slots)
      :set(pick, weight) => layout.set_weight(u32(pick % layout.weights.size), weight.slots)
    }
  }
}

// Returns a layout that has been through the changes, and has at least one active shard.
pub fn layout_after(changes: [WeightChange]) -> Layout {
  var layout = Layout([2, 1, 4])
  apply(edit layout, changes)
  if layout.active_shards == 0 { layout.set_weight(1, 1) }
  layout
}

pub fn copies_for(layout: Layout, pick: Pick) -> Int { 1 + pick % layout.active_shards }

pub type RackName = no_rack | zero | one | two | highest

fn rack_named(name: RackName) -> Rack? {
  match name {
    :no_rack => none
    :zero => 0
    :one => 1
    :two => 2
    :highest => u32.max_value()
  }
}

pub type RackChange = add(Weight, RackName) | set(Pick, Weight) | rack(Pick, RackName)

// The same as `layout_after`, with racks.
pub fn racked_after(changes: [RackChange]) -> Layout {
  var layout = Layout.with_racks([2, 1, 4, 1, 3], [0, 1, 0, 1, 0])
  for change in changes {
    match change {
      :add(weight, name) => _ = layout.add_shard(weight.slots, rack_named(name))
      :set(pick, weight) => layout.set_weight(u32(pick % layout.weights.size), weight.slots)
      :rack(pick, name) => layout.set_rack(u32(pick % layout.weights.size), rack_named(name))
    }
  }

  if layout.active_shards == 0 { layout.set_weight(1, 1) }
  layout
}

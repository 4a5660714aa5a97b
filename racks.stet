// Says which rack each shard is in.

part of shards

pub spec fn has_no_racks(racks: [Rack?]) -> Bool {
  every rack in racks { rack is none }
}

// Makes a layout in which shard i has `weights[i]`, and is in `racks[i]`.
pub fn Layout.with_racks(weights: [Int], racks: [Rack?]) -> Layout fails Problem | WrongRackCount {
  claim succeeds
    == (racks.size == weights.size
      and weights.size <= u32.max_value()
      and weights.sum() <= max_slots
      and every weight in weights { weight >= 0 })
  claim if succeeds {
    result.weights == weights and result.racks == racks and result.owners.is_sorted()
  }

  check_rack_count(racks, weights.size)
  var layout = Layout(weights)
  layout.set_racks(racks)
  layout
}

// Rebuilds a layout from its `weights.size`, its `owners` and its `racks`.
pub fn Layout.restore_with_racks(shard_count: Size, owners: [Shard], racks: [Rack?]) -> Layout
    fails Problem | WrongRackCount {
  claim succeeds
    == (racks.size == shard_count
      and shard_count <= u32.max_value()
      and owners.size <= max_slots
      and every owner in owners { owner < shard_count })
  claim if succeeds {
    result.weights.size == shard_count and result.owners == owners and result.racks == racks
  }

  check_rack_count(racks, shard_count)
  var layout = Layout.restore(shard_count, owners)
  layout.set_racks(racks)
  layout
}

// Returns a shard's rack, or none if it has none.
pub fn Layout.rack_of(self, shard: Shard) -> Rack? fails Problem {
  claim succeeds == (shard < @weights.size)
  claim if succeeds { result == @racks[shard] }

  if shard >= @racks.size { fail :unknown_shard(shard) }
  @racks[shard]
}

// Puts a shard in a rack, or in none. That can move replicas, but no first copy.
pub fn Layout.set_rack(edit self, shard: Shard, rack: Rack?) fails Problem {
  claim succeeds == (shard < old @weights.size)
  claim if succeeds { @racks == (old @racks).with_item_at(shard, rack) }
  claim @weights == old @weights and @owners == old @owners
  claim if fails { identical(self, old self) }

  if shard >= @racks.size { fail :unknown_shard(shard) }
  @racks[shard] = rack
}

fn Layout.set_racks(edit self, racks: [Rack?]) fails Problem {
  proved require racks.size == @weights.size
  claim succeeds and @racks == racks and @weights == old @weights and @owners == old @owners

  for shard, rack in racks { @set_rack(u32(shard), rack) }
}

fn check_rack_count(racks: [Rack?], shards: Size) fails WrongRackCount {
  if racks.size != shards { fail WrongRackCount { racks: racks.size, shards } }
}

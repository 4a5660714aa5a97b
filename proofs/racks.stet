// Lemmas about which shards are open.

part of shards

// A key may be on these shards, and have another copy to come.
spec fn Layout.can_extend(self, chosen: [Shard]) -> Bool {
  chosen.size < @active_shards
    and @is_spread_over(chosen, chosen.size)
    and @is_spread_over_racks(chosen)
}

spec fn closed_shards(owners: [Shard], racks: [Rack?], chosen: [Shard]) -> [Shard] {
  owners.filter(owner => not is_open(owners, racks, chosen, owner))
}

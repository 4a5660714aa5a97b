// Says where a key belongs and how it moves, in the terms that claims use. None of this is ever
// run. It only depends on the slots' owners, so a layout that's restored from those places every
// key as before.

part of shards

spec fn has_slots(owners: [Shard]) -> Bool { 1 <= owners.size <= max_slots }

// The shards of a key's copies, with the first copy's shard first.
pub spec fn placement(owners: [Shard], key: u64, copies: Int) -> [Shard] {
  opaque

  require has_slots(owners)
  claim result.size == max(copies, 0)

  topped_up(owners, key, after_draws(owners, key, copies, max_draws), copies)
}

// The shards that a key has after some draws. Each draw adds its shard, if that's new and needed.
spec fn after_draws(owners: [Shard], key: u64, copies: Int, draws: Int) -> [Shard] {
  require has_slots(owners), 0 <= draws <= max_draws
  claim result.size <= min(max(copies, 0), draws)

  if draws == 0 { return [] }
  earlier = after_draws(owners, key, copies, draws - 1)
  shard = owners[drawn_slot(key, draws - 1, owners.size)]
  if earlier.size >= copies or earlier.has(shard) { earlier } else { earlier + [shard] }
}

// Adds the copies that are still missing when the draws have run out.
spec fn topped_up(owners: [Shard], key: u64, chosen: [Shard], copies: Int) -> [Shard] {
  require has_slots(owners)
  decreases copies - chosen.size
  claim result.size == max(copies, chosen.size)

  if copies <= chosen.size { return chosen }
  earlier = topped_up(owners, key, chosen, copies - 1)
  earlier + [last_resort(owners, key, earlier)]
}

// A draw among just the slots whose shards aren't chosen yet. There are always some, unless more
// copies are asked for than a layout allows.
spec fn last_resort(owners: [Shard], key: u64, chosen: [Shard]) -> Shard {
  opaque

  require has_slots(owners)

  unused = unused_slots(owners, chosen)
  if unused.is_empty() or chosen.size > u32.max_value() { return owners[0] }
  unused[drawn_slot(key, max_draws + chosen.size, unused.size)]
}

spec fn unused_slots(owners: [Shard], chosen: [Shard]) -> [Shard] {
  claim result.size <= owners.size

  owners.filter(owner => not chosen.has(owner))
}

spec fn drawn_slot(key: u64, draw: Size, slots: jump.SlotCount) -> Int {
  opaque

  claim 0 <= result < slots

  jump.landing(seed_of(key, draw), 0, slots)
}

// A key has as many copies as were asked for, each on a different shard that has some weight.
pub spec fn Layout.is_spread_over(self, chosen: [Shard], copies: Int) -> Bool {
  chosen.size == copies
    and all_different(chosen)
    and every shard in chosen { shard < @weights.size and @weights[shard] > 0 }
}

spec fn all_different(chosen: [Shard]) -> Bool {
  every later in 0..chosen.size {
    every earlier in 0..later { chosen[earlier] != chosen[later] }
  }
}

// The moves of some keys, in the keys' order. The first key has the index `first_key`.
pub spec fn planned(
  before: [Shard],
  after: [Shard],
  keys: [u64],
  copies: Int,
  first_key: Int,
) -> [Move] {
  require has_slots(before), has_slots(after)

  key = keys.last() else return []
  earlier = keys[..keys.size - 1]
  planned(before, after, earlier, copies, first_key) + moves_of_key(
    first_key + earlier.size,
    placement(before, key, copies),
    placement(after, key, copies),
  )
}

// Pairs the shards that a key leaves with those that it joins, in order.
spec fn moves_of_key(index: Int, was: [Shard], now: [Shard]) -> [Move] {
  opaque
  spec left = without(was, now)
  spec joined = without(now, was)
  claim result.size == if Size.of(index) is not none { min(left.size, joined.size) } else { 0 }
  claim every n, move in result {
    move.key_index == index and move.from == left[n] and move.to == joined[n]
  }

  key_index = Size.of(index) else return []
  (from, to) = (without(was, now), without(now, was))
  range_list(0, min(from.size, to.size)).map(n => Move { key_index, from: from[n], to: to[n] })
}

spec fn without(shards: [Shard], others: [Shard]) -> [Shard] {
  shards.filter(shard => not others.has(shard))
}

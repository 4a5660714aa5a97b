// Defines where a key belongs and how it moves, so an edit that changes an answer would lose the
// data that users have already placed. That goes for `seed_of` and `max_draws` too, which it shares
// with the code.
//
// None of this is ever run, but `place` and the bulk calls are proved to follow it. It only depends
// on the slots' owners and the shards' racks, so a layout that's restored from those places every
// key as before.

part of shards

spec fn has_slots(owners: [Shard]) -> Bool { 1 <= owners.size <= max_slots }

// The shards of a key's copies, with the first copy's shard first.
pub spec fn placement(owners: [Shard], racks: [Rack?], key: u64, copies: Int) -> [Shard] {
  opaque

  require has_slots(owners)
  claim result.size == max(copies, 0)

  topped_up(owners, racks, key, after_draws(owners, racks, key, copies, max_draws), copies)
}

// The shards that a key has after some draws. Each draw adds its shard, if that's open and needed.
spec fn after_draws(owners: [Shard], racks: [Rack?], key: u64, copies: Int, draws: Int) -> [Shard] {
  require has_slots(owners), 0 <= draws <= max_draws
  claim result.size <= min(max(copies, 0), draws)

  if draws == 0 { return [] }
  earlier = after_draws(owners, racks, key, copies, draws - 1)
  shard = owners[drawn_slot(key, draws - 1, owners.size)]
  if earlier.size >= copies or not is_open(owners, racks, earlier, shard) {
    earlier
  } else {
    earlier + [shard]
  }
}

// Adds the copies that are still missing when the draws have run out.
spec fn topped_up(
  owners: [Shard],
  racks: [Rack?],
  key: u64,
  chosen: [Shard],
  copies: Int,
) -> [Shard] {
  require has_slots(owners)
  decreases copies - chosen.size
  claim result.size == max(copies, chosen.size)

  if copies <= chosen.size { return chosen }
  earlier = topped_up(owners, racks, key, chosen, copies - 1)
  earlier + [last_resort(owners, racks, key, earlier)]
}

// A draw among just the slots whose shards are open. There are always some, unless more
// copies are asked for than a layout allows.
spec fn last_resort(owners: [Shard], racks: [Rack?], key: u64, chosen: [Shard]) -> Shard {
  opaque

  require has_slots(owners)

  open = open_slots(owners, racks, chosen)
  if open.is_empty() or chosen.size > u32.max_value() { return owners[0] }
  open[drawn_slot(key, max_draws + chosen.size, open.size)]
}

spec fn open_slots(owners: [Shard], racks: [Rack?], chosen: [Shard]) -> [Shard] {
  claim result.size <= owners.size

  owners.filter(owner => is_open(owners, racks, chosen, owner))
}

// The key isn't on this shard, and no other that it could go to is in a rack with fewer of its
// copies.
spec fn is_open(owners: [Shard], racks: [Rack?], chosen: [Shard], shard: Shard) -> Bool {
  not chosen.has(shard) and every other in owners {
    chosen.has(other) or held_in_rack(racks, chosen, shard) <= held_in_rack(racks, chosen, other)
  }
}

// How many of the chosen shards are in the same rack as `shard`.
pub spec fn held_in_rack(racks: [Rack?], chosen: [Shard], shard: Shard) -> Int {
  chosen.count(held => rack_id(racks, held) == rack_id(racks, shard))
}

// Tells racks apart, including those that shards without a rack count as.
pub spec fn rack_id(racks: [Rack?], shard: Shard) -> Int {
  if shard < racks.size and racks[shard] is some(rack) { rack } else { -1 - shard }
}

spec fn unused_slots(owners: [Shard], chosen: [Shard]) -> [Shard] {
  claim result.size <= owners.size

  owners.filter(owner => not chosen.has(owner))
}

spec fn drawn_slot(key: u64, draw: Size, slots: jump.SlotCount) -> Int {
  opaque

  claim 0 <= result < slots

  jump.landing(seed_of(key, draw), 0, slots)
}

// A key has as many copies as were asked for, each on a different shard that has some weight.
pub spec fn Layout.is_spread_over(self, chosen: [Shard], copies: Int) -> Bool {
  chosen.size == copies
    and all_different(chosen)
    and every shard in chosen { shard < @weights.size and @weights[shard] > 0 }
}

// No rack holds two more copies than another that has a shard with weight which the key isn't on.
pub spec fn Layout.is_spread_over_racks(self, chosen: [Shard]) -> Bool {
  every shard in chosen {
    every other, weight in @weights {
      weight == 0
        or chosen.has(u32(other))
        or held_in_rack(@racks, chosen, shard) < held_in_rack(@racks, chosen, u32(other)) + 2
    }
  }
}

pub spec fn are_in_different_racks(racks: [Rack?], chosen: [Shard]) -> Bool {
  every later in 0..chosen.size {
    every earlier in 0..later {
      rack_id(racks, chosen[earlier]) != rack_id(racks, chosen[later])
    }
  }
}

spec fn times_listed(shards: [Shard], shard: Int) -> Int { shards.count(listed => listed == shard) }

spec fn all_different(chosen: [Shard]) -> Bool {
  every later in 0..chosen.size {
    every earlier in 0..later { chosen[earlier] != chosen[later] }
  }
}

// The moves of some keys, in the keys' order. The first key has the index `first_key`.
pub spec fn planned(
  before: Layout,
  after: Layout,
  keys: [u64],
  copies: Int,
  first_key: Int,
) -> [Move] {
  require has_slots(before.owners), has_slots(after.owners)

  key = keys.last() else return []
  earlier = keys[..keys.size - 1]
  moves = moves_of_key(
    first_key + earlier.size,
    placement(before.owners, before.racks, key, copies),
    placement(after.owners, after.racks, key, copies),
  )

  planned(before, after, earlier, copies, first_key)
    + paired_by_rack(racks_in_plan(before, after), moves)
}

// Throughout a plan, a shard's rack is the one in the new layout, or in the old if the new lacks
// it.
pub spec fn racks_in_plan(before: Layout, after: Layout) -> [Rack?] {
  after.racks + before.racks[min(after.racks.size, before.racks.size)..]
}

// How many copies these moves bring to the rack that `shard` is in, less those that they take from
// it.
pub spec fn gained_by_rack(racks: [Rack?], moves: [Move], shard: Shard) -> Int {
  id = rack_id(racks, shard)
  moves.count(move => rack_id(racks, move.to) == id)
    - moves.count(move => rack_id(racks, move.from) == id)
}

// Pairs the shards that a key leaves with those that it joins, in order.
spec fn moves_of_key(index: Int, was: [Shard], now: [Shard]) -> [Move] {
  opaque
  spec left = without(was, now)
  spec joined = without(now, was)
  claim result.size == if Size.of(index) is not none { min(left.size, joined.size) } else { 0 }
  claim every n, move in result {
    move.key_index == index and move.from == left[n] and move.to == joined[n]
  }

  key_index = Size.of(index) else return []
  (from, to) = (without(was, now), without(now, was))
  range_list(0, min(from.size, to.size)).map(n => Move { key_index, from: from[n], to: to[n] })
}

spec fn without(shards: [Shard], others: [Shard]) -> [Shard] {
  shards.filter(shard => not others.has(shard))
}

// Pairs one key's moves again, so that they stay within a rack where they can.
spec fn paired_by_rack(racks: [Rack?], moves: [Move]) -> [Move] {
  opaque
  spec left = moves.map(move => move.from)
  spec joined = moves.map(move => move.to)
  claim result.size == moves.size
  claim every n, move in result {
    move.key_index == moves[n].key_index
      and move.from == left[n]
      and move.to == partner(racks, left, joined, n)
  }

  (from, to) = (moves.map(move => move.from), moves.map(move => move.to))
  range_list(0, moves.size).map(n => Move { ..moves[n], to: partner(racks, from, to, n) })
}

// The shard that `left[n]` is paired with. That's the first in its rack that's still unpaired, or
// else the next of those that are left over.
spec fn partner(racks: [Rack?], left: [Shard], joined: [Shard], n: Int) -> Shard {
  opaque

  require 0 <= n < left.size

  waiting = unpaired(racks, left[..n], joined)
  if first_in_rack(racks, waiting, left[n]) is some(at) { return waiting[at] }
  paired_so_far = joined.size - waiting.size
  unpaired(racks, left, joined).get(n - paired_so_far) else blank
}

// What remains of `joined` once each shard in `left` has taken the first one in its own rack.
spec fn unpaired(racks: [Rack?], left: [Shard], joined: [Shard]) -> [Shard] {
  claim joined.size - left.size <= result.size <= joined.size

  last = left.last() else return joined
  waiting = unpaired(racks, left[..left.size - 1], joined)
  if first_in_rack(racks, waiting, last) is some(at) { waiting.without(at) } else { waiting }
}

spec fn first_in_rack(racks: [Rack?], shards: [Shard], shard: Shard) -> Int? {
  shards.find_where(other => rack_id(racks, other) == rack_id(racks, shard))
}

// How many moves the plan's first `count` waves have.
pub spec fn Plan.moves_in_waves(self, count: Int) -> Int {
  if @whole_keys {
    @wave_edges.get(count) else @moves.size
  } else {
    min(count * @wave_limit, @moves.size)
  }
}

// With whole keys, these are the edges of the waves that hold the first `done` moves.
spec fn are_whole_waves(moves: [Move], edges: [Size], wave_limit: Int, done: Int) -> Bool {
  edges.size > 0
    and edges[0] == 0
    and edges[edges.size - 1] == done
    and done <= moves.size
    and every n in 1..edges.size { is_whole_wave(moves, edges[n - 1], edges[n], wave_limit) }
}

// The wave splits no key, and has no room left for all of the next key's moves.
spec fn is_whole_wave(moves: [Move], start: Int, end: Int, wave_limit: Int) -> Bool {
  0 <= start < end <= min(start + wave_limit, moves.size)
    and is_between_keys(moves, end)
    and (end == moves.size or end - start + move_count(moves, moves[end].key_index) > wave_limit)
}

spec fn is_between_keys(moves: [Move], edge: Int) -> Bool {
  0 <= edge <= moves.size and every earlier in 0..edge {
    every later in edge..moves.size { moves[earlier].key_index < moves[later].key_index }
  }
}

pub spec fn every_key_fits(moves: [Move], wave_limit: Int) -> Bool {
  every index: Int { move_count(moves, index) <= wave_limit }
}

// How many of the moves are for the key at `index`.
pub spec fn move_count(moves: [Move], index: Int) -> Int {
  moves.count(move => move.key_index == index)
}

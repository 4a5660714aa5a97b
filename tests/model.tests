// A slow, plain version of placement and plans, which shares no code with the package.

import shards { Layout, Move, Rack, Shard }

// The paper's own code, line for line.
fn jump(seed: u64, buckets: Int) -> Int {
  var key = seed, b = -1, j = 0
  while j < buckets {
    b = j
    key = key *% 2862933555777941757 +% 1
    j = (F64(b + 1) * (F64(1 << 31) / F64(Int(key >> 33) + 1))).to_int() else panic("too far")
  }

  b
}

fn splitmix(seed: u64, outputs: Int) -> u64 {
  var z = seed
  for _ in 0..outputs { z = z +% 0x9e3779b97f4a7c15 }
  z = (z ^ (z >> 30)) *% 0xbf58476d1ce4e5b9
  z = (z ^ (z >> 27)) *% 0x94d049bb133111eb
  z ^ (z >> 31)
}

pub fn place(owners: [Shard], key: u64, copies: Int) -> List<Shard> {
  var chosen: List<Shard> = [owners[jump(key, owners.size)]], draw = 1
  while chosen.size < copies {
    if draw < 64 {
      shard = owners[jump(splitmix(key, draw), owners.size)]
      if not chosen.has(shard) { chosen.push(shard) }
      draw += 1
    } else {
      unused = owners.filter(owner => not chosen.has(owner))
      chosen.push(unused[jump(splitmix(key, 64 + chosen.size), unused.size)])
    }
  }

  chosen
}

pub fn in_same_rack(racks: [Rack?], a: Shard, b: Shard) -> Bool {
  a == b or (racks[a] is not none and racks[a] == racks[b])
}

pub fn copies_in_rack(racks: [Rack?], chosen: [Shard], shard: Shard) -> Int {
  chosen.count(held => in_same_rack(racks, held, shard))
}

// The active shards that the key isn't on.
pub fn free_shards(layout: Layout, chosen: [Shard]) -> List<Shard> {
  List
    .filled_by(layout.weights.size, shard => u32(shard))
    .filter(shard => layout.weights[shard] > 0 and not chosen.has(shard))
}

// `place` above knows nothing of racks, so that it checks layouts without them a second way.
pub fn place_in_racks(layout: Layout, key: u64, copies: Int) -> List<Shard> {
  owners = layout.owners
  var chosen: List<Shard> = [owners[jump(key, owners.size)]], draw = 1
  while chosen.size < copies {
    free = free_shards(layout, chosen)
    fewest = free.map(shard => copies_in_rack(layout.racks, chosen, shard)).min()
    open = free.filter(shard => copies_in_rack(layout.racks, chosen, shard) == fewest)
    while draw < 64 and not open.has(owners[jump(splitmix(key, draw), owners.size)]) { draw += 1 }
    if draw < 64 {
      chosen.push(owners[jump(splitmix(key, draw), owners.size)])
      draw += 1
    } else {
      slots = owners.filter(owner => open.has(owner))
      chosen.push(slots[jump(splitmix(key, 64 + chosen.size), slots.size)])
    }
  }

  chosen
}

// Pairs the shards that each key leaves with those that it joins, in order.
pub fn moves(before: [Shard], after: [Shard], keys: [u64], copies: Int) -> List<Move> {
  var all = List<Move>()
  for key_index, key in keys {
    (was, now) = (place(before, key, copies), place(after, key, copies))
    joined = now.filter(shard => not was.has(shard))
    for n, from in was.filter(shard => not now.has(shard)) {
      all.push(Move { key_index, from, to: joined[n] })
    }
  }

  all
}

// Throughout a plan, a shard's rack is the one in the new layout, or in the old if the new lacks
// it.
pub fn racks_in_plan(before: Layout, after: Layout) -> List<Rack?> {
  List.filled_by(max(before.racks.size, after.racks.size), shard => {
    if shard < after.racks.size { after.racks[shard] } else { before.racks[shard] }
  })
}

pub fn moves_in_racks(before: Layout, after: Layout, keys: [u64], copies: Int) -> List<Move> {
  racks = racks_in_plan(before, after)
  var all = List<Move>()
  for key_index, key in keys {
    (was, now) = (place_in_racks(before, key, copies), place_in_racks(after, key, copies))
    left = was.filter(shard => not now.has(shard))
    var joined = now.filter(shard => not was.has(shard)), partners = Map<Shard, Shard>()
    for from in left {
      if joined.filter(shard => in_same_rack(racks, from, shard)) is [to, ..] {
        partners[from] = to
        joined.retain(shard => shard != to)
      }
    }

    for n, from in left.filter(shard => not partners.has(shard)) { partners[from] = joined[n] }
    for from in left { all.push(Move { key_index, from, to: partners[from] }) }
  }

  all
}

// Each key's moves join the current wave if there's room for all of them, and otherwise start the
// next. Returns none if some key's moves don't fit in any wave.
pub fn whole_key_waves(all: [Move], key_count: Size, wave_limit: Int) -> List<List<Move>>? {
  var waves = List<List<Move>>()
  for key_index in 0..key_count {
    own = all.filter(move => move.key_index == key_index)
    if own.is_empty() { continue }
    if own.size > wave_limit { return none }
    if waves.is_empty() or waves[waves.size - 1].size + own.size > wave_limit { waves.push([]) }
    waves[waves.size - 1].extend(own)
  }

  waves
}

// Pairs the shards that a key leaves with those that it joins, so that few moves cross racks.

part of shards

// Changes where the moves go, for each key that has more than one.
fn BlockMoves.keep_within_racks(edit self, rack_ids: [Int]) {
  var start: Size = 0, waiting = List<Shard>()
  while start < @key_indexes.size {
    var end = start + 1
    while end < @key_indexes.size and @key_indexes[end] == @key_indexes[start] { end += 1 }
    if end > start + 1 {
      pair_by_rack(rack_ids, @from[start..end], edit @to[start..end], edit waiting)
    }

    start = end
  }
}

// Puts the shards that a key joins in the order of their partners. `waiting` is working memory.
fn pair_by_rack(rack_ids: [Int], left: [Shard], edit joined: [Shard], edit waiting: List<Shard>) {
  waiting.clear()
  waiting.extend(joined)
  for n, from in left {
    found = waiting.find_where(to => rack_ids[to] == rack_ids[from])
    joined[n] = if found is some(at) { waiting.remove(at) } else { blank }
  }

  var next = 0
  for edit to in joined {
    if to != blank { continue }
    to = waiting[next]
    next += 1
  }
}

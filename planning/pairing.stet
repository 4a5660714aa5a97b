// Pairs the shards that a key leaves with those that it joins, so that few moves cross racks.

part of shards

// Changes where the moves go, for each key that has more than one.
fn Change.keep_within_racks(self, edit moves: BlockMoves) {
  proved require not @rack_ids.is_empty(),
    every index in moves.key_indexes { moves.first_key + index < key_index_limit }
  claim moves.listed() == each_key_paired(@racks(), (old moves).listed())

  count = moves.key_indexes.size
  var start: Size = 0, waiting = List<Shard>()
  while start < count {
    // A key's moves are next to each other, and those of the keys before `start` are done.
    invariant moves.is_paired_until(old moves, @racks(), start)

    var end = start + 1
    while end < count and moves.key_indexes[end] == moves.key_indexes[start] { end += 1 }
    spec before = moves
    if end > start + 1 {
      @pair_by_rack(moves.from[start..end], edit moves.to[start..end], edit waiting)
    }

    proof next_key_is_paired(@racks(), old moves, before, moves, start, end)
    start = end
  }
}

// Puts the shards that a key joins in the order of their partners. `waiting` is working memory.
fn Change.pair_by_rack(self, left: [Shard], edit joined: [Shard], edit waiting: List<Shard>) {
  proved require not @rack_ids.is_empty(), left.size == joined.size
  spec racks = @racks()
  claim every n, to in joined { to == partner(racks, left, old joined, n) }

  waiting.clear()
  waiting.extend(joined)
  for n, from in left {
    invariant waiting == unpaired(racks, left[..n], old joined)
    invariant every done in 0..n { is_first_choice(racks, left, old joined, done, joined[done]) }

    found = waiting.find_where(to => @rack_ids[to] == @rack_ids[from])
    prove found == first_in_rack(racks, waiting, from)
    joined[n] = if found is some(at) { waiting.remove(at) } else { blank }
  }

  var next = 0
  for n in 0..joined.size {
    invariant next == left_over_before(racks, left, old joined, n)
    invariant every other, to in joined {
      if other < n {
        to == partner(racks, left, old joined, other)
      } else {
        is_first_choice(racks, left, old joined, other, to)
      }
    }

    if joined[n] != blank { continue }
    joined[n] = waiting[next]
    next += 1
  }
}

// A pretend cluster, on which tests carry out a plan's moves.

import shards { Layout, Move, Shard }

// The shards that hold each key. They're sorted, since a move says nothing of a copy's rank.
pub data Cluster { holders: List<List<Shard>> }

// Puts each key where `place` says.
pub fn Cluster.new(layout: Layout, keys: [u64], copies: Int) -> Cluster {
  Cluster { holders: keys.map(key => layout.place(key, copies).sorted()) }
}

pub fn Cluster.carry_out(edit self, move: Move) {
  edit held = @holders[move.key_index]
  expect not held.has(move.to)
  at = held.find(move.from) else panic("a copy was moved from a shard that doesn't hold it")
  held[at] = move.to
  held.sort()
}

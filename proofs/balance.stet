// Says what a tally holds, and why the parts' tallies add up.

part of shards

// These are each shard's counts for the first `keys` keys.
spec fn are_counts(
  first_copies: [Int],
  replicas: [Int],
  shards: [Shard],
  copies: Int,
  keys: Int,
) -> Bool {
  0 <= keys * copies <= shards.size
    and replicas.size == first_copies.size
    and every shard, count in first_copies {
      count == first_copies_on(shards, copies, keys, shard)
        and count + replicas[shard] == times_listed(shards[..keys * copies], shard)
    }
}

spec fn Tally.counts(self, shards: [Shard], copies: Int, keys: Int, shard_count: Int) -> Bool {
  @first_copies.size == shard_count and are_counts(@first_copies, @replicas, shards, copies, keys)
}

spec fn is_sum_of(sums: [Int], a: [Int], b: [Int]) -> Bool {
  sums.size == a.size and sums.size <= b.size and every i, sum in sums { sum == a[i] + b[i] }
}

proof fn tallies_add_up(
  placements: Placements,
  start: Int,
  end: Int,
  before: Tally,
  part: Tally,
  after: Tally,
) {
  spec shards = placements.shards
  spec copies = placements.copies
  spec shard_count = placements.weights.size

  require 0 <= start <= end,
    end * copies <= shards.size,
    before.counts(shards, copies, start, shard_count)
  require part.counts(shards[start * copies..end * copies], copies, end - start, shard_count)
  require is_sum_of(after.first_copies, before.first_copies, part.first_copies),
    is_sum_of(after.replicas, before.replicas, part.replicas)

  claim after.counts(shards, copies, end, shard_count)

  prove every shard, count in after.first_copies {
    count == first_copies_on(shards, copies, end, shard)
  } by {
    first_copies_add_up(shards, copies, start, end, end - start, shard)
  }
}

proof fn first_copies_add_up(
  shards: [Shard],
  copies: Int,
  start: Int,
  end: Int,
  keys: Int,
  shard: Int,
) {
  require copies >= 1, 0 <= start, 0 <= keys <= end - start, end * copies <= shards.size
  decreases keys
  claim first_copies_on(shards, copies, start + keys, shard)
    == first_copies_on(shards, copies, start, shard)
      + first_copies_on(shards[start * copies..end * copies], copies, keys, shard)

  if keys > 0 {
    first_copies_add_up(shards, copies, start, end, keys - 1, shard)
  }
}

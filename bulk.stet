// Places many keys at once, on every core.

part of shards

// A block's working lists fit in one core's cache.
const block_size = 4096

// The shards of each of a list of keys.
pub type Placements {
  pub readonly copies: Int where it >= 1,
  // Each key's shards in turn, so the first key's are `shards[..copies]`.
  pub readonly shards: List<Shard>,
  // The layout's weights at the time, which the balance is measured against.
  weights: List<Size>,
}

pub fn Placements.key_count(self) -> Size { @shards.size / @copies }

// Returns the shards of the key at `index`, with the first copy's shard first.
pub fn Placements.shards_of(self, index: Int) -> [Shard] {
  require 0 <= index < @key_count()

  @shards[index * @copies..(index + 1) * @copies]
}

// Gives each key the same shards as `place` does.
pub fn Layout.place_all(self, keys: [u64], copies: Int = 1) -> Placements fails Problem {
  tested claim if succeeds {
    result.key_count() == keys.size
      and every i, key in keys { @place(key, copies) == result.shards_of(i) }
  }

  @check_copies(copies)

  var shards = List<Shard>.filled(keys.size * copies, 0)
  shards.parallel_chunks(block_size * copies, (start, edit block) => {
    _ = @place_block(keys[start / copies..(start + block.size) / copies], copies, edit block)
  })

  Placements { copies, shards, weights: @weights }
}

// A key that needs more copies: where it is in its block, and how many it has so far.
type Waiting { index: u32, placed: u32 }

// Makes one draw for all the keys, and then each further draw for just those that still need it.
// Returns the highest slot that each key's shards depend on.
fn Layout.place_block(self, keys: [u64], copies: Int, edit shards: [Shard]) -> List<u32> {
  require shards.size == keys.size * copies

  var slots = List<u32>.filled(keys.size, 0), estimator = Estimator()
  lanes.find_slots(keys, @owners.size, edit slots, edit estimator)
  for i, slot in slots { shards[i * copies] = @owners[slot] }
  if copies == 1 { return slots }

  var highest = copy slots
  var waiting = List.filled_by(keys.size, i => Waiting { index: u32(i), placed: 1 })
  var seeds = List<u64>.filled(keys.size, 0)
  for draw in 1..max_draws {
    count = waiting.size
    if count == 0 { break }

    for i, key in waiting { seeds[i] = keys[key.index] }
    turn_into_seeds(edit seeds[..count], draw)
    lanes.find_slots(seeds[..count], @owners.size, edit slots[..count], edit estimator)
    for i, key in waiting { highest[key.index] = max(highest[key.index], slots[i]) }
    accept_draws(@owners, slots[..count], copies, edit waiting, edit shards)
  }

  for key in waiting {
    highest[key.index] = u32(@owners.size - 1)
    edit chosen = shards.chunk(key.index, copies)
    for placed in Int(key.placed)..copies {
      chosen[placed] = @draw_unused_shard(keys[key.index], chosen[..placed])
    }
  }

  highest
}

simd fn turn_into_seeds(edit keys: [u64], draw: Size) {
  for edit key in keys { key = seed_of(key, draw) }
}

// Gives each waiting key the shard that it drew, unless it's on that one already, and leaves only
// the keys that still need more. Whether a draw is wasted can't be predicted, so nothing branches
// on it: a wasted one is stored too, where the next draw will overwrite it.
fn accept_draws(
  owners: [Shard],
  slots: [u32],
  copies: Int,
  edit waiting: List<Waiting>,
  edit shards: [Shard],
) {
  require slots.size == waiting.size

  var kept: Size = 0
  for i, slot in slots {
    key = waiting[i]
    shard = owners[slot]
    first = key.index * copies
    var is_new = true
    for earlier in shards[first..first + key.placed] { is_new = is_new & (earlier != shard) }

    shards[first + key.placed] = shard
    placed = key.placed + u32(Int(is_new))
    waiting[kept] = Waiting { index: key.index, placed }
    kept += Int(placed < copies)
  }

  waiting.truncate(kept)
}

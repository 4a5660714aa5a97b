// Places many keys at once, on every core.

part of shards

// How many keys are worked on together. A block's working lists fit in one core's cache.
fn block_size(copies: Size) -> Size {
  claim result > 0

  if copies <= 4 { 8192 } else { 2048 }
}

// The shards of each of a list of keys.
pub type Placements {
  pub readonly copies: Int where it >= 1,
  // Each key's shards in turn, so the first key's are `shards[..copies]`.
  pub readonly shards: List<Shard>,
  // The layout's weights at the time, which the balance is measured against.
  weights: List<Size>,
}

pub fn Placements.key_count(self) -> Size { @shards.size / @copies }

// Returns the shards of the key at `index`, with the first copy's shard first.
pub fn Placements.shards_of(self, index: Int) -> [Shard] {
  require 0 <= index < @key_count()

  @shards[index * @copies..(index + 1) * @copies]
}

// Gives each key the same shards as `place` does.
pub fn Layout.place_all(self, keys: [u64], copies: Int = 1) -> Placements fails Problem {
  tested claim if succeeds {
    result.key_count() == keys.size
      and every i, key in keys { @place(key, copies) == result.shards_of(i) }
  }

  @check_copies(copies)

  var shards = List<Shard>.filled(keys.size * copies, 0)
  shards.parallel_chunks(batch_size(keys.size, copies) * copies, (start, edit batch) => {
    @place_batch(keys[start / copies..(start + batch.size) / copies], copies, edit batch)
  })

  Placements { copies, shards, weights: @weights }
}

// One core takes a batch of blocks at a time, and uses the same working memory for them all.
fn batch_size(key_count: Size, copies: Size) -> Size {
  block_size(copies) * (key_count / block_size(copies) / 128).clamp(1, 64)
}

type Scratch { estimator: Estimator, seeds: List<u64> }

fn Scratch.new() -> Scratch { Scratch { estimator: Estimator(), seeds: [] } }

fn Layout.place_batch(self, keys: [u64], copies: Size, edit shards: [Shard]) {
  var scratch = Scratch(), slots = Columns(), chosen = Columns()
  for start in 0..keys.size by block_size(copies) {
    block = keys[start..].first_items(block_size(copies))
    @draw_first_slots(block, copies, edit slots, edit scratch)
    @accept_first_slots(slots, copies, edit chosen)
    @draw_further(block, slots.copies, edit chosen, edit scratch)
    chosen.interleave(edit shards[start * copies..(start + block.size) * copies])
  }
}

// Makes the draws that every key needs, which is one for each copy.
fn Layout.draw_first_slots(
  self,
  keys: [u64],
  copies: Size,
  edit slots: Columns,
  edit scratch: Scratch,
) {
  slots.reshape(keys.size, min(copies, max_draws))
  for draw in 0..slots.copies {
    @draw_slots(keys, draw, edit slots.column(draw), edit scratch)
  }
}

// Sets `chosen` to the shards that those draws give. It's blank where they were wasted.
fn Layout.accept_first_slots(self, slots: Columns, copies: Size, edit chosen: Columns) {
  chosen.reshape(slots.key_count, copies)
  for draw in 0..slots.copies {
    picks.pick(@owners, slots.column(draw), edit chosen.column(draw))
    chosen.accept_column(draw)
  }

  for number in slots.copies..copies { chosen.column(number).fill(blank) }
}

// Fills in the blanks, from draw number `draw` on. Each draw is made for just the keys that need
// it.
fn Layout.draw_further(self, keys: [u64], draw: Size, edit chosen: Columns, edit scratch: Scratch) {
  decreases max_draws - draw

  if chosen.copies == 1 { return }
  indexes = picks.equal_to(chosen.column(chosen.copies - 1), blank).indexes()
  if indexes.is_empty() { return }

  waiting = picks.picked(keys, indexes)
  var theirs = chosen.picked(indexes)
  if draw < max_draws {
    var slots = List<u32>.filled(waiting.size, 0), drawn = List<Shard>.filled(waiting.size, 0)
    @draw_slots(waiting, draw, edit slots, edit scratch)
    picks.pick(@owners, slots, edit drawn)
    theirs.accept(edit drawn)
    @draw_further(waiting, draw + 1, edit theirs, edit scratch)
  } else {
    @draw_unused_shards(waiting, edit theirs)
  }

  chosen.put_back(theirs, indexes)
}

fn Layout.draw_unused_shards(self, keys: [u64], edit chosen: Columns) {
  var shards = List<Shard>.filled(chosen.copies, 0)
  for i, key in keys {
    for number in 0..chosen.copies {
      edit shard = chosen.column(number)[i]
      if shard == blank { shard = @draw_unused_shard(key, shards[..number]) }
      shards[number] = shard
    }
  }
}

fn Layout.draw_slots(self, keys: [u64], draw: Size, edit slots: [u32], edit scratch: Scratch) {
  if draw == 0 {
    return lanes.find_slots(keys, @owners.size, edit slots, edit scratch.estimator)
  }

  scratch.seeds.grow_to(keys.size, 0)
  make_seeds(keys, draw, edit scratch.seeds[..keys.size])
  lanes.find_slots(scratch.seeds[..keys.size], @owners.size, edit slots, edit scratch.estimator)
}

simd fn make_seeds(keys: [u64], draw: Size, edit seeds: [u64]) {
  require seeds.size == keys.size, draw > 0

  simd512.enable()
  for i, key in keys { seeds[i] = seed_of(key, draw) }
}

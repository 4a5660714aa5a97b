// Says what a block's columns hold at each stage of placing it, and why that's so.

part of shards

spec fn Layout.has_room_for(self, copies: Int) -> Bool {
  has_slots(@owners) and 1 <= copies <= @active_shards
}

spec fn Layout.drawn_shard(self, key: u64, draw: Size) -> Shard {
  require has_slots(@owners)

  @owners[drawn_slot(key, draw, @owners.size)]
}

// The first columns have the slots of the keys' first draws.
spec fn Layout.are_draws(self, keys: [u64], slots: Columns, draws: Size) -> Bool {
  has_slots(@owners) and every draw in 0..draws {
    every i, key in keys { slots.at(draw, i) == drawn_slot(key, draw, @owners.size) }
  }
}

// The first `width` columns have the shards of the key at `index`, and then blanks.
spec fn holds(chosen: Columns, index: Int, shards: [Shard], width: Int) -> Bool {
  every number in 0..width {
    chosen.at(number, index) == if number < shards.size { shards[number] } else { blank }
  }
}

spec fn Layout.has_drawn(self, keys: [u64], chosen: Columns, draws: Int, width: Int) -> Bool {
  has_slots(@owners) and 0 <= draws <= max_draws and every i, key in keys {
    holds(chosen, i, after_draws(@owners, @racks, key, chosen.copies, draws), width)
  }
}

spec fn Layout.is_placed(self, key: u64, chosen: Columns, index: Int) -> Bool {
  has_slots(@owners) and every number in 0..chosen.copies {
    chosen.at(number, index) == placement(@owners, @racks, key, chosen.copies)[number]
  }
}

spec fn Layout.has_placed(self, keys: [u64], chosen: Columns) -> Bool {
  every i, key in keys { @is_placed(key, chosen, i) }
}

// The first `count` keys' shards are in `shards`, one key after another.
spec fn Layout.has_rows(self, keys: [u64], copies: Int, shards: [Shard], count: Int) -> Bool {
  has_slots(@owners) and count <= keys.size and every i in 0..count {
    every number in 0..copies {
      shards.get(i * copies + number) == placement(@owners, @racks, keys[i], copies)[number]
    }
  }
}

// The first `keys_done` keys of a batch have their shards.
spec fn Layout.has_batch(self, keys: [u64], copies: Int, keys_done: Int, shards: [Shard]) -> Bool {
  opaque

  0 <= keys_done <= keys.size
    and shards.size == keys.size * copies
    and @has_rows(keys, copies, shards, keys_done)
}

spec fn Layout.has_batches(
  self,
  keys: [u64],
  copies: Int,
  size: Int,
  keys_done: [Size],
  shards: [Shard],
) -> Bool {
  size > 0
    and copies > 0
    and shards.size == keys.size * copies
    and keys_done.size == (keys.size + size - 1) / size
    and every number, count in keys_done {
      @has_batch(part_of(keys, number, size), copies, count, part_of(shards, number, size * copies))
    }
}

spec fn are_all_done(keys: [u64], size: Int, keys_done: [Size]) -> Bool {
  every number, done in keys_done { done == part_of(keys, number, size).size }
}

spec fn part_of<T: Exact>(items: [T], number: Int, size: Int) -> [T] {
  start = max(0, min(number * size, items.size))
  items[start..max(start, min(start + size, items.size))]
}

proof fn batches_give_rows(
  layout: Layout,
  keys: [u64],
  copies: Int,
  size: Int,
  keys_done: [Size],
  shards: [Shard],
  count: Int,
) {
  require has_slots(layout.owners), layout.has_batches(keys, copies, size, keys_done, shards)
  require 0 <= count <= keys_done.size, are_all_done(keys, size, keys_done)
  decreases count
  claim layout.has_rows(keys, copies, shards, min(count * size, keys.size))

  if count > 0 {
    batches_give_rows(layout, keys, copies, size, keys_done, shards, count - 1)
    (batch, rows) = (part_of(keys, count - 1, size), part_of(shards, count - 1, size * copies))
    prove layout.has_rows(batch, copies, rows, batch.size)
  }
}

proof fn what_is_passed_on(
  chosen: Columns,
  index: Int,
  shards: [Shard],
  number: Int,
  shard: Shard,
) {
  require number >= 0, holds(chosen, index, shards, number), not shards.has(blank)
  decreases number
  claim chosen.passed_on(number, index, shard)
    == if number > shards.size or shards[..number].has(shard) { blank } else { shard }

  if number > 0 { what_is_passed_on(chosen, index, shards, number - 1, shard) }
}

// The round of the next copy of the key at `index`, less its copies in the same rack as `shard`.
spec fn leeway_of(
  rack_ids: [RackId],
  rounds: [Int],
  chosen: Columns,
  index: Int,
  shard: Shard,
  width: Int,
) -> Int {
  require width < rounds.size

  if width <= 0 { return 0 }
  earlier = leeway_of(rack_ids, rounds, chosen, index, shard, width - 1)
  held = chosen.at(width - 1, index)
  if held == blank { return earlier }
  earlier
    + rounds[width]
    - rounds[width - 1]
    - Int((rack_ids.get(held) else 0) == (rack_ids.get(shard) else 0))
}

spec fn Layout.rounds(self, width: Int) -> [Int] {
  opaque

  require width >= 0
  claim result.size == width + 1
    and every number, round in result { round == @rack_sizes.round(number) }

  range_list(0, width + 1).map(number => @rack_sizes.round(number))
}

spec fn Layout.uncrowded(self, chosen: Columns, index: Int, shard: Shard, width: Size) -> Shard {
  if leeway_of(@rack_ids, @rounds(width), chosen, index, shard, width) < 0 { blank } else { shard }
}

// `offer` is the shard of this draw if that's open. If not, it's blank or a shard that the key has.
spec fn Layout.is_offer(self, key: u64, copies: Int, draw: Size, offer: Shard) -> Bool {
  if not (has_slots(@owners) and draw < max_draws) { return false }
  (before, shard) = (after_draws(@owners, @racks, key, copies, draw), @drawn_shard(key, draw))
  before.size >= copies
    or if is_open(@owners, @racks, before, shard) {
      offer == shard
    } else {
      offer == blank or before.has(offer)
    }
}

proof fn leeway_counts_rack(
  layout: Layout,
  chosen: Columns,
  index: Int,
  shards: [Shard],
  shard: Shard,
  rounds: [Int],
  width: Int,
) {
  require 0 <= width < rounds.size,
    holds(chosen, index, shards, width),
    layout.is_spread_over(shards, shards.size)
  require shard < layout.weights.size,
    every number, round in rounds { round == layout.rack_sizes.round(number) }
  decreases width

  spec count = min(width, shards.size)
  claim leeway_of(layout.rack_ids, rounds, chosen, index, shard, width)
    == rounds[count] - held_in_rack(layout.racks, shards[..count], shard)

  if width > 0 {
    leeway_counts_rack(layout, chosen, index, shards, shard, rounds, width - 1)
  }
}

proof fn draw_is_offered(
  layout: Layout,
  key: u64,
  chosen: Columns,
  index: Int,
  draw: Size,
  width: Size,
) {
  require layout.has_room_for(chosen.copies),
    draw < max_draws,
    width >= min(draw, chosen.copies - 1)

  spec before = after_draws(layout.owners, layout.racks, key, chosen.copies, draw)
  spec shard = layout.drawn_shard(key, draw)

  require holds(chosen, index, before, width)

  claim layout.is_offer(key, chosen.copies, draw, layout.uncrowded(chosen, index, shard, width))
  claim if draw == 0 or layout.rack_sizes.shards_with_racks == 0 {
    layout.is_offer(key, chosen.copies, draw, shard)
  }

  if before.size < chosen.copies {
    draws_are_spread(layout, key, chosen.copies, draw)
    open_shards_follow_rounds(layout, before)
    leeway_counts_rack(layout, chosen, index, before, shard, layout.rounds(width), width)
    if layout.rack_sizes.shards_with_racks == 0 { unused_shards_are_open(layout, before) }
  }
}

// What a column holds once a key's next draw has been offered to it.
proof fn offer_is_a_draw(
  layout: Layout,
  key: u64,
  chosen: Columns,
  index: Int,
  draw: Size,
  offer: Shard,
  number: Int,
) {
  require layout.has_room_for(chosen.copies), draw < max_draws, 0 <= number < chosen.copies
  require layout.is_offer(key, chosen.copies, draw, offer)

  spec before = after_draws(layout.owners, layout.racks, key, chosen.copies, draw)
  spec after = after_draws(layout.owners, layout.racks, key, chosen.copies, draw + 1)

  require holds(chosen, index, before, number)

  claim if number < before.size {
    before[number] != blank and number < after.size and after[number] == before[number]
  } else {
    chosen.passed_on(number, index, offer)
      == if number < after.size { after[number] } else { blank }
  }

  what_is_passed_on(chosen, index, before, number, offer)
}

proof fn column_is_accepted(
  layout: Layout,
  keys: [u64],
  before: Columns,
  after: Columns,
  draw: Size,
) {
  require layout.has_room_for(before.copies), draw < min(before.copies, max_draws)
  require before.key_count == keys.size,
    after.has_shape(keys.size, before.copies),
    layout.has_drawn(keys, before, draw, draw)

  spec drawn = before.column(draw)

  require every i, key in keys { layout.is_offer(key, before.copies, draw, drawn[i]) }
  require every earlier in 0..draw { after.has_accepted(before, drawn, earlier) }
  require every i, shard in drawn { after.at(draw, i) == before.passed_on(draw, i, shard) }

  claim layout.has_drawn(keys, after, draw + 1, draw + 1)

  prove every i, key in keys {
    every number in 0..draw + 1 {
      shards = after_draws(layout.owners, layout.racks, key, before.copies, draw + 1)
      after.at(number, i) == if number < shards.size { shards[number] } else { blank }
    }
  } by {
    offer_is_a_draw(layout, key, before, i, draw, drawn[i], number)
  }
}

proof fn draw_is_accepted(
  layout: Layout,
  keys: [u64],
  before: Columns,
  drawn: [Shard],
  after: Columns,
  draw: Size,
) {
  require layout.has_room_for(before.copies), draw < max_draws, drawn.size == keys.size
  require after.copies == before.copies, layout.has_drawn(keys, before, draw, before.copies)
  require every i, key in keys { layout.is_offer(key, before.copies, draw, drawn[i]) }
  require every number in 0..before.copies { after.has_accepted(before, drawn, number) }
  claim layout.has_drawn(keys, after, draw + 1, after.copies)

  prove every i, key in keys {
    every number in 0..before.copies {
      shards = after_draws(layout.owners, layout.racks, key, before.copies, draw + 1)
      after.at(number, i) == if number < shards.size { shards[number] } else { blank }
    }
  } by {
    offer_is_a_draw(layout, key, before, i, draw, drawn[i], number)
  }
}

proof fn full_row_is_placed(layout: Layout, key: u64, chosen: Columns, index: Int, draws: Int) {
  require layout.has_room_for(chosen.copies), 1 <= draws <= max_draws

  spec drawn = after_draws(layout.owners, layout.racks, key, chosen.copies, draws)

  require holds(chosen, index, drawn, chosen.copies)

  claim if chosen.copies == 1 or chosen.at(chosen.copies - 1, index) != blank {
    drawn.size == chosen.copies and layout.is_placed(key, chosen, index)
  }

  if drawn.size == chosen.copies {
    enough_draws(layout.owners, layout.racks, key, chosen.copies, draws)
  }
}

proof fn all_are_put_back(
  layout: Layout,
  keys: [u64],
  before: Columns,
  waiting: [u64],
  part: Columns,
  indexes: [u32],
  after: Columns,
) {
  require before.key_count == keys.size,
    after.has_shape(keys.size, before.copies),
    part.copies == before.copies
  require has_slots(layout.owners), picks.is_increasing(indexes), waiting.size == indexes.size
  require every n, index in indexes { index < keys.size and waiting[n] == keys[index] }
  require every i, key in keys {
    layout.is_placed(key, before, i) or any index in indexes { index == i }
  }

  require layout.has_placed(waiting, part)
  require every number in 0..after.copies { after.is_put_back(before, part, indexes, number) }
  claim layout.has_placed(keys, after)
}

// Each of a key's copies comes either from its draws or from the last resort.
proof fn next_copy(layout: Layout, key: u64, copies: Int, number: Int) {
  require layout.has_room_for(copies), 0 <= number < copies

  spec drawn = after_draws(layout.owners, layout.racks, key, copies, max_draws)
  spec all = placement(layout.owners, layout.racks, key, copies)
  claim layout.is_spread_over(all[..number], number) and layout.is_spread_over_racks(all[..number])
  claim layout.is_spread_over(all[..number + 1], number + 1)
  claim if number < drawn.size {
    all[number] == drawn[number] and drawn[number] != blank
  } else {
    all[number] == last_resort(layout.owners, layout.racks, key, all[..number])
  }

  placement_is_spread(layout, key, copies)
  top_up_only_grows(layout.owners, layout.racks, key, drawn, number + 1, copies)
  placement_only_grows(layout.owners, layout.racks, key, number, copies)
  if number > 0 { placement_is_spread(layout, key, number) }
}

proof fn block_gives_rows(layout: Layout, keys: [u64], chosen: Columns, rows: [Shard]) {
  require has_slots(layout.owners),
    layout.has_placed(keys, chosen),
    rows.size == keys.size * chosen.copies
  require every number in 0..chosen.copies {
    every i in 0..keys.size { rows.get(i * chosen.copies + number) == chosen.at(number, i) }
  }

  claim layout.has_rows(keys, chosen.copies, rows, keys.size)
}

proof fn rows_are_spread(layout: Layout, keys: [u64], placements: Placements) {
  spec copies = placements.copies

  require layout.has_room_for(copies), placements.shards.size == keys.size * copies
  require layout.has_rows(keys, copies, placements.shards, keys.size)

  claim placements.key_count() == keys.size
  claim every i, key in keys {
    placements.shards_of(i) == placement(layout.owners, layout.racks, key, copies)
  }

  claim every i in 0..keys.size { layout.is_spread_over(placements.shards_of(i), copies) }
  claim every i in 0..keys.size { layout.is_spread_over_racks(placements.shards_of(i)) }

  prove every i, key in keys {
    layout.is_spread_over(placements.shards_of(i), copies)
      and layout.is_spread_over_racks(placements.shards_of(i))
  } by {
    placement_is_spread(layout, key, copies)
  }
}

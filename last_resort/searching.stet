// Finds the last resort's slot by guessing where it is, counting the unused slots before the guess,
// and walking on from there.

part of shards

// Finishes the keys that `draw_unused_shards` has left.
fn Layout.search_unused_shards(self, keys: [u64], index: GroupIndex, edit chosen: Columns) {
  proved require @has_room_for(chosen.copies), chosen.key_count == keys.size, not @has_racks()
  proved require @has_begun(keys, chosen), @has_group_index(index)
  spec copies = old chosen.copies
  claim chosen.has_shape(keys.size, copies) and @has_placed(keys, chosen)

  var shards = List<Shard>.filled(chosen.copies, 0), is_chosen = List.filled(@weights.size, false)
  for i, key in keys {
    invariant every later in i..keys.size {
      every n in 0..copies { chosen.at(n, later) == (old chosen).at(n, later) }
    }

    prove @is_begun(key, chosen, i)
    if chosen.column(chosen.copies - 1)[i] != blank { continue }
    for number, edit shard in shards { shard = chosen.column(number)[i] }
    @search_for_missing(key, index, edit shards, edit is_chosen)
    spec before = chosen
    for number, shard in shards {
      invariant every n in 0..copies {
        every other in 0..keys.size {
          chosen.at(n, other)
            == if other == i and n < number { shards[n] } else { before.at(n, other) }
        }
      }

      chosen.column(number)[i] = shard
    }
  }
}

// Fills in one key's blanks. `is_chosen` is working memory, which is false for every shard.
fn Layout.search_for_missing(
  self,
  key: u64,
  index: GroupIndex,
  edit shards: [Shard],
  edit is_chosen: [Bool],
) {
  proved require @has_room_for(shards.size),
    not @has_racks(),
    @has_group_index(index),
    @marks(is_chosen, [])
  spec wanted = placement(@owners, @racks, key, shards.size)
  spec drawn = after_draws(@owners, @racks, key, shards.size, max_draws)
  proved require every n, shard in shards {
    if shard == blank { n >= drawn.size } else { shard == wanted[n] }
  }

  claim shards == wanted and @marks(is_chosen, [])

  var closed = List<read Group>()
  closed.reserve(shards.size)
  for number in 0..shards.size {
    invariant shards[..number] == wanted[..number] and shards[number..] == (old shards)[number..]

    // The marks and the groups are those of just the shards so far.
    invariant @marks(is_chosen, shards[..number]) and @are_groups_of(closed, shards[..number])

    proof next_copy(self, key, shards.size, number)
    if shards[number] == blank {
      shards[number] = @draw_by_searching(key, shards[..number], closed, is_chosen)
    }

    closed.push(index.of_shard[shards[number]])
    is_chosen[shards[number]] = true
  }

  for number, shard in shards {
    invariant is_chosen.size == @weights.size and every other, is_marked in is_chosen {
      if is_marked { shards[number..].has(u32(other)) }
    }

    is_chosen[shard] = false
  }
}

// `closed` has the chosen shards' groups.
fn Layout.draw_by_searching(
  self,
  key: u64,
  chosen: [Shard],
  closed: [read Group],
  is_chosen: [Bool],
) -> Shard {
  proved require has_slots(@owners), @can_extend(chosen), not @has_racks()
  proved require @are_groups_of(closed, chosen), @marks(is_chosen, chosen)
  claim terminates
  claim result == last_resort(@owners, @racks, key, chosen)

  proof unused_slots_add_up(self, chosen)
  proof unused_shards_are_open(self, chosen)
  unused_count = @owners.size - chosen.sum(shard => @weights[shard])
  target = jump.slot_of(seed_of(key, max_draws + chosen.size), unused_count)
  prove target == drawn_slot(key, max_draws + chosen.size, unused_count)
  prove last_resort(@owners, @racks, key, chosen) == unused_slots(@owners, chosen)[target]

  // Walking this far takes about as long as counting does.
  near = 4 * chosen.size + 8

  // The drawn slot is in `low..high`, and there are so many unused slots before each end.
  var low = 0, high: Int = @owners.size, before_low = 0, before_high = unused_count, tries = 0
  loop {
    invariant 0 <= low < high <= @owners.size and before_low <= target < before_high
    invariant before_low == @unused_before(chosen, low)
      and before_high == @unused_before(chosen, high)
    decreases high - low

    // That's how far on it would be if those in between were evenly spaced.
    ahead = (target - before_low) * (high - low) / (before_high - before_low)
    if ahead < near {
      end = min(low + 2 * near, high)
      for step, owner in @owners[low..end] {
        invariant before_low == @unused_before(chosen, low + step) and before_low <= target

        proof run_is_unused(@owners, chosen, low + step, Run { shard: owner, slots: 1 })
        before_low += Int(not is_chosen[owner])
        if before_low > target { return owner }
      }

      low = end
    }

    // A guess aims short, since a walk only goes forward. Where guesses do badly, the range is
    // halved.
    tries += 1
    should_halve = ahead < near or (tries > 4 and tries % 2 == 1)
    middle = if should_halve { (low + high) / 2 } else { low + ahead - near / 2 }
    for group in closed { group.prefetch(middle) }

    proof groups_count_used_slots(self, chosen, closed, middle)
    count = open_before_slot(closed, middle)
    if count <= target {
      (low, before_low) = (middle, count)
    } else {
      (high, before_high) = (middle, count)
    }
  }
}

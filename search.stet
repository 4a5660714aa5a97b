// Makes the last resort's draw for the bulk calls, where there are no racks and a key's shards have
// too many runs to step over. This counts their slots before a guessed one, and walks on from
// there.

part of shards

// Finishes the keys that `draw_unused_shards` has left.
fn Layout.search_unused_shards(self, keys: [u64], index: GroupIndex, edit chosen: Columns) {
  proved require @has_room_for(chosen.copies), chosen.key_count == keys.size, not @has_racks()
  proved require @has_begun(keys, chosen), @has_group_index(index)
  spec copies = old chosen.copies
  claim chosen.has_shape(keys.size, copies) and @has_placed(keys, chosen)

  var shards = List<Shard>.filled(chosen.copies, 0), is_chosen = List.filled(@weights.size, false)
  for i, key in keys {
    if chosen.column(chosen.copies - 1)[i] != blank { continue }
    for number, edit shard in shards { shard = chosen.column(number)[i] }
    @search_for_missing(key, index, edit shards, edit is_chosen)
    for number, shard in shards { chosen.column(number)[i] = shard }
  }
}

// Fills in one key's blanks. `is_chosen` is working memory, which is false for every shard.
fn Layout.search_for_missing(
  self,
  key: u64,
  index: GroupIndex,
  edit shards: [Shard],
  edit is_chosen: [Bool],
) {
  var closed = List<read Group>()
  closed.reserve(shards.size)
  for number in 0..shards.size {
    if shards[number] == blank {
      shards[number] = @search_past_groups(key, shards[..number], closed, is_chosen)
    }

    closed.push(index.of_shard[shards[number]])
    is_chosen[shards[number]] = true
  }

  for shard in shards { is_chosen[shard] = false }
}

// `closed` has the chosen shards' groups.
fn Layout.search_past_groups(
  self,
  key: u64,
  chosen: [Shard],
  closed: [read Group],
  is_chosen: [Bool],
) -> Shard {
  unused_count = @owners.size - chosen.sum(shard => @weights[shard])
  target = jump.slot_of(seed_of(key, max_draws + chosen.size), unused_count)

  // Walking this far takes about as long as counting does.
  near = 4 * chosen.size + 8

  // The drawn slot is in `low..high`, and there are so many unused slots before each end.
  var low = 0, high: Int = @owners.size, before_low = 0, before_high = unused_count, tries = 0
  loop {
    // That's how far on it would be if those in between were evenly spaced.
    ahead = (target - before_low) * (high - low) / (before_high - before_low)
    if ahead < near {
      end = min(low + 2 * near, high)
      for owner in @owners[low..end] {
        before_low += Int(not is_chosen[owner])
        if before_low > target { return owner }
      }

      low = end
    }

    // A guess aims short, since a walk only goes forward. Where guesses do badly, the range is
    // halved.
    tries += 1
    should_halve = ahead < near or (tries > 4 and tries % 2 == 1)
    middle = if should_halve { (low + high) / 2 } else { low + ahead - near / 2 }
    count = open_before(closed, middle)
    if count <= target {
      (low, before_low) = (middle, count)
    } else {
      (high, before_high) = (middle, count)
    }
  }
}

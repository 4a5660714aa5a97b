// What the bulk calls do besides, for a layout that has racks.

part of shards

// Returns the shards that the keys drew, with a blank where the shard's rack holds too many of the
// key's copies. Those are in the first `width` columns.
fn Layout.without_crowded(self, chosen: Columns, width: Size, drawn: [Shard]) -> List<Shard> {
  ids = drawn.map(shard => @id_of_rack(shard))

  // For each key, this is the round of its next copy, less its copies in the rack that it drew.
  var leeway = List<Int>.filled(drawn.size, 0)
  for number in 0..width {
    step = @rack_sizes.round_of(number + 1) - @rack_sizes.round_of(number)
    for i, held in chosen.column(number) {
      // Blanks come at random, so a branch that skipped them would be slower.
      is_in_rack = @id_of_rack(if held == blank { 0 } else { held }) == ids[i]
      leeway[i] += Int(held != blank) * (step - Int(is_in_rack))
    }
  }

  List.filled_by(drawn.size, i => if leeway[i] < 0 { blank } else { drawn[i] })
}

fn Layout.draw_open_shards(self, keys: [u64], edit chosen: Columns) {
  proved require @has_room_for(chosen.copies), chosen.key_count == keys.size
  proved require @has_drawn(keys, chosen, max_draws, chosen.copies)
  spec copies = old chosen.copies
  claim chosen.has_shape(keys.size, copies) and @has_placed(keys, chosen)

  index = @index_racks()
  var shards = List<Shard>.filled(chosen.copies, 0)
  for i, key in keys {
    for number in 0..chosen.copies {
      edit shard = chosen.column(number)[i]
      if shard == blank { shard = @draw_past_racks(key, shards[..number], index) }
      shards[number] = shard
    }
  }
}

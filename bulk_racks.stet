// What the bulk calls do besides, for a layout that has racks.

part of shards

// Blanks each key's draw if that shard's rack holds too many of its copies, which are in the first
// `width` columns.
simd fn Layout.blank_crowded(self, chosen: Columns, width: Size, edit drawn: [Shard]) {
  proved require drawn.size == chosen.key_count, width <= chosen.copies
  claim every i, shard in old drawn { drawn[i] == @uncrowded(chosen, i, shard, width) }

  simd512.enable()
  simd.enable_gathers()
  rounds = List<Int>.filled_by(width + 1, number => @rack_sizes.round_of(number))
  prove rounds == @rounds(width)
  var at: Size = 0
  while at + 16 <= drawn.size {
    blank_in_row<16>(@rack_ids, rounds, chosen, at, edit drawn[at..at + 16])
    at += 16
  }

  for i in at..drawn.size {
    invariant every other, shard in old drawn {
      drawn[other] == if other < i { @uncrowded(chosen, other, shard, width) } else { shard }
    }

    blank_in_row<1>(@rack_ids, rounds, chosen, i, edit drawn[i..i + 1])
  }
}

// Does that for the n keys from `at` on.
inline fn blank_in_row<n>(
  rack_ids: [RackId],
  rounds: [Int],
  chosen: Columns,
  at: Size,
  edit drawn: [Shard],
) {
  require drawn.size == n
  proved require 1 <= rounds.size <= chosen.copies + 1, at + n <= chosen.key_count
  claim every k, shard in old drawn {
    drawn[k]
      == if leeway_of(rack_ids, rounds, chosen, at + k, shard, rounds.size - 1) < 0 {
        blank
      } else {
        shard
      }
  }

  var shards = [u32(0); n], drawn_racks = [0; n]
  for k in 0..n { shards[k] = drawn[k] }
  for k in 0..n { drawn_racks[k] = rack_ids[Int(shards[k])] }

  // For each key, this is the round of its next copy, less its copies in the rack that it drew.
  var leeway = [0; n]
  for number in 0..rounds.size - 1 {
    invariant every k in 0..n {
      leeway[k] == leeway_of(rack_ids, rounds, chosen, at + k, shards[k], number)
    }

    column = chosen.column(number)[at..at + n]
    step = rounds[number + 1] - rounds[number]
    var held = [u32(0); n], held_racks = [0; n]
    for k in 0..n {
      held[k] = if column[k] == blank { 0 } else { column[k] }
    }

    for k in 0..n { held_racks[k] = rack_ids[Int(held[k])] }
    for k in 0..n {
      leeway[k] += if column[k] == blank { 0 } else { step - Int(held_racks[k] == drawn_racks[k]) }
    }
  }

  for k in 0..n {
    drawn[k] = if leeway[k] < 0 { blank } else { shards[k] }
  }
}

fn Layout.draw_open_shards(
  self,
  keys: [u64],
  run_starts: [Int],
  index: GroupIndex,
  edit chosen: Columns,
) {
  proved require @has_room_for(chosen.copies), chosen.key_count == keys.size
  proved require @has_drawn(keys, chosen, max_draws, chosen.copies), @has_group_index(index)
  proved require @are_run_starts(run_starts)
  spec copies = old chosen.copies
  claim chosen.has_shape(keys.size, copies) and @has_placed(keys, chosen)

  var shards = List<Shard>.filled(chosen.copies, 0)
  for i, key in keys {
    invariant every later in i..keys.size {
      every n in 0..copies { chosen.at(n, later) == (old chosen).at(n, later) }
    }

    spec (before, wanted) = (chosen, placement(@owners, @racks, key, copies))
    for number in 0..chosen.copies {
      invariant chosen.has_shape(keys.size, copies)
        and shards.size == copies
        and shards[..number] == wanted[..number]
      invariant every n in 0..copies {
        every other in 0..keys.size {
          chosen.at(n, other)
            == if other == i and n < number { wanted[n] } else { before.at(n, other) }
        }
      }

      proof next_copy(self, key, copies, number)
      edit shard = chosen.column(number)[i]
      if shard == blank {
        shard = @draw_by_bisecting(key, shards[..number], run_starts, index)
      }

      shards[number] = shard
    }
  }
}

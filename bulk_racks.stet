// What the bulk calls do besides, for a layout that has racks.

part of shards

// Blanks each key's draw if that shard's rack holds too many of its copies, which are in the first
// `width` columns.
simd fn Layout.blank_crowded(self, chosen: Columns, width: Size, edit drawn: [Shard]) {
  proved require drawn.size == chosen.key_count, width <= chosen.copies
  claim every i, shard in old drawn { drawn[i] == @uncrowded(chosen, i, shard, width) }

  simd512.enable()
  simd.enable_gathers()
  rounds = List<Int>.filled_by(width + 1, number => @rack_sizes.round_of(number))
  prove rounds == @rounds(width)
  var at: Size = 0
  while at + 16 <= drawn.size {
    blank_in_row<16>(@rack_ids, rounds, chosen, at, edit drawn[at..at + 16])
    at += 16
  }

  for i in at..drawn.size {
    invariant every other, shard in old drawn {
      drawn[other] == if other < i { @uncrowded(chosen, other, shard, width) } else { shard }
    }

    blank_in_row<1>(@rack_ids, rounds, chosen, i, edit drawn[i..i + 1])
  }
}

// Does that for the n keys from `at` on.
inline fn blank_in_row<n>(
  rack_ids: [RackId],
  rounds: [Int],
  chosen: Columns,
  at: Size,
  edit drawn: [Shard],
) {
  require drawn.size == n
  proved require 1 <= rounds.size <= chosen.copies + 1, at + n <= chosen.key_count
  claim every k, shard in old drawn {
    drawn[k]
      == if leeway_of(rack_ids, rounds, chosen, at + k, shard, rounds.size - 1) < 0 {
        blank
      } else {
        shard
      }
  }

  var shards = [u32(0); n], drawn_racks = [0; n]
  for k in 0..n { shards[k] = drawn[k] }
  for k in 0..n { drawn_racks[k] = rack_ids[Int(shards[k])] }

  // For each key, this is the round of its next copy, less its copies in the rack that it drew.
  var leeway = [0; n]
  for number in 0..rounds.size - 1 {
    invariant every k in 0..n {
      leeway[k] == leeway_of(rack_ids, rounds, chosen, at + k, shards[k], number)
    }

    column = chosen.column(number)[at..at + n]
    step = rounds[number + 1] - rounds[number]
    var held = [u32(0); n], held_racks = [0; n]
    for k in 0..n {
      held[k] = if column[k] == blank { 0 } else { column[k] }
    }

    for k in 0..n { held_racks[k] = rack_ids[Int(held[k])] }
    for k in 0..n {
      leeway[k] += if column[k] == blank { 0 } else { step - Int(held_racks[k] == drawn_racks[k]) }
    }
  }

  for k in 0..n {
    drawn[k] = if leeway[k] < 0 { blank } else { shards[k] }
  }
}

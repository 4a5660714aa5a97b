// Assigns keys to weighted shards by jump consistent hashing, and plans the moves that are needed
// when capacity changes.

pub module

part layout
part racks
part placement
part one_key
part bulk
part bulk_racks
part indexing
part last_resort
part last_resort/stepping
part last_resort/searching
part last_resort/bisecting
part last_resort/groups
part balance
part plan
part planning/change
part planning/stages
part planning/batches
part planning/blocks
part planning/pairing
part proofs/placement
part proofs/racks
part proofs/bulk
part proofs/stepping
part proofs/searching
part proofs/bisecting
part proofs/groups
part proofs/balance
part proofs/change
part proofs/moves
part proofs/pairing
part proofs/partway
part proofs/waves
part proofs/no_racks

import parallel
import cpu/simd
import cpu/simd512
import ./columns { Columns, blank }
import ./jump/estimate { Estimator }
import ./jump/jump
import ./jump/lanes
import ./picks

// Shards are numbered from 0, in the order that they were added.
pub type Shard = u32

// Shards in the same rack can fail together. A shard without one counts as a rack of its own.
pub type Rack = u32

// The most that a layout's weights can add up to, which is jump hashing's own limit.
pub const max_slots = jump.max_slots

pub type Problem =
  | negative_weight(Int)
  | too_many_slots
  | too_many_shards
  | unknown_shard(Shard)
  | no_copies
  | too_few_shards(Shortage)
  | wave_limit_too_low(Int)

pub data Shortage { copies: Int, active_shards: Size }

Problem is Shown {
  fn text(self) -> Text {
    match self {
      :negative_weight(weight) => "a shard's weight can't be negative, but one is {weight}"
      :too_many_slots => "the weights add up to more than {max_slots}"
      :too_many_shards => "a layout has at most {u32.max_value()} shards"
      :unknown_shard(shard) => "the layout has no shard {shard}"
      :wave_limit_too_low(limit) if limit < 1 =>
        "a wave needs room for at least one move, but the limit is {limit}"
      :wave_limit_too_low(limit) =>
        "with whole keys, a wave needs room for all of a key's moves, but the limit is {limit}"
      :no_copies => "a key needs at least one copy"
      :too_few_shards(shortage) => {
        copies = shortage.copies.with_noun("copy", "copies")
        "there's no room for {copies} on {shortage.active_shards.with_noun("active shard", "active shards")}"
      }
    }
  }
}

// A list of racks isn't one for each shard. Only the calls that take such a list fail with this. It
// isn't a case of Problem, since a new case would break the callers that match them all.
pub data WrongRackCount { racks: Size, shards: Size }

WrongRackCount is Shown {
  fn text(self) -> Text {
    "there has to be a rack or none for each of {@shards.with_noun("shard", "shards")}, but the list has {@racks}"
  }
}

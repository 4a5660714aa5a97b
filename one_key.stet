// Places one key in the plain way. This file defines where a key belongs, so an edit that changes
// an answer would lose the data that users have already placed.

part of shards

// A draw is wasted if it lands on a shard that the key is already on. Where a few shards have
// nearly all the weight, that could go on for millions of draws.
const max_draws = 64

// Returns the shards for a key's copies, with the first copy's shard first. Asking for more copies
// only adds to the end of the list.
pub fn Layout.place(self, key: u64, copies: Int = 1) -> List<Shard> fails Problem {
  claim never panics
  claim terminates
  claim succeeds == (1 <= copies <= @active_shards)
  claim if succeeds {
    has_slots(@owners) and result == placement(@owners, key, copies)
  }

  claim if succeeds { @is_spread_over(result, copies) }
  claim if succeeds { result[0] == @owners[jump.landing(key, 0, @owners.size)] }

  @check_copies(copies)
  proof placement_is_spread(self, key, copies)

  var chosen: List<Shard> = [@draw_shard(key, 0)]
  for draw in 1..max_draws {
    invariant chosen == after_draws(@owners, key, copies, draw)

    if chosen.size == copies {
      proof enough_draws(@owners, key, copies, draw)
      break
    }

    chosen.push_unique(@draw_shard(key, draw))
  }

  spec drawn = after_draws(@owners, key, copies, max_draws)
  proof draws_are_spread(self, key, copies, max_draws)
  while chosen.size < copies {
    invariant chosen == topped_up(@owners, key, drawn, chosen.size)

    proof top_up_is_spread(self, key, drawn, chosen.size)
    chosen.push(@draw_unused_shard(key, chosen))
  }

  chosen
}

fn Layout.check_copies(self, copies: Int) fails Problem {
  if copies < 1 { fail :no_copies }
  if copies > @active_shards {
    fail :too_few_shards(Shortage { copies, active_shards: @active_shards })
  }
}

fn Layout.draw_shard(self, key: u64, draw: Size) -> Shard {
  proved require has_slots(@owners)
  claim result == @owners[drawn_slot(key, draw, @owners.size)]

  @owners[jump.slot_of(seed_of(key, draw), @owners.size)]
}

// Draws among just the slots whose shards aren't chosen yet. That can't miss, but it walks the
// whole layout, and its answer changes more often with the layout than an ordinary draw's does.
fn Layout.draw_unused_shard(self, key: u64, chosen: [Shard]) -> Shard {
  proved require has_slots(@owners),
    chosen.size < @active_shards,
    @is_spread_over(chosen, chosen.size)
  claim never panics
  claim not chosen.has(result)
  claim result == last_resort(@owners, key, chosen)

  proof unused_slots_add_up(self, chosen)
  proof some_slot_is_unused(self, chosen)
  unused_count = @owners.size - chosen.sum(shard => @weights[shard])
  var to_skip: Int = jump.slot_of(seed_of(key, max_draws + chosen.size), unused_count)
  spec target = drawn_slot(key, max_draws + chosen.size, unused_count)
  for number, run in @runs {
    invariant to_skip >= 0
      and to_skip == target - unused_slots(@owners[..run_start(@runs, number)], chosen).size

    proof run_is_unused(@owners, chosen, run_start(@runs, number), run)
    if chosen.has(run.shard) { continue }
    if to_skip < run.slots { return run.shard }
    to_skip -= run.slots
  }

  panic("a shard's runs add up to its weight")
}

// The first draw uses the key itself, as the paper does. The others use SplitMix64's outputs for
// it.
inline fn seed_of(key: u64, draw: Size) -> u64 {
  var mixed = key +% u64(draw) *% 0x9e37_79b9_7f4a_7c15
  mixed = (mixed ^ (mixed >> 30)) *% 0xbf58_476d_1ce4_e5b9
  mixed = (mixed ^ (mixed >> 27)) *% 0x94d0_49bb_1331_11eb
  if draw == 0 { key } else { mixed ^ (mixed >> 31) }
}

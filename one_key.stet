// Places one key in the plain way, with no vectors and no index. It's proved to follow
// placement.stet, and is kept apart from the bulk calls so that it can check them.

part of shards

// A draw is wasted if it lands on a shard that isn't open. Where a few shards or racks have
// nearly all the weight, that could go on for millions of draws. Keys' shards depend on this limit,
// so it mustn't change.
const max_draws = 64

// Returns the shards for a key's copies, with the first copy's shard first. Asking for more copies
// only adds to the end of the list. Keys only spread evenly if they're hashes, or count up by 1.
pub fn Layout.place(self, key: u64, copies: Int = 1) -> List<Shard> fails Problem {
  claim never panics
  claim terminates
  claim succeeds == (1 <= copies <= @active_shards)
  claim if succeeds {
    has_slots(@owners) and result == placement(@owners, @racks, key, copies)
  }

  claim if succeeds {
    @is_spread_over(result, copies) and @is_spread_over_racks(result)
  }

  claim if succeeds { result[0] == @owners[jump.landing(key, 0, @owners.size)] }

  @check_copies(copies)
  proof placement_is_spread(self, key, copies)

  var chosen: List<Shard> = [@draw_shard(key, 0)]
  for draw in 1..max_draws {
    invariant chosen == after_draws(@owners, @racks, key, copies, draw)

    if chosen.size == copies {
      proof enough_draws(@owners, @racks, key, copies, draw)
      break
    }

    proof draws_are_spread(self, key, copies, draw)
    shard = @draw_shard(key, draw)
    if not @has_racks() {
      proof unused_shards_are_open(self, chosen)
      chosen.push_unique(shard)
    } else if @can_take(chosen, @rack_sizes.round_of(chosen.size), shard) {
      chosen.push(shard)
    }
  }

  spec drawn = after_draws(@owners, @racks, key, copies, max_draws)
  proof draws_are_spread(self, key, copies, max_draws)
  while chosen.size < copies {
    invariant chosen == topped_up(@owners, @racks, key, drawn, chosen.size)

    proof top_up_is_spread(self, key, drawn, chosen.size)
    chosen.push(
      if @has_racks() { @draw_open_shard(key, chosen) } else { @draw_unused_shard(key, chosen) }
    )
  }

  chosen
}

fn Layout.check_copies(self, copies: Int) fails Problem {
  if copies < 1 { fail :no_copies }
  if copies > @active_shards {
    fail :too_few_shards(Shortage { copies, active_shards: @active_shards })
  }
}

fn Layout.draw_shard(self, key: u64, draw: Size) -> Shard {
  proved require has_slots(@owners)
  claim result == @owners[drawn_slot(key, draw, @owners.size)]

  @owners[jump.slot_of(seed_of(key, draw), @owners.size)]
}

// Draws among just the slots whose shards aren't chosen yet. That can't miss, but it walks the
// whole layout, and its answer changes more often with the layout than an ordinary draw's does.
fn Layout.draw_unused_shard(self, key: u64, chosen: [Shard]) -> Shard {
  proved require has_slots(@owners),
    not @has_racks(),
    chosen.size < @active_shards,
    @is_spread_over(chosen, chosen.size)
  claim never panics
  claim not chosen.has(result)
  claim result == last_resort(@owners, @racks, key, chosen)

  proof unused_slots_add_up(self, chosen)
  proof some_slot_is_unused(self, chosen)
  proof unused_shards_are_open(self, chosen)
  unused_count = @owners.size - chosen.sum(shard => @weights[shard])
  var to_skip: Int = jump.slot_of(seed_of(key, max_draws + chosen.size), unused_count)
  spec target = drawn_slot(key, max_draws + chosen.size, unused_count)
  for number, run in @runs {
    invariant to_skip >= 0
      and to_skip == target - unused_slots(@owners[..run_start(@runs, number)], chosen).size

    proof run_is_unused(@owners, chosen, run_start(@runs, number), run)
    if chosen.has(run.shard) { continue }
    if to_skip < run.slots { return run.shard }
    to_skip -= run.slots
  }

  panic("a shard's runs add up to its weight")
}

// The same where there are racks, among just the slots whose shards are open.
fn Layout.draw_open_shard(self, key: u64, chosen: [Shard]) -> Shard {
  proved require has_slots(@owners), @can_extend(chosen)
  claim never panics
  claim result == last_resort(@owners, @racks, key, chosen)

  round = @rack_sizes.round_of(chosen.size)
  var open_count = 0
  for number, run in @runs {
    invariant open_count == @open_before_run(chosen, number)

    proof run_is_open(self, chosen, number)
    if @can_take(chosen, round, run.shard) { open_count += run.slots }
  }

  proof some_slot_is_open(self, chosen)
  var to_skip: Int = jump.slot_of(seed_of(key, max_draws + chosen.size), open_count)
  spec target = drawn_slot(key, max_draws + chosen.size, open_count)
  for number, run in @runs {
    invariant to_skip >= 0 and to_skip == target - @open_before_run(chosen, number)

    proof run_is_open(self, chosen, number)
    if not @can_take(chosen, round, run.shard) { continue }
    if to_skip < run.slots { return run.shard }
    to_skip -= run.slots
  }

  panic("the open runs were just added up")
}

// Says whether a shard is open for the key's next copy, which is in round `round`.
inline fn Layout.can_take(self, chosen: [Shard], round: Size, shard: Shard) -> Bool {
  proved require @can_extend(chosen), @owners.has(shard), round == @rack_sizes.round(chosen.size)
  claim result == is_open(@owners, @racks, chosen, shard)

  proof open_shards_follow_rounds(self, chosen)
  not chosen.has(shard) and @copies_in_rack(chosen, shard) <= round
}

fn Layout.copies_in_rack(self, chosen: [Shard], shard: Shard) -> Size {
  proved require shard < @racks.size, every held in chosen { held < @racks.size }
  claim result == held_in_rack(@racks, chosen, shard)

  id = @rack_ids[shard]
  chosen.count(held => @rack_ids[held] == id)
}

// The first draw uses the key itself, as the paper does. The others use SplitMix64's outputs for
// it. Keys' shards depend on this formula, so it mustn't change.
inline fn seed_of(key: u64, draw: Size) -> u64 {
  var mixed = key +% u64(draw) *% 0x9e37_79b9_7f4a_7c15
  mixed = (mixed ^ (mixed >> 30)) *% 0xbf58_476d_1ce4_e5b9
  mixed = (mixed ^ (mixed >> 27)) *% 0x94d0_49bb_1331_11eb
  if draw == 0 { key } else { mixed ^ (mixed >> 31) }
}

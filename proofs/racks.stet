// Lemmas about which shards are open.

part of shards

// A key may be on these shards, and have another copy to come.
spec fn Layout.can_extend(self, chosen: [Shard]) -> Bool {
  chosen.size < @active_shards
    and @is_spread_over(chosen, chosen.size)
    and @is_spread_over_racks(chosen)
}

// How many slots of open shards there are before run `number`.
spec fn Layout.open_before_run(self, chosen: [Shard], number: Int) -> Int {
  require 0 <= number <= @runs.size

  open_among(@owners, @racks, chosen, run_start(@runs, number)).size
}

spec fn open_among(owners: [Shard], racks: [Rack?], chosen: [Shard], slots: Int) -> [Shard] {
  owners[..max(0, min(slots, owners.size))].filter(owner => is_open(owners, racks, chosen, owner))
}

// A run's slots are either all open or all closed.
proof fn run_is_open(layout: Layout, chosen: [Shard], number: Int) {
  require 0 <= number < layout.runs.size

  spec run = layout.runs[number]
  spec open = open_slots(layout.owners, layout.racks, chosen)
  spec (before, after) =
    (layout.open_before_run(chosen, number), layout.open_before_run(chosen, number + 1))
  claim after
    == before + if is_open(layout.owners, layout.racks, chosen, run.shard) { run.slots } else { 0 }
  claim after <= open.size and every at in before..after { open[at] == run.shard }

  (owners, racks) = (layout.owners, layout.racks)
  start = run_start(layout.runs, number)
  closed = owners.filter(owner => not is_open(owners, racks, chosen, owner))
  open_slots_are_unused(owners, racks, chosen, closed, start)
  open_slots_are_unused(owners, racks, chosen, closed, start + run.slots)
  run_is_unused(owners, closed, start, run)
}

proof fn open_slots_are_unused(
  owners: [Shard],
  racks: [Rack?],
  chosen: [Shard],
  closed: [Shard],
  slots: Int,
) {
  require 0 <= slots <= owners.size
  require every owner in owners {
    closed.has(owner) == not is_open(owners, racks, chosen, owner)
  }

  claim open_among(owners, racks, chosen, slots) == unused_slots(owners[..slots], closed)
}

// Without racks, every shard that the key isn't on is open.
proof fn unused_shards_are_open(layout: Layout, chosen: [Shard]) {
  require layout.rack_sizes.shards_with_racks == 0

  spec (owners, racks) = (layout.owners, layout.racks)
  claim every shard in owners {
    is_open(owners, racks, chosen, shard) == not chosen.has(shard)
  }

  claim open_slots(owners, racks, chosen) == unused_slots(owners, chosen)
}

// One of the shards whose rack holds the fewest of the chosen ones.
spec fn emptiest(racks: [Rack?], chosen: [Shard], shards: [Shard]) -> Shard {
  require shards.size > 0
  claim shards.has(result)
  claim every other in shards {
    held_in_rack(racks, chosen, result) <= held_in_rack(racks, chosen, other)
  }

  last = shards[shards.size - 1]
  if shards.size == 1 { return last }
  best = emptiest(racks, chosen, shards[..shards.size - 1])
  if held_in_rack(racks, chosen, last) < held_in_rack(racks, chosen, best) { last } else { best }
}

proof fn some_slot_is_open(layout: Layout, chosen: [Shard]) {
  require chosen.size < layout.active_shards
  claim open_slots(layout.owners, layout.racks, chosen).size > 0

  some_slot_is_unused(layout, chosen)
  shard = emptiest(layout.racks, chosen, unused_slots(layout.owners, chosen))
  prove layout.owners.has(shard) and is_open(layout.owners, layout.racks, chosen, shard)
}

proof fn active_shards_own_slots(layout: Layout) {
  claim every shard, weight in layout.weights { (weight > 0) == layout.owners.has(u32(shard)) }
}

proof fn open_shard_keeps_racks_even(layout: Layout, chosen: [Shard], shard: Shard) {
  require layout.is_spread_over_racks(chosen), is_open(layout.owners, layout.racks, chosen, shard)
  claim layout.is_spread_over_racks(chosen + [shard])

  active_shards_own_slots(layout)
}

// So the bulk calls needn't look at the other racks to tell whether a shard is open.
proof fn open_shards_follow_rounds(layout: Layout, chosen: [Shard]) {
  require layout.can_extend(chosen)

  spec round = layout.rack_sizes.round(chosen.size)
  claim every shard in layout.owners {
    is_open(layout.owners, layout.racks, chosen, shard)
      == (not chosen.has(shard) and held_in_rack(layout.racks, chosen, shard) <= round)
  }

  some_slot_is_open(layout, chosen)
  open = open_slots(layout.owners, layout.racks, chosen)[0]
  open_shard_is_in_round(layout, chosen, open)
}

// The racks that have more shards hold `fewest` copies or one more, and the others are full. Adding
// those up gives the number of copies, which so decides the round.
proof fn open_shard_is_in_round(layout: Layout, chosen: [Shard], open: Shard) {
  require layout.can_extend(chosen), layout.is_open(chosen, open)

  spec sizes = layout.rack_sizes
  spec fewest = held_in_rack(layout.racks, chosen, open)
  claim fewest == sizes.round(chosen.size)

  entries = sizes.numbered.entry_list()
  prove every shard in chosen {
    if layout.racks[shard] is some(rack) { sizes.numbered.has(rack) }
  } by {
    rack_holds_its_share(layout, chosen, open, layout.racks[shard])
  }

  rack_holds_its_share(layout, chosen, open, none)
  rack_holds_its_share(layout, chosen, open, layout.racks[open])
  racks_hold_their_shares(layout, chosen, open, entries.size)
  prove chosen.size
    == chosen_in(layout.racks, chosen, none) + chosen_in_any(layout.racks, chosen, entries)
  prove sizes.room_in(fewest) == sizes.unnumbered + room_of(entries, fewest)
  prove sizes.room_in(fewest + 1) == sizes.unnumbered + room_of(entries, fewest + 1)
  round = sizes.round(chosen.size)
  if round < fewest { room_rises(sizes, round + 1, fewest) }
}

spec fn Layout.is_open(self, chosen: [Shard], shard: Shard) -> Bool {
  @owners.has(shard) and is_open(@owners, @racks, chosen, shard)
}

proof fn room_rises(sizes: RackSizes, fewer: Int, more: Int) {
  require fewer <= more
  claim sizes.room_in(fewer) <= sizes.room_in(more)
}

spec fn room_of(entries: [MapEntry<Rack, Size>], rounds: Int) -> Int {
  entries.sum(entry => min(entry.value, rounds))
}

spec fn chosen_in(racks: [Rack?], chosen: [Shard], rack: Rack?) -> Int {
  chosen.count(shard => shard < racks.size and racks[shard] == rack)
}

spec fn chosen_in_any(racks: [Rack?], chosen: [Shard], entries: [MapEntry<Rack, Size>]) -> Int {
  chosen.count(shard => is_listed(racks, shard, entries))
}

spec fn is_listed(racks: [Rack?], shard: Shard, entries: [MapEntry<Rack, Size>]) -> Bool {
  shard < racks.size and any entry in entries { racks[shard] == entry.key }
}

proof fn racks_hold_their_shares(layout: Layout, chosen: [Shard], open: Shard, count: Int) {
  require layout.can_extend(chosen), layout.is_open(chosen, open)
  require 0 <= count <= layout.rack_sizes.numbered.size
  decreases count

  spec entries = layout.rack_sizes.numbered.entry_list()[..count]
  spec fewest = held_in_rack(layout.racks, chosen, open)
  spec held = chosen_in_any(layout.racks, chosen, entries)
  claim room_of(entries, fewest) <= held
  claim held + Int(is_listed(layout.racks, open, entries)) <= room_of(entries, fewest + 1)

  if count > 0 {
    racks_hold_their_shares(layout, chosen, open, count - 1)
    rack_holds_its_share(layout, chosen, open, entries[count - 1].key)
    another_rack_is_listed(layout.racks, chosen, entries)
  }
}

proof fn another_rack_is_listed(racks: [Rack?], chosen: [Shard], entries: [MapEntry<Rack, Size>]) {
  require entries.size > 0

  spec (earlier, last) = (entries[..entries.size - 1], entries[entries.size - 1])

  require every entry in earlier { entry.key != last.key }
  decreases chosen.size

  claim chosen_in_any(racks, chosen, entries)
    == chosen_in_any(racks, chosen, earlier) + chosen_in(racks, chosen, last.key)

  if chosen.size > 0 {
    another_rack_is_listed(racks, chosen[..chosen.size - 1], entries)
  }
}

proof fn rack_holds_its_share(layout: Layout, chosen: [Shard], open: Shard, rack: Rack?) {
  require layout.can_extend(chosen), layout.is_open(chosen, open)

  spec (held, size) = (chosen_in(layout.racks, chosen, rack), layout.rack_sizes.of(rack))
  spec fewest = held_in_rack(layout.racks, chosen, open)
  claim held <= size
  claim if rack is none {
    fewest == 0 or held == size
  } else {
    min(size, fewest) <= held <= fewest + 1
  }

  claim if layout.racks[open] == rack { held < size and (rack is none or held == fewest) }

  racks = layout.racks
  active_shards_own_slots(layout)
  free_shards_are_the_rest(layout, chosen, rack)
  prove every shard in layout.owners {
    if racks[shard] == rack and (rack is not none or not chosen.has(shard)) {
      held_in_rack(racks, chosen, shard) == if rack is none { 0 } else { held }
    }
  }

  if range_list(0, racks.size).first_where(shard => layout.is_free(chosen, shard, rack))
      is some(free) {
    prove layout.owners.has(u32(free))
  }

  prove layout.racks[open] != rack or layout.is_free(chosen, open, rack)
}

spec fn Layout.is_free(self, chosen: [Shard], shard: Int, rack: Rack?) -> Bool {
  0 <= shard < @weights.size
    and @weights[shard] > 0
    and @racks[shard] == rack
    and not chosen.has(u32(shard))
}

proof fn free_shards_are_the_rest(layout: Layout, chosen: [Shard], rack: Rack?) {
  require layout.is_spread_over(chosen, chosen.size)
  decreases chosen.size

  spec shards = range_list(0, layout.weights.size)
  claim layout.rack_sizes.of(rack)
    == chosen_in(layout.racks, chosen, rack)
      + shards.count(shard => layout.is_free(chosen, shard, rack))

  if chosen.last() is some(last) {
    earlier = chosen[..chosen.size - 1]
    free_shards_are_the_rest(layout, earlier, rack)
    count_differs_at(
      shards,
      last,
      shard => layout.is_free(chosen, shard, rack),
      shard => layout.is_free(earlier, shard, rack),
    )
  }
}

// If two copies shared a rack, every other rack would have one too, which is too many.
pub proof fn enough_racks(layout: Layout, chosen: [Shard], examples: [Shard]) {
  spec racks = layout.racks

  require layout.is_spread_over_racks(chosen), examples.size >= chosen.size
  require are_in_different_racks(racks, examples)
  require every shard in examples { shard < layout.weights.size and layout.weights[shard] > 0 }

  claim are_in_different_racks(racks, chosen)

  prove every later in 0..chosen.size {
    every earlier in 0..later {
      rack_id(racks, chosen[earlier]) != rack_id(racks, chosen[later])
    }
  } by {
    if rack_id(racks, chosen[earlier]) == rack_id(racks, chosen[later]) {
      others = chosen.without(later)
      prove held_in_rack(racks, chosen, chosen[later]) >= 2
      each_rack_takes_a_copy(racks, others, examples)
    }
  }
}

proof fn each_rack_takes_a_copy(racks: [Rack?], chosen: [Shard], examples: [Shard]) {
  require are_in_different_racks(racks, examples)
  require every shard in examples { held_in_rack(racks, chosen, shard) >= 1 }
  decreases examples.size
  claim examples.size <= chosen.size

  if examples.last() is some(last) and first_in_rack(racks, chosen, last) is some(at) {
    each_rack_takes_a_copy(racks, chosen.without(at), examples[..examples.size - 1])
  }
}

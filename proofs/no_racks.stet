// Says where a key belonged and how it moved before there were racks, and why that's still so for
// layouts that have none. Users' data is stored by these definitions, so they mustn't change.

part of shards

pub spec fn plain_placement(owners: [Shard], key: u64, copies: Int) -> [Shard] {
  require has_slots(owners)

  plain_top_up(owners, key, plain_draws(owners, key, copies, max_draws), copies)
}

spec fn plain_draws(owners: [Shard], key: u64, copies: Int, draws: Int) -> [Shard] {
  require has_slots(owners), 0 <= draws <= max_draws

  if draws == 0 { return [] }
  earlier = plain_draws(owners, key, copies, draws - 1)
  shard = owners[drawn_slot(key, draws - 1, owners.size)]
  if earlier.size >= copies or earlier.has(shard) { earlier } else { earlier + [shard] }
}

spec fn plain_top_up(owners: [Shard], key: u64, chosen: [Shard], copies: Int) -> [Shard] {
  require has_slots(owners)
  decreases copies - chosen.size

  if copies <= chosen.size { return chosen }
  earlier = plain_top_up(owners, key, chosen, copies - 1)
  unused = unused_slots(owners, earlier)
  if unused.is_empty() or earlier.size > u32.max_value() { return earlier + [owners[0]] }
  earlier + [unused[drawn_slot(key, max_draws + earlier.size, unused.size)]]
}

pub spec fn plainly_planned(before: [Shard], after: [Shard], keys: [u64], copies: Int) -> [Move] {
  require has_slots(before), has_slots(after)

  key = keys.last() else return []
  earlier = keys[..keys.size - 1]
  plainly_planned(before, after, earlier, copies) + moves_of_key(
    earlier.size,
    plain_placement(before, key, copies),
    plain_placement(after, key, copies),
  )
}

pub proof fn placement_is_plain(layout: Layout, key: u64, copies: Int) {
  require has_no_racks(layout.racks), has_slots(layout.owners)
  claim placement(layout.owners, layout.racks, key, copies)
    == plain_placement(layout.owners, key, copies)

  draws_are_plain(layout, key, copies, max_draws)
  top_up_is_plain(layout, key, plain_draws(layout.owners, key, copies, max_draws), copies)
}

proof fn draws_are_plain(layout: Layout, key: u64, copies: Int, draws: Int) {
  require has_no_racks(layout.racks), has_slots(layout.owners), 0 <= draws <= max_draws
  decreases draws
  claim after_draws(layout.owners, layout.racks, key, copies, draws)
    == plain_draws(layout.owners, key, copies, draws)

  if draws > 0 {
    draws_are_plain(layout, key, copies, draws - 1)
    unused_shards_are_open(layout, plain_draws(layout.owners, key, copies, draws - 1))
  }
}

proof fn top_up_is_plain(layout: Layout, key: u64, chosen: [Shard], copies: Int) {
  require has_no_racks(layout.racks), has_slots(layout.owners)
  decreases copies - chosen.size
  claim topped_up(layout.owners, layout.racks, key, chosen, copies)
    == plain_top_up(layout.owners, key, chosen, copies)

  if copies > chosen.size {
    top_up_is_plain(layout, key, chosen, copies - 1)
    unused_shards_are_open(layout, plain_top_up(layout.owners, key, chosen, copies - 1))
  }
}

pub proof fn plan_is_plain(before: Layout, after: Layout, keys: [u64], copies: Int) {
  require has_no_racks(before.racks), has_slots(before.owners)
  require has_no_racks(after.racks), has_slots(after.owners)
  decreases keys.size
  claim planned(before, after, keys, copies, 0)
    == plainly_planned(before.owners, after.owners, keys, copies)

  if keys.last() is some(key) {
    plan_is_plain(before, after, keys[..keys.size - 1], copies)
    placement_is_plain(before, key, copies)
    (was, now) =
      (plain_placement(before.owners, key, copies), plain_placement(after.owners, key, copies))
    moves_stay_paired(racks_in_plan(before, after), keys.size - 1, was, now)
  }
}

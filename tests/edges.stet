// Fails if the built vector code disagrees with the one-key version, on keys that fall on the edges
// of rounding. test/edges.sh runs it.

import random
import shards { Layout, Move, Shard }
import ./edge_keys

data Disagreement { key: u64, slots: Size, copies: Int }
data WrongPlan { slots: Size, copies: Int }

fn check_placements(layout: Layout, keys: [u64], copies: Int) {
  placements = layout.place_all(keys, copies)
  for i, key in keys {
    if placements.shards_of(i) != layout.place(key, copies) {
      fail Disagreement { key, slots: layout.owners.size, copies }
    }
  }
}

fn check_plan(before: Layout, after: Layout, keys: [u64], copies: Int) {
  var expected = List<Move>()
  for key_index, key in keys {
    (was, now) = (before.place(key, copies), after.place(key, copies))
    left = was.filter(shard => not now.has(shard))
    var joined = now.filter(shard => not was.has(shard)), partners = Map<Shard, Shard>()
    for from in left {
      rack = after.racks[from] else continue
      if joined.find_where(to => after.racks[to] == rack) is some(at) {
        partners[from] = joined.remove(at)
      }
    }

    for from in left {
      expected.push(Move { key_index, from, to: partners.get(from) else joined.remove(0) })
    }
  }

  if before.plan_moves(after, keys, copies, wave_limit: 1000).moves != expected {
    fail WrongPlan { slots: before.owners.size, copies }
  }
}

fn check_changes(layout: Layout, keys: [u64], copies: Int) {
  check_placements(layout, keys, copies)
  for weight in [0, 7] {
    var changed = copy layout
    changed.set_weight(2, weight)
    check_plan(layout, changed, keys, copies)
    check_plan(changed, layout, keys, copies)
  }
}

fn check_racks(keys: [u64]) {
  // Shards 0 and 1 have no rack, and mustn't be taken for racks with the same low bits.
  top = u32.max_value()
  mixed = Layout.with_racks(List.filled(9, 3), [none, none, top, top, top - 1, 0, 0, 0, 1])
  lopsided = Layout.with_racks([1, 900, 2, 0, 1, 1, 1], [0, 1, 0, 2, 1, none, 0])  // Draws run out.
  for copies in 1..=5 {
    check_changes(mixed, keys[..20_000], copies)
    check_plan(Layout(mixed.weights.map(weight => Int(weight))), mixed, keys[..20_000], copies)
    check_changes(lopsided, keys[..3000], copies)
  }

  for count in 0..=40 { check_placements(mixed, keys[count..2 * count], 7) }
}

fn main() {
  // Thirty hops reach the later rounds. Two keys share each division, so they're shuffled.
  var rng = random.new(1)
  var keys =
    edge_keys.on_edges(30) + edge_keys.wrapping(30) + edge_keys.near_edges(50_000, edit rng)
  rng.shuffle(edit keys)

  // Each slot is a shard of its own, so a wrong slot can't hide. Estimates stop after 2^20 slots.
  for slots in [1, 2, 3, 4, 10, 1000, 1024, 5000, 65_537, 1 << 20, (1 << 20) + 1] {
    layout = Layout(List.filled(slots, 1))
    check_placements(layout, keys, 1)

    // These end at each place in a group of keys, and in a word of a selection.
    for count in 0..=130 {
      check_placements(layout, keys[count..2 * count], min(slots, 2))
    }
  }

  for copies in 1..=5 {
    check_changes(Layout(List.filled(9, 3)), keys[..20_000], copies)
    check_changes(Layout([1, 900, 2, 0, 1, 1, 1]), keys[..3000], copies)  // Draws run out.
  }

  // There are more copies than draws.
  check_changes(Layout(List.filled(70, 2)), keys[..300], 66)
  check_racks(keys)
  Console.print("the vector code agrees")
}

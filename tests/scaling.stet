// Fails if a hundred times as many shards make the bulk calls far slower, or if racks make them
// nearly as slow as placing keys one at a time, or if whole keys make a plan far slower.
// test/scaling.sh runs it.

import shards { Layout }
import ./samples { counting_keys, layout_of }
import ./timing

// Draws run out if there are many copies, or if the heavy shards leave little for the others.
fn weights_of(heavy: Size, light: Size) -> List<Int> {
  List.filled(heavy, 400_000) + List.filled(light, 1)
}

fn time_review(before: Layout, copies: Int) -> Duration {
  keys = counting_keys(200_000 / copies)
  var after = copy before
  after.set_weight(5, 0)

  var best = forever
  for _ in 0..3 {
    start = Clock.monotonic()
    loads = before.place_all(keys, copies).balance().loads
    plan = before.plan_moves(after, keys, copies, wave_limit: 1000)
    best = min(best, Clock.monotonic() - start)
    if plan.moves.size < loads[5].all_copies { panic("a drained shard's copies all move") }
  }

  best
}

fn compare_with_few_shards(heavy: Size, racks: Size, copies: Int) {
  with_few_shards = time_review(layout_of(weights_of(heavy, 200), racks), copies)
  with_many = time_review(layout_of(weights_of(heavy, 20_000), racks), copies)

  // More shards take a few more hops. The rest of the allowance is for a busy machine.
  what = "20,000 shards and {heavy} heavy ones, in {racks} racks, with {copies} copies"
  timing.compare(what, with_many, limit: with_few_shards * 8 + 200ms)
}

// A review places each key once for the balance, and twice for the plan. In bulk that's several
// times as fast even on one core, and the rest of the allowance is for a busy machine.
fn compare_with_one_at_a_time(racks: Size) {
  (layout, copies) = (layout_of(List.filled(1200, 1), racks), 3)
  start = Clock.monotonic()
  for _ in 0..3 {
    for id in 0..200_000 / copies { _ = layout.place(u64(id), copies) }
  }

  one_at_a_time = Clock.monotonic() - start
  timing.compare("in bulk, in {racks} racks", time_review(layout, copies), limit: one_at_a_time / 2)
}

// Plans three million moves, and reads the waves from last to first.
fn time_waves(wave_limit: Int, whole_keys: Bool) -> Duration {
  keys = counting_keys(2_000_000)
  (before, after) = (Layout(List.filled(4, 1)), Layout(List.filled(8, 1)))

  var best = forever
  for _ in 0..3 {
    start = Clock.monotonic()
    plan = before.plan_moves(after, keys, copies: 3, wave_limit, whole_keys)
    var next_key = keys.size, unread = plan.moves.size
    for number in reverse 0..plan.wave_count() {
      wave = plan.wave(number)
      if whole_keys and wave[wave.size - 1].key_index >= next_key { panic("no key is split") }
      next_key = wave[0].key_index
      unread -= wave.size
    }

    best = min(best, Clock.monotonic() - start)
    if unread != 0 { panic("the waves hold every move") }
  }

  best
}

// The smallest waves take about half as long again. The rest of the allowance is for a busy
// machine.
fn compare_with_plain_waves(wave_limit: Int) {
  plain = time_waves(wave_limit, whole_keys: false)
  whole = time_waves(wave_limit, whole_keys: true)
  timing.compare("whole keys, in waves of {wave_limit}", whole, limit: plain * 2 + 200ms)
}

fn main() {
  for wave_limit in [3, 2000] { compare_with_plain_waves(wave_limit) }
  for racks in [3, 300] { compare_with_one_at_a_time(racks) }

  for heavy in 0..=2 {
    for copies in [1, 3, 16, 64, 80] { compare_with_few_shards(heavy, racks: 0, copies) }
    for copies in [3, 7] {
      compare_with_few_shards(heavy, racks: 3, copies)
      compare_with_few_shards(heavy, racks: 300, copies)
    }
  }

  Console.print("the time hardly depends on the number of shards")
}

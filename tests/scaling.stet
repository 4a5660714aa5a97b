// Fails if a hundred times as many shards make the bulk calls far slower. test/scaling.sh runs it.

import shards { Layout }

data TooSlow { work: Text, with_few_shards: Duration, with_many: Duration }

fn best_time(work: fn() fails shards.Problem) -> Duration {
  var best = forever
  for _ in 0..3 {
    start = Clock.monotonic()
    work()
    best = min(best, Clock.monotonic() - start)
  }

  best
}

// More shards take a few more hops. The rest of the allowance is for a busy machine.
fn compare(title: Str, few: Layout, many: Layout, work: fn(Layout) fails shards.Problem) {
  with_few_shards = best_time(() => work(few))
  with_many = best_time(() => work(many))
  if with_many > with_few_shards * 8 + 200ms {
    fail TooSlow { work: title, with_few_shards, with_many }
  }
}

fn main() {
  keys = List.filled_by(16_384, id => u64(id))
  (few, many) = (Layout(List.filled(200, 1)), Layout(List.filled(20_000, 1)))
  compare("placing 80 copies", few, many, layout => {
    if layout.place_all(keys, 80).key_count() != keys.size { panic("every key is placed") }
  })

  Console.print("the time hardly depends on the number of shards")
}

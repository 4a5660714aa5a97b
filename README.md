# shards
A Stet package that assigns millions of keys to weighted shards by jump consistent hashing, and plans the moves that are needed when capacity changes. It runs one key in each SIMD lane, on every core.

Add it to a program with `stet add PATH/TO/THIS/FOLDER storage/shards`.

```stet
import storage/shards { Layout }

fn main() {
  keys = List.filled_by(1_000_000, id => u64(id))
  before = Layout([4, 4, 4, 6])  // Shards 0 to 3, and their weights.

  placements = before.place_all(keys, copies: 2)
  Console.print("key 42 is on {placements.shards_of(42)}")
  Console.print("the fullest shard has {placements.balance().first_copies.highest.to_fixed(4)} of its share")

  // Change a copy of the layout. A new one made from new weights could move far more keys.
  var after = copy before
  _ = after.add_shard(6)

  plan = before.plan_moves(after, keys, copies: 2, wave_limit: 150_000)
  for number in 0..plan.wave_count() {
    wave = plan.wave(number)
    Console.print("{wave.size} moves, such as key {keys[wave[0].key_index]} from {wave[0].from} to {wave[0].to}")
  }
}
```
demo/main.stet is a longer example. Build it with `stet build demo/main.stet -o tmp/demo`, and run `tmp/demo`.

| Call | What it does |
|-|-|
| `Layout(weights)` | Makes a layout, with shards numbered from 0. |
| `layout.add_shard(weight)` | Adds a shard, and returns its number. |
| `layout.set_weight(shard, weight)` | Grows or shrinks a shard. A weight of 0 drains it. |
| `Layout.restore(shard_count, owners)` | Rebuilds a layout from its saved `weights.size` and `owners`. The weights alone aren't enough. |
| `layout.place(key, copies)` | Returns one key's shards, with the first copy's first. |
| `layout.place_all(keys, copies)` | Does so for many keys. Read the result with `shards_of(index)`. |
| `placements.balance()` | Counts each shard's copies, and gives the lowest and highest load and the deviation, against its share by weight. |
| `before.plan_moves(after, keys, copies, wave_limit)` | Plans the moves between any two layouts. Read the result with `wave_count()` and `wave(number)`. |

A key is a u64, so hash longer ones first. A bad weight, shard, number of copies or wave limit fails with a `Problem`, and changes nothing.

## How keys are placed
A shard of weight w owns w slots, and new slots go at the end. A slot takes four bytes, and there can be 2^31 - 1 of them, but fewer are faster and just as even, so prefer weights of 1 and 2 to 1,000 and 2,000.

A key's first copy goes to the slot that Lamping and Veach's algorithm gives it. For each replica, the key is drawn again with another seed, until it lands on a shard that it isn't on yet. After 64 draws, it draws among just the other shards' slots. That takes a walk through the layout, so it's slow where one shard outweighs thousands of others together.

When slots are added, first copies only move into them, but some replicas move between the old shards too. In the example, that's 5% of the moves. Shrinking a shard moves up to about twice as many first copies as it gives up, because jump hashing can only drop its last slots.

## Speed
These are nanoseconds for each of ten million keys, at best of a few runs on a 2.7 GHz Xeon with AVX-512. The plan is for a tenth more shards. With only AVX2, the bulk calls take about twice as long. To measure your own machine, build with `stet build bench/main.stet -o tmp/bench`, and run `tmp/bench`.

| Slots | Copies | One at a time | In bulk, one core | In bulk, four cores | A plan, four cores |
|-:|-:|-:|-:|-:|-:|
| 1,000 | 1 | 50 | 3.4 | 1.0 | 1.3 |
| 1,000 | 3 | 131 | 11 | 3.1 | 4.1 |
| 100,000 | 1 | 73 | 5.4 | 1.5 | 1.9 |
| 100,000 | 3 | 189 | 17 | 4.3 | 5.9 |
| 2,000,000 | 3 | 283 | 51 | 12 | 16 |

bench/review.stet times a whole capacity review: placements, balance figures and two plans for 100 million keys on 200 shards, and for 20 million on 12 and on 2,000. It takes a little over 2 seconds on those four cores, and 1.9 GiB, which is nearly all the keys and their placements. Placements take 4 bytes for each copy, and a plan takes 16 for each move.

## What's proved
These hold for every call that returns. That calls don't panic is only tested.
- `place` gives a key as many copies as were asked for, all on different shards. It refuses only if that's less than one, or more than there are shards with any weight.
- Adding slots moves the first copy that `place` gives only into a new slot. So after a shard is added or grown, a first copy either stays or goes to that shard.
- Every wave has at least one move, and no more than the caller's limit. The waves hold each of the plan's moves once, and there are as few as the limit allows.
- A change to a layout that's refused leaves it as it was.

## What's only tested
- `place_all` gives the same shards as `place`, and so keeps the same rules. It's compared with a separate slow model, on keys made to fall on the edges of rounding, and on millions of keys in a built program.
- A plan's moves leave every key on exactly its new shards, and no copy moves that could have stayed. They're compared with the slow model's too.
- The hash is the paper's, first copies follow the weights, a drained shard gets nothing, and the balance figures are right.

# shards
A Stet package that assigns millions of keys to weighted shards by jump consistent hashing, and plans the moves that are needed when capacity changes. It spreads a key's copies over racks, if the shards have them. It runs one key in each SIMD lane, on every core.

Add it to a program with `stet add PATH/TO/THIS/FOLDER storage/shards`.

```stet
import storage/shards { Layout }

fn main() {
  keys = List.filled_by(1_000_000, id => u64(id))
  before = Layout([4, 4, 4, 6])  // Shards 0 to 3, and their weights.

  placements = before.place_all(keys, copies: 2)
  Console.print("key 42 is on {placements.shards_of(42)}")
  Console.print("the fullest shard has {placements.balance().first_copies.highest.to_fixed(4)} of its share")

  // Change a copy of the layout. A new one made from new weights could move far more keys.
  var after = copy before
  _ = after.add_shard(6)

  plan = before.plan_moves(after, keys, copies: 2, wave_limit: 150_000)
  for number in 0..plan.wave_count() {
    wave = plan.wave(number)
    Console.print("{wave.size} moves, such as key {keys[wave[0].key_index]} from {wave[0].from} to {wave[0].to}")
  }
}
```
demo/main.stet is a longer example. Build it with `stet build demo/main.stet -o tmp/demo`, and run `tmp/demo`.

| Call | What it does |
|-|-|
| `Layout(weights)` | Makes a layout, with shards numbered from 0. |
| `Layout.with_racks(weights, racks)` | Does so with a rack, or `none`, for each shard. |
| `layout.add_shard(weight, rack)` | Adds a shard, and returns its number. The rack can be left out. |
| `layout.set_weight(shard, weight)` | Grows or shrinks a shard. A weight of 0 drains it. It keeps its rack. |
| `layout.rack_of(shard)`, `layout.set_rack(shard, rack)` | Reads or changes a shard's rack. `none` clears it. |
| `Layout.restore(shard_count, owners)` | Rebuilds a layout without racks from its saved `weights.size` and `owners`. The weights alone aren't enough. It can't tell if a save is damaged, so see "Saving a layout". |
| `Layout.restore_with_racks(shard_count, owners, racks)` | Does so with its saved `racks` too. |
| `layout.place(key, copies)` | Returns one key's shards, with the first copy's first. |
| `layout.place_all(keys, copies)` | Does so for many keys. Read the result with `shards_of(index)`. |
| `placements.balance()` | Counts each shard's copies, and gives the lowest and highest load and the deviation, against its share by weight. Its `racks` has each numbered rack's weight, first copies and all copies. |
| `before.plan_moves(after, keys, copies, wave_limit)` | Plans the moves between any two layouts. Read the result with `wave_count()` and `wave(number)`. |
| `before.plan_moves(after, keys, copies, wave_limit, whole_keys: true)` | Does so with all of a key's moves in one wave. |

A bad weight, shard, number of copies or wave limit fails with a `Problem`, and changes nothing. A list of racks that isn't one for each shard fails with `WrongRackCount`.

## Keys
A key is a u64. **Ids that count up by 1 can be used as they are, and all others must be hashed first.** Nothing is promised about how evenly those others spread without a hash, and it can be as bad as can be. With step 625, 10,000 ids leave one of four equal shards with a single key. With step 1,364,891, a million ids all land on the first of 12.

```stet
import splitmix
import storage/shards { Layout }

// This gives the same key on every run and machine, and no two ids share one.
fn key_of(id: u64) -> u64 { splitmix.mix(id) }

fn main() {
  ids = List.filled_by(10_000, n => u64(n * 625))
  layout = Layout([1, 1, 1, 1])

  uneven = layout.place_all(ids).balance()
  Console.print("as they are: {uneven.loads.map(load => load.first_copies)}")  // [1, 5001, 2505, 2493]

  even = layout.place_all(ids.map(id => key_of(id))).balance()
  Console.print("hashed: {even.loads.map(load => load.first_copies)}")  // [2468, 2540, 2495, 2497]
}
```
For a name or a longer id, use `xxh.xxh64(bytes, 0)`. Someone who can choose ids can put them all on one shard even then, so give those a secret hash, such as `siphash.siphash(secret, bytes)`, and keep the secret.

Choose the hash before you store anything, and use it whenever you place a key, look for one or plan. Data that was placed without a hash is only found without one, and starting to hash or changing the hash moves most of it.

## Racks
A rack is any u32, and a shard without one counts as a rack of its own. With enough racks, no two of a key's copies share one. With more copies than racks, they go round the racks as evenly as the shards allow.

```stet
import storage/shards { Layout }

fn main() {
  keys = List.filled_by(1000, id => u64(id))
  before = Layout.with_racks([2, 2, 2, 2, 1, 1], [0, 0, 1, 1, 2, 2])  // Two shards in each rack.
  for load in before.place_all(keys, copies: 3).balance().racks {
    Console.print("rack {load.rack} has weight {load.weight} and {load.all_copies} copies")
  }

  var after = copy before
  _ = after.add_shard(2, rack: 2)

  plan = before.plan_moves(after, keys, copies: 3, wave_limit: 100)
  crossing = plan.moves.count(move => after.racks[move.from] != after.racks[move.to])
  Console.print("{crossing} of {plan.moves.size} moves cross racks")
}
```
**With few racks, a light one carries more than its share.** Spreading comes before weight, so above, rack 2 has half the weight of the others and as many copies. Only first copies follow the weights. Keep racks about equally heavy, and check the balance before you add a small one.

Changing racks moves replicas, so plan it like any other change. A key's moves stay within a rack where they can. Throughout a plan, a shard's rack is the one in the new layout, or in the old if the new lacks that shard.

## Changing a layout
**To replace a machine, add the new shard first, then drain the old one, and make one plan for both changes.** With the same weight and rack, the new shard takes over the old one's slots, so only the old one's copies move. If it's drained first, other shards trade slots too, and the plan below has 92,522 moves and not 29,535.

```stet
import storage/shards { Layout, Rack }

fn main() {
  keys = List.filled_by(1_000_000, id => u64(id))
  before =
    Layout.with_racks(List.filled(100, 10), List<Rack?>.filled_by(100, shard => u32(shard % 5)))

  var after = copy before
  added = after.add_shard(10, rack: 0)
  after.set_weight(0, 0)

  moves = before.plan_moves(after, keys, copies: 3, wave_limit: 1000).moves
  direct = moves.count(move => move.from == 0 and move.to == added)
  Console.print("{moves.size} moves, of which {direct} are from shard 0 to shard {added}")
}
```
**Don't rescale weights that are in use,** up or down. No shard's share would change, but most of the data would move. Halving every weight above moves 2,359,500 of the three million copies.

## Saving a layout
Save a layout's `weights.size`, `owners` and `racks`. **Restoring can't tell if the owners were cut short or the racks were left out,** since what's left is a good save of some other layout. It then looks for keys in the wrong places: losing the last 10 of the 1,000 owners below does that to 35,502 of a million keys with three copies. So save a checksum too, and compare it with that of the layout that you get back.

```stet
import crc
import json { Json }
import storage/shards { Layout, Rack, Shard }

data Save is Json { shard_count: Size, owners: List<Shard>, racks: List<Rack?>, checksum: u32 }
data DamagedSave {}

fn checksum_of(layout: Layout) -> u32 {
  var bytes = List<u8>()
  bytes.put_le32(u32(layout.weights.size))
  for rack in layout.racks {
    bytes.put_le64(if rack is some(number) { u64(number) + 1 } else { 0 })
  }

  for owner in layout.owners { bytes.put_le32(owner) }
  crc.crc32(0, bytes)
}

fn save_of(layout: Layout) -> Save {
  Save {
    shard_count: layout.weights.size,
    owners: layout.owners,
    racks: layout.racks,
    checksum: checksum_of(layout),
  }
}

// Use this for a layout without racks too, whose racks are all none.
fn restore(save: Save) -> Layout {
  layout = Layout.restore_with_racks(save.shard_count, save.owners, save.racks)
  if checksum_of(layout) != save.checksum { fail DamagedSave {} }
  layout
}

fn main() {
  layout =
    Layout.with_racks(List.filled(100, 10), List<Rack?>.filled_by(100, shard => u32(shard % 5)))
  stored = json.encode(save_of(layout))  // Keep this in a file or a database.

  keys = List.filled_by(1_000_000, id => u64(id))
  save = json.decode<Save>(stored)
  if restore(save).place_all(keys, copies: 3).shards == layout.place_all(keys, copies: 3).shards {
    Console.print("whole: restored, with every key where it was")
  }

  _ = restore(Save { ..save, owners: save.owners[..990] }) catch _ {
    Console.print("without its last 10 owners: refused")
  }

  _ = restore(Save { ..save, racks: [] }) catch _ { Console.print("without its racks: refused") }
  _ = restore(Save { ..save, racks: List.filled(100, none) }) catch _ {
    Console.print("with every rack blank: refused")
  }
}
```

## Pausing between waves
A wave can end partway through a key's moves, and that key then matches neither layout until the next wave runs. If your team pauses between waves and has to find its keys meanwhile, ask for *whole keys*. After any wave, the keys up to that wave's last are then on exactly their new shards, and the rest are on exactly their old ones.

```stet
import storage/shards { Layout }

fn main() {
  keys = List.filled_by(300_000, id => u64(id))
  before = Layout.with_racks(List.filled(12, 1), [0, 0, 0, 0, 1, 1, 1, 1, 2, 2, 2, 2])
  var after = copy before
  for rack in 0..3 { _ = after.add_shard(1, u32(rack)) }

  plan = before.plan_moves(after, keys, copies: 3, wave_limit: 2000, whole_keys: true)
  for number in 0..plan.wave_count() {
    wave = plan.wave(number)
    done = wave[wave.size - 1].key_index + 1
    Console.print("after {wave.size} more moves, look for the first {done} keys in the new layout")
  }
}
```
The plan has the same moves in the same order, with or without racks. A key's moves join the current wave if there's room for all of them, and otherwise start the next. So any wave may be a little short, and there may be more waves. A key that's listed twice counts as two records, which may be in different waves.

If one key has more moves than the limit, no wave can hold it, and the plan is refused with `wave_limit_too_low`. A limit of at least the number of copies is always enough.

## How keys are placed
A shard of weight w owns w slots, and new slots go at the end. A slot takes four bytes, and there can be 2^31 - 1 of them, but fewer are faster and just as even, so for a new layout, prefer weights of 1 and 2 to 1,000 and 2,000. Once it holds data, keep to the scale that it has.

A key's first copy goes to the slot that Lamping and Veach's algorithm gives it. For each replica, the key is drawn again with another seed, until it lands on an open shard. Of the shards with weight that it isn't on yet, those are the ones whose rack holds the fewest of its copies. After 64 draws, it draws among just the open shards' slots.

Draws run out where a few shards have nearly all the weight, or a key has about 60 copies or more. With racks they also run out where a key needs a light rack, and with fewer copies: at about 35 on three racks, or 20 on twenty. Such a key takes from 0.2 to a few microseconds in bulk, but about 100 with 80 copies in racks. `place` walks through the whole layout for each copy that's left, which can take a millisecond for a key on 10,000 shards, and tens of milliseconds with 80 copies in racks. The bulk calls index the layout instead, and only if some key's draws run out. A large layout is indexed about once for each call, or for each 16 million keys of a plan. That takes around a tenth of a second for a million shards, however few the keys, so pass them many at a time. With nine copies on nine racks, a million keys on a million shards take about half a second to place and a second to plan, on four cores.

Raising several shards' weights in small steps scatters their slots. Where draws run out, that makes the bulk calls up to about five times as slow, and their index takes as long as if each step of each shard were a shard. **`place` slows down in proportion to the steps.** On 10,000 shards in 14 racks that were raised in 100 steps, a key with 14 copies takes 3 ms alone and not 0.04 ms, while a million in bulk take about a second either way.

Keys with over about 60 copies move more than they need to, and so can others whose draws run out. Adding a shard to 1,000 moves 9 times the fewest possible with 80 copies, and 30 times with 150.

When slots are added, first copies only move into them, but some replicas move between the old shards too. In the first example, that's 5% of the moves. Each slot that a shard gives up moves up to two slots' worth of first copies, because jump hashing can only drop its last slots. For a shard with most of the weight, that's far more than its load falls by.

## Speed
These are nanoseconds for each of ten million keys, at best of a few runs on a 2.7 GHz Xeon with AVX-512. The plan is for a tenth more shards. With only AVX2, the bulk calls take about twice as long. To measure your own machine, build with `stet build bench/main.stet -o tmp/bench`, and run `tmp/bench`.

| Slots | Copies | One at a time | In bulk, one core | In bulk, four cores | A plan, four cores |
|-:|-:|-:|-:|-:|-:|
| 1,000 | 1 | 50 | 3.4 | 1.0 | 1.3 |
| 1,000 | 3 | 131 | 11 | 3.1 | 4.1 |
| 100,000 | 1 | 73 | 5.4 | 1.5 | 1.9 |
| 100,000 | 3 | 189 | 17 | 4.3 | 5.9 |
| 2,000,000 | 3 | 283 | 51 | 12 | 16 |

With three copies, 300 racks make the bulk calls about a tenth slower. Three racks take nearly twice the draws, and make `place` twice as slow, `place_all` three times and a plan five times. In bulk, keys are then still placed about 25 times as fast as one at a time, on four cores.

Whole keys add under a tenth to the time that a plan takes, with a wave limit of 100 or more. With waves of just a few moves, they can add about half. Reading a wave takes the same time whichever it is.

bench/review.stet times a whole capacity review: placements, balance figures and two plans for 100 million keys on 200 shards, and for 20 million on 12 and on 2,000. It takes a little over 2 seconds on those four cores, and 1.9 GiB, which is nearly all the keys and their placements. Placements take 4 bytes for each copy, and a plan takes 16 for each move, and with whole keys 8 for each wave.

Each shrink goes through all the slots, at about 2 or 3 ms for a million. So shrinking every one of 10,000 shards of weight 100 takes 20 seconds.

## What's proved
`stet prove --list-claims` lists the claims. placement.stet says where a key belongs and how it moves, and proved.stet has the rules that span several calls.

Placing keys:
- `place_all` gives every key the same shards as `place`, in the same order. That covers the vector code, and the rounding of its single-precision estimates.
- Both give a key as many copies as were asked for, all on different shards, and none on a shard of weight 0. They refuse only if that's less than one copy, or more than there are shards with any weight.
- With either call, adding slots moves a first copy only into a new slot. So after a shard is added or grown, a first copy either stays or goes to that shard.
- Asking for more copies keeps the shards that a key already had.
- With either call, no two of a key's copies share a rack, if at least as many racks have weight as there are copies. With fewer racks, one only holds two more of the copies than another if the key is already on all of that other's shards that have weight.
- Racks never affect the first copy.
- Without racks, every placement and plan is what it was before there were racks. proofs/no_racks.stet keeps those definitions.

Plans:
- A plan takes each key off every shard that no longer holds it, and onto every shard that newly does, once each. It has no other moves, and they're in the keys' order. So it leaves each key on exactly its new shards, and no copy leaves a shard that the new layout also gives that key.
- Each shard that a key leaves, in order, is paired with the first unpaired shard that it joins in the same rack, and those left over are paired in order.
- Whichever of a plan's moves have been made, no rack holds more of a key's copies than the larger of its counts before and after the plan. If a shard's rack changes, all those counts go by its new rack.
- A plan is refused only if the wave limit is under 1, or either layout would refuse that many copies, or whole keys were asked for and some key has more moves than the limit. No key has more moves than copies.
- Every wave has at least one move, and no more than the caller's limit. The waves hold each of the plan's moves once, in order. Without whole keys, all but the last are full, so there are as few as the limit allows.
- With whole keys, after any wave, the keys in the list up to that wave's last are on exactly their new shards, and the rest are on exactly their old ones. A wave only ends if it has no room for all of the next key's moves.
- A plan has the same moves in the same order with whole keys as without.
- While a plan is made, its list of moves is never more than eight times as long as it needs to be. The rest of the memory that planning uses isn't covered.

Layouts and balance:
- A layout has the weights that it was given, and a shard owns as many slots as its weight. A new layout's slots are in the shards' order, so the same weights always place a key the same way.
- A shard has the rack that it was last given, whatever happens to its weight. Setting a rack changes no other rack, and no weight or slot.
- When a shard shrinks, every other shard keeps its slots, apart from any that are dropped from the end.
- Raising a weight and putting it straight back restores every slot. Lowering it and putting it back may not, and nor may putting it back after another change.
- A layout that's saved and restored whole has the same weights and racks, and places every key as before. If it has racks, that's only so with `restore_with_racks`.
- A layout or a change is refused only for a negative weight, an unknown shard, too many slots or shards, or a list of racks that isn't one for each shard. A change that's refused leaves the layout as it was.
- The balance's `loads` have each shard's weight, and its true numbers of first copies and of all copies. Its `racks` have each rack that a shard is in, once and in rising order, with the totals of its shards' loads.

Where the proofs stop:
- They're about calls that return. `place` is proved always to return or refuse, and `wave` not to panic if that wave exists. For the other calls, that's only tested.
- They don't limit how many replicas a change moves, or how many first copies a shrink does. Draining a shard can move several times as many copies as it held.
- The claims and the code share the formulas for one hop and for a replica's seed, and the limit of 64 draws, so a mistake in those would pass the proofs.
- They trust the compiler's vector instructions and Stet's parallel loops.
- The bound on rounding uses the fact that F32 arithmetic is exact on certain whole numbers. The build establishes that by trying each of them, about a million, so it costs nothing at run time.

## What's only tested
- The hash is the paper's, and a key's shards never change between versions. They're compared with a separate slow model, and with answers that were worked out outside Stet.
- For keys that are hashes, or ids that count up by 1, first copies follow the weights. Without racks, their replicas follow the weights of the shards that are left.
- A shrink moves at most two slots' worth of first copies for each slot that's given up.
- Adding a shard with another's weight and rack, and then draining that other, moves only the drained shard's copies.
- The balance's lowest and highest loads and its deviation are right.
- The built code agrees with the one-key version, with and without AVX-512, on keys that are made to fall on the edges of rounding. It also gives the recorded answers for millions of keys, on every core.
- A bad layout or change is refused before memory is spent on it.
- The bulk calls aren't much slower on 20,000 shards than on 200, even where draws run out. With racks that's tested for up to 7 copies.
- Where draws run out, a call with many keys doesn't pay for a large layout's size over and over, and isn't far slower if the weights were raised in steps. That's tested on up to a million shards, and up to 250 steps.
- On 3 racks and on 300, the bulk calls are at least twice as fast as one key at a time, even on one core.
- With whole keys, making a plan and reading its waves isn't far slower than without, even with waves of three moves.
- The example of saving refuses a save whose owners, racks or number of shards have changed. Its checksum would miss about one in four billion.
- Another program can add the package, and release the examples above.

## What's checked at run time
`shards_of` and `wave` panic if they're given an index that doesn't exist.

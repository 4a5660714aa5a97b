# shards
This Stet package is for storage systems that spread their records over many machines, called *shards*. It tells you which shards should hold each record's copies, with more going to the shards that have more *weight*. When you add, resize or drain a shard, it plans which copies have to move, in *waves* whose size you limit. It works on millions of keys at a time, and leaves the moving to you.

## Getting started
Make a program, and add the package to it:
```sh
stet new trial tool empty
cd trial
stet add PATH/TO/THIS/FOLDER storage/shards
```
Put this in src/main.stet. It places two copies of a million keys on a *layout* of four shards, and then plans the moves for adding a fifth.

```stet
import storage/shards { Layout }

fn main() {
  keys = List.filled_by(1_000_000, id => u64(id))
  before = Layout([4, 4, 4, 6])  // Shards 0 to 3, and their weights.

  placements = before.place_all(keys, copies: 2)
  fullest = placements.balance().first_copies.highest
  Console.print("key 42 is on {placements.shards_of(42)}")
  Console.print("the fullest shard has {fullest.to_fixed(4)} of its share")

  // Change a copy of the layout. A new one made from new weights could move far more keys.
  var after = copy before
  _ = after.add_shard(6)

  plan = before.plan_moves(after, keys, copies: 2, wave_limit: 150_000)
  for number in 0..plan.wave_count() {
    wave = plan.wave(number)
    move = wave[0]
    Console.print("{wave.size} moves, such as key {keys[move.key_index]} from {move.from} to {move.to}")
  }
}
```
`stet run src/main.stet` prints this:
```text
key 42 is on [0, 3]
the fullest shard has 1.0004 of its share
150000 moves, such as key 2 from 0 to 4
150000 moves, such as key 296607 from 0 to 4
150000 moves, such as key 592036 from 2 to 4
56901 moves, such as key 888090 from 1 to 4
```
demo/main.stet is a longer example, which `stet run demo/main.stet` runs from this folder.

## How keys are placed
A *slot* is one equal share of the keys. A shard of weight w *owns* w slots, and new slots go at the end of the layout. A *draw* picks a slot for a key by Lamping and Veach's jump consistent hashing. It looks random, but always gives the same answer, and adding slots only ever changes it to a new slot.

A key's *first copy* goes to the owner of its first draw. Its other copies are its *replicas*. For each of those, the key is drawn again until it lands on an *open* shard, which is one with weight that it isn't on yet. With racks, only those whose rack holds the fewest of the key's copies are open. After 64 draws in all, a key's draws have *run out*, and each missing replica is drawn among just the open shards' slots.

A slot takes four bytes, and there can be 2^31 - 1 of them. Fewer are faster and just as even, so for a new layout, prefer weights of 1 and 2 to 1,000 and 2,000.

## The calls
| Call | What it does |
|-|-|
| `Layout(weights)`, `Layout.with_racks(weights, racks)` | Makes a layout, with shards numbered from 0. |
| `layout.add_shard(weight, rack)` | Adds a shard, and returns its number. The rack can be left out. |
| `layout.set_weight(shard, weight)` | Grows or shrinks a shard, which keeps its rack. A weight of 0 drains it. |
| `layout.rack_of(shard)`, `layout.set_rack(shard, rack)` | Reads or changes a shard's rack. `none` clears it. |
| `Layout.restore(shard_count, owners)`, `Layout.restore_with_racks(shard_count, owners, racks)` | Rebuilds a saved layout. See "Saving a layout". |
| `layout.place(key, copies)` | Returns one key's shards, with the first copy's first. |
| `layout.place_all(keys, copies)` | Does so for many keys. Read the result with `shards_of(index)`. |
| `placements.balance()` | Counts each shard's and each rack's copies, and gives the lowest and highest load and the deviation, against a shard's share by weight. |
| `before.plan_moves(after, keys, copies, wave_limit, whole_keys)` | Plans the moves between any two layouts. Read the result with `wave_count()` and `wave(number)`. `whole_keys` can be left out. |

`place_all` and `plan_moves` are the *bulk calls*. A bad weight, shard, number of copies or wave limit fails with a `Problem`, and a list of racks that isn't one for each shard fails with `WrongRackCount`. `shards_of` and `wave` panic if they're given an index that doesn't exist.

## Keys
A key is a u64. **Ids that count up by 1 can be used as they are, and all others must be hashed first.** Without a hash, those others can spread very badly. With step 625, 10,000 ids leave one of four equal shards with a single key. With step 1,364,891, a million ids all land on the first of 12.

```stet
import splitmix
import storage/shards { Layout }

// This gives the same key on every run and machine, and no two ids share one.
fn key_of(id: u64) -> u64 { splitmix.mix(id) }

fn main() {
  ids = List.filled_by(10_000, n => u64(n * 625))
  layout = Layout([1, 1, 1, 1])

  uneven = layout.place_all(ids).balance()
  Console.print("as they are: {uneven.loads.map(load => load.first_copies)}")  // [1, 5001, 2505, 2493]

  even = layout.place_all(ids.map(id => key_of(id))).balance()
  Console.print("hashed: {even.loads.map(load => load.first_copies)}")  // [2468, 2540, 2495, 2497]
}
```
For a name or a longer id, use `xxh.xxh64(bytes, 0)`. Someone who can choose ids can put them all on one shard even then, so give those a secret hash, such as `siphash.siphash(secret, bytes)`, and keep the secret.

Choose the hash before you store anything, and use it whenever you place a key, look for one or plan. Data that was placed without a hash is only found without one, and starting to hash or changing the hash moves most of it.

## Racks
A *rack* is a set of shards that can fail together. Its number is any u32, and a shard without one counts as a rack of its own. With enough racks, no two of a key's copies share one. With more copies than racks, they go round the racks as evenly as the shards allow.

```stet
import storage/shards { Layout }

fn main() {
  keys = List.filled_by(1000, id => u64(id))
  before = Layout.with_racks([2, 2, 2, 2, 1, 1], [0, 0, 1, 1, 2, 2])  // Two shards in each rack.
  for load in before.place_all(keys, copies: 3).balance().racks {
    Console.print("rack {load.rack} has weight {load.weight} and {load.all_copies} copies")
  }

  var after = copy before
  _ = after.add_shard(2, rack: 2)

  plan = before.plan_moves(after, keys, copies: 3, wave_limit: 100)
  crossing = plan.moves.count(move => after.racks[move.from] != after.racks[move.to])
  Console.print("{crossing} of {plan.moves.size} moves cross racks")
}
```
**With few racks, a light one carries more than its share.** Spreading comes before weight, so above, rack 2 has half the weight of the others and as many copies. Only first copies follow the weights. Keep racks about equally heavy, and check the balance before you add a small one, or a shard without one.

Changing racks moves replicas, so plan it like any other change. A key's moves stay within a rack where they can. Throughout a plan, a shard's rack is the one in the new layout, or in the old if the new lacks that shard.

## Changing a layout
**To replace a machine, add the new shard first, then drain the old one, and make one plan for both changes.** With the same weight and rack, the new shard takes over the old one's slots, so only the old one's copies move. If it's drained first, other shards trade slots too, and the plan below has 92,522 moves and not 29,535.

```stet
import storage/shards { Layout, Rack }

fn main() {
  keys = List.filled_by(1_000_000, id => u64(id))
  before =
    Layout.with_racks(List.filled(100, 10), List<Rack?>.filled_by(100, shard => u32(shard % 5)))

  var after = copy before
  added = after.add_shard(10, rack: 0)
  after.set_weight(0, 0)

  moves = before.plan_moves(after, keys, copies: 3, wave_limit: 1000).moves
  direct = moves.count(move => move.from == 0 and move.to == added)
  Console.print("{moves.size} moves, of which {direct} are from shard 0 to shard {added}")
}
```
**Don't rescale weights that are in use,** up or down. No shard's share would change, but most of the data would move. Halving every weight above moves 2,359,500 of the three million copies.

**A key's first copy can change with no move in the plan.** A plan lists only data that moves, so it has nothing for a key that goes from shards 11, 7 and 0 to shards 0, 7 and 11. If you treat the first copy specially, ask the new layout which it is.

Some changes move more than the fewest copies possible:
- When slots are added, some replicas move between the old shards too. In the first example, that's 5% of the moves.
- Each slot that a shard gives up moves up to two slots' worth of first copies, because jump hashing can only drop its last slots. For a shard with most of the weight, that's far more than its load falls by. Draining a shard can move several times as many copies as it held.
- Keys with over about 60 copies move more than they need to, and so can others whose draws run out. Adding a shard to 1,000 moves 9 times the fewest possible with 80 copies, and 30 times with 150.

## Saving a layout
Save a layout's `weights.size`, `owners` and `racks`, since the weights alone aren't enough. **Restoring can't tell if the owners were cut short or the racks were left out,** because what's left is a good save of some other layout. It then looks for keys in the wrong places: losing the last 10 of the 1,000 owners below does that to 35,502 of a million keys with three copies. So save a checksum too, and compare it with that of the layout that you get back.

```stet
import crc
import json { Json }
import storage/shards { Layout, Rack, Shard }

data Save is Json { shard_count: Size, owners: List<Shard>, racks: List<Rack?>, checksum: u32 }
data DamagedSave {}

fn checksum_of(layout: Layout) -> u32 {
  var bytes = List<u8>()
  bytes.put_le32(u32(layout.weights.size))
  for rack in layout.racks {
    bytes.put_le64(if rack is some(number) { u64(number) + 1 } else { 0 })
  }

  for owner in layout.owners { bytes.put_le32(owner) }
  crc.crc32(0, bytes)
}

fn save_of(layout: Layout) -> Save {
  Save {
    shard_count: layout.weights.size,
    owners: layout.owners,
    racks: layout.racks,
    checksum: checksum_of(layout),
  }
}

// Use this for a layout without racks too, whose racks are all none.
fn restore(save: Save) -> Layout {
  layout = Layout.restore_with_racks(save.shard_count, save.owners, save.racks)
  if checksum_of(layout) != save.checksum { fail DamagedSave {} }
  layout
}

fn main() {
  layout =
    Layout.with_racks(List.filled(100, 10), List<Rack?>.filled_by(100, shard => u32(shard % 5)))
  stored = json.encode(save_of(layout))  // Keep this in a file or a database.

  keys = List.filled_by(1_000_000, id => u64(id))
  save = json.decode<Save>(stored)
  if restore(save).place_all(keys, copies: 3).shards == layout.place_all(keys, copies: 3).shards {
    Console.print("whole: restored, with every key where it was")
  }

  _ = restore(Save { ..save, owners: save.owners[..990] }) catch _ {
    Console.print("without its last 10 owners: refused")
  }

  _ = restore(Save { ..save, racks: [] }) catch _ { Console.print("without its racks: refused") }
  _ = restore(Save { ..save, racks: List.filled(100, none) }) catch _ {
    Console.print("with every rack blank: refused")
  }
}
```

## Pausing between waves
A wave can end partway through a key's moves, and that key then matches neither layout until the next wave runs. If you have to find your keys during a pause, ask for *whole keys*. After any wave, the keys in the list up to that wave's last are then on exactly their new shards, and the rest are on exactly their old ones.

If the list is sorted and has no key twice, one comparison tells you where to look. A key that's no greater than the wave's last is in the new layout, and any other is in the old. If you hash your ids, sort the hashes.

```stet
import storage/shards { Layout }

fn main() {
  keys = List.filled_by(300_000, id => u64(id))
  before = Layout.with_racks(List.filled(12, 1), [0, 0, 0, 0, 1, 1, 1, 1, 2, 2, 2, 2])
  var after = copy before
  for rack in 0..3 { _ = after.add_shard(1, u32(rack)) }

  plan = before.plan_moves(after, keys, copies: 3, wave_limit: 2000, whole_keys: true)
  for number in 0..plan.wave_count() {
    wave = plan.wave(number)
    last = keys[wave[wave.size - 1].key_index]
    Console.print("after {wave.size} more moves, look for keys up to {last} in the new layout")
  }
}
```
The plan has the same moves in the same order. A key's moves join the current wave if there's room for all of them, and otherwise start the next. So any wave may be a little short, and there may be more waves. A key that's listed twice counts as two records, which may be in different waves.

If one key has more moves than the limit, the plan is refused with `wave_limit_too_low`. A limit of at least the number of copies is always enough.

## Speed
The bulk calls run one key in each SIMD lane, on every core. The table gives nanoseconds for each of ten million keys, at best of a few runs on a 2.7 GHz Xeon with AVX-512. The plan is for a tenth more shards. With only AVX2, the bulk calls take about twice as long. To measure your own machine, build with `stet build bench/main.stet -o tmp/bench`, and run `tmp/bench`.

| Slots | Copies | One at a time | In bulk, one core | In bulk, four cores | A plan, four cores |
|-:|-:|-:|-:|-:|-:|
| 1,000 | 1 | 50 | 3.4 | 1.0 | 1.3 |
| 1,000 | 3 | 131 | 11 | 3.1 | 4.1 |
| 100,000 | 1 | 73 | 5.4 | 1.5 | 1.9 |
| 100,000 | 3 | 189 | 17 | 4.3 | 5.9 |
| 2,000,000 | 3 | 283 | 51 | 12 | 16 |

With three copies, 300 racks make the bulk calls about a tenth slower. Three racks make `place` twice as slow, `place_all` three times and a plan five times. Whole keys add under a tenth to a plan's time with a wave limit of 100 or more, and about half with waves of a few moves.

Placements take 4 bytes for each copy. A plan takes 16 for each move, and with whole keys 8 for each wave. bench/review.stet places and plans for 140 million keys on three clusters, in a little over 2 seconds and 1.9 GiB.

Each shrink goes through all the slots, at 2 or 3 ms for a million. So shrinking every one of 10,000 shards of weight 100 takes 20 seconds.

**Keys are much slower if their draws run out.** That happens where a few shards have nearly all the weight, a key needs a light rack, or a key has about 60 copies or more. With racks they run out at fewer copies: about 35 on three racks, or 20 on twenty.
- In bulk, such a key takes from 0.2 to a few microseconds, but about 100 with 80 copies in racks.
- `place` walks through the whole layout for each missing copy. That can take a millisecond for a key on 10,000 shards, and tens of milliseconds with 80 copies in racks.
- The bulk calls index the layout instead, about once for each call, or for each 16 million keys of a plan. That takes around a tenth of a second for a million shards, however few the keys, so **pass keys many at a time.** With nine copies on nine racks, a million keys on a million shards take about half a second to place and a second to plan.
- Raising several shards' weights in small steps scatters their slots. However many steps there were, a bulk call with many keys takes at most about five times as long. A small call can take far more, since its index costs as much as if each step of each shard were a shard.
- **`place` slows down in proportion to those steps.** On 10,000 shards in 14 racks that were raised in 100 steps, a key with 14 copies takes 3 ms alone and not 0.04 ms. A million in bulk take about a second either way.

## What's proved
Stet's compiler proves these statements for every input. `stet prove --list-claims` lists the exact claims, and placement.stet defines where a key belongs and how it moves.

- `place_all` gives every key the same shards as `place`, in the same order.
- A key gets as many copies as were asked for, on different shards, and none on a shard of weight 0. Asking for more copies keeps the shards that it had.
- Adding or growing a shard moves a first copy only to that shard, and racks never affect a first copy.
- With enough racks, no two of a key's copies share one. With fewer, a rack only holds two more than another if the key is on all of that other's shards that have weight.
- A plan moves just the copies that have to move, once each and in the keys' order, and keeps them within a rack where it can. Partway through, no rack holds more of a key's copies than the larger of its counts before and after.
- The waves hold each move once, in order. None is empty or over the limit, and without whole keys, all but the last are full. Whole keys work as "Pausing between waves" says, by a key's place in the list.
- A plan's list of moves is never over eight times as long as it needs to be. Its other memory isn't covered.
- A layout has the weights and racks that it was last given, and new layouts with the same ones place keys alike.
- Raising a weight and putting it straight back restores every slot. Lowering it and putting it back may not, and nor may putting it back after another change.
- A layout that's saved and restored whole places every key as before. If it has racks, that takes `restore_with_racks`.
- Without racks, placements and plans are those that versions before racks gave.
- The balance has each shard's and each numbered rack's true weight and numbers of copies.
- A call is refused only for a negative weight, an unknown shard, too many slots or shards, a wrong number of racks, too low a wave limit, no copies, or more copies than shards with weight. A refused change leaves the layout as it was.

The proofs have these limits:
- They're about calls that return. `place` is proved always to return or refuse, and `wave` not to panic if that wave exists. For the other calls, that's only tested.
- They don't limit how many replicas a change moves, or how many first copies a shrink does.
- The claims and the code share the hash's formulas and the limit of 64 draws, so a mistake in those would pass the proofs.
- They trust the compiler's vector instructions and Stet's parallel loops. One fact about rounding is checked by trying all its cases at build time.

## What's only tested
`stet test --scripts` runs the tests in tests/ and beside the code, and then the scripts in test/, which check built programs.

- The hash is the paper's, and a key's shards never change between versions. They're compared with a slow model, and with answers from outside Stet.
- For hashes, or ids that count up by 1, first copies follow the weights. Without racks, replicas follow the weights of the shards that are left.
- A shrink moves at most two slots' worth of first copies for each slot, and replacing a machine as above moves only its own copies.
- With sorted, distinct keys, a wave's last key tells which layout to look in.
- The balance's lowest and highest loads and its deviation are right.
- The built code agrees with `place`, with and without AVX-512, and gives the recorded answers for millions of keys.
- A bad layout or change is refused before memory is spent on it.
- The bulk calls are at least twice as fast as `place` on 3 racks and on 300. They aren't far slower with whole keys. Where draws run out, they pay only once for a layout's size, and aren't far slower if its weights were raised in steps. That's tested on up to a million shards, 250 steps, and 80 copies, or 14 with racks.
- Another program can release the examples above, and the first prints what's shown. The example of saving refuses a damaged save, though its checksum would miss about one in four billion.

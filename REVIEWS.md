# Reviews

## 2027-01-07, at 51ff496
I found no wrong placement, balance, plan or wave, and no panic. I found one bug, which is about speed.

### Bug: the bulk calls take minutes on a layout whose weights were raised in small steps
It shows where some keys' draws run out. The answers that I compared with `place` were right.

```stet
var before = Layout(List.filled(10_000, 0))
for shard in 0..10_000 { before.set_rack(u32(shard), u32(shard % 14)) }
for weight in 1..=100 {  // Or just 100, to get there in one step.
  for shard in 0..10_000 { before.set_weight(u32(shard), weight) }
}

var after = copy before
_ = after.add_shard(100, rack: 0)
keys = List.filled_by(10_000_000, id => u64(id))
_ = before.place_all(keys, copies: 14)
_ = before.plan_moves(after, keys, copies: 14, wave_limit: 1000)
```

These are for a built program on four cores with AVX-512. Every shard ends with weight 100.

| Layout | Keys | Call | In one step | In 100 steps |
|-|-:|-|-:|-:|
| As above: 10,000 shards, 14 racks, 14 copies | 10 million | `place_all` | 4.9 s | 69 s |
| | | `plan_moves` | 9.3 s | 141 s |
| 1,000 shards, no racks, 80 copies, adding a shard | 1 million | `place_all` | 1.5 s | 54 s |
| | | `plan_moves` | 3.1 s | 118 s |
| 10,000 shards, 2 racks, 3 copies, adding 100 shards in a third rack | 10 million | `plan_moves` | 3.4 s | 14 s |

The right answer is about the time that one step takes, since the shards, weights, racks and number of slots are the same. README.md says that a key whose draws run out takes "from 0.2 to a few microseconds in bulk". Its exceptions are 80 copies in racks and a million shards, and the second layout is neither, but takes 54. The first pays the cost that README.md gives for a million shards, with 10,000.

`place` slows down too, from 0.04 to 2.2 ms for a key in the first layout, and from 0.09 to 7 ms in the second. With 10 steps, the first layout's plan takes 17 s. With 3 copies on its 14 racks, the steps make no difference.

### For the owner to decide
README.md or NOTES.md names each of these, so they aren't bugs, but they could hurt a user. The figures are for keys 0 to 999,999 and three copies, and weights are 1, unless they say otherwise.

1. **One new shard can get a copy of every key, with no warning.** Adding the first shard of a third rack to 100 shards in two racks gives it 1,000,000 copies, 34 times its share. Forgetting `add_shard`'s optional rack does the same, with four copies on 99 shards in three racks.
2. **A layout that's restored without its racks is accepted.** With 12 shards in three racks, `Layout.restore` then gives 71% of 100,000 keys a different set of shards.
3. **Draining a shard moves several times what it held.** With 12 shards in three racks, draining shard 0 moves 644,490 copies, though it held 249,715. Where draws run out it's worse: 576,006 for 99,803, if shard 0 is one of ten in a light rack, beside two racks of 50 shards of weight 10. Taking `Layout([90, 10])` to 80 and 10 moves 188,808 single copies, to lower shard 0's load by 11,586.
4. **Giving a drained shard its weight back doesn't undo the drain.** After that's done to shard 0 of `Layout([1, 1, 1])`, 673 of 1,000 keys with one copy are on another shard than at the start.

### What I tried
- A caller outside the project, built with and without AVX-512, against a separate model in Python, on 3,000 random pairs of layouts. They had drains, scattered slots, changed racks, racks up to 2^32 - 1, shards without racks, restores, refused changes, repeated keys, and from no copies to one more than fit. Every placement, balance figure and refusal agreed, and so did every wave of 32,265 plans, with and without whole keys, at limits from 1 to 2^63 - 1.
- Carrying out plans of whole keys wave by wave: 50 million keys, growing and shrinking; about 2^20 shards, on each side of where estimates stop; and a layout with all 2^31 - 1 slots. No key was split, and each ended on its new shards.
- Evenness for keys that are made of a tenant and an id, or a time and a machine, or a float's bits. With the paper's hash in C, I also tried over 100 steps between ids. None was worse than README.md's three times.
- Times for the same weights reached in 1 to 1,000 steps, with 3 to 80 copies, and for 1,000 copies on 1,000 shards. That last takes 0.2 s a key in racks, which I don't count, since no store keeps so many.

## 2027-01-07, at 5735756
I looked where the review above didn't. I found one more bug, which is about evenness. The code hasn't changed since that review, so its bug is still open too.

### Bug: ids with some steps spread far less evenly than README.md allows
README.md says that ids with a wider step than 1 "can spread up to three times less evenly than hashes do", and NOTES.md's rule 6 says that a shard gets first copies in proportion to its weight.

```stet
keys = List.filled_by(10_000, id => u64(id * 625))
loads = Layout([1, 1, 1, 1]).place_all(keys).balance().loads
```

Each shard should get about 2,500 keys, and hashes of these ids give each within 3% of that. The ids themselves give 1, 5,001, 2,505 and 2,493, in bulk or one at a time.

Below, ids start at 0, there's one copy, and every weight is 1. The last column is the balance's `deviation`, divided by what random keys would have. By README.md, it should be at most 3.

| Step | Keys | Shards | Lowest load | Highest load | Times less even |
|-:|-:|-:|-:|-:|-:|
| 10,000 | 1,000 | 4 | 0.004 | 1.63 | 11 |
| 125 | 10,000 | 12 | 0.001 | 1.33 | 10 |
| 625 | 10,000 | 4 | 0.000 | 2.00 | 41 |
| 4,630 | 10,000 | 12 | 0.092 | 6.00 | 48 |
| 1,250 | 100,000 | 4 | 0.919 | 1.05 | 9 |
| 28,035 | 1 million | 12 | 0.631 | 1.26 | 42 |
| 1,364,891 | 10 million | 12 | 0.626 | 1.37 | 146 |

With a million keys on 12 shards, 239 of the steps from 1 to 30,000 are over three times. Round steps only did that with fewer keys: at a million, the worst of 431 small or round ones was 2.5, by the paper's hash in C. Starting at 123,456,789 doesn't help: step 625 is then 19 times less even, and step 28,035 is 38.

No key is lost, and the balance reports the skew. The paper's hash in C gave the same loads where I compared them, and NOTES.md says that a key's shards never change between versions. But a user who trusts the bound won't hash such ids, and hashing them later moves most of the data. Ids that count up by 1 were as even as hashes, for 1,000 to 10 million keys on 2 to 100,000 shards.

### For the owner to decide
README.md or NOTES.md allows each of these. The figures are for keys 0 to 999,999 and three copies. The *small* layout has 12 shards of weight 1, and the *large* has 100 of weight 10. Their shards take turns among three racks and five.

1. **A save whose `owners` were cut short is accepted.** With the last 10 of the large layout's 1,000 slots missing, `restore_with_racks` succeeds, and looks for 35,502 keys on a different set of shards. README.md doesn't tell a user to save anything that would show it.
2. **A key's first copy can change with no move in the plan.** Raising shard 0 of the small layout to weight 2 does that to 3,046 keys, and draining it does to 1,662. A store that writes to the first copy can't learn of them from the plan.
3. **All of a key's copies can move in one wave.** With whole keys, adding a shard to each of the small layout's racks does that to 35,872 keys.
4. **The order of two changes can triple a plan.** Replacing shard 0 of the large layout within its rack takes 29,535 moves if the new shard is added first, and 92,522 if the old one is drained first. README.md doesn't say which to do. In the shorter plan, one shard receives all 1,000 moves of a wave.
5. **Scaling every weight moves most of the data, though no shard's share changes.** Halving the large layout's weights moves 2,359,500 of its 3 million copies, and doubling them moves 1,714,278.
6. **A million shards can cost more than README.md's "several microseconds" a key.** With 9 copies on 9 racks, `place_all` takes 11 microseconds a key and a plan takes 20, on four cores. On 1,000 shards they take 0.08 and 0.16.

### What I tried
All of this was through a built program that adds the package. Apart from the above, nothing was wrong, and nothing panicked.
- Eight callers at once on the same layouts, by `cores.map`, `cores.compute` and `tasks.isolated`, on four cores and on one. Their placements and plans matched those made alone. So did a call that ran past its deadline, and one made after five others were stopped by a CPU limit.
- Placements of more than 2^31 copies: 270 million keys with 8 each. The 2.8 million keys that I sampled matched `place`, and the balance added up.
- 2,000 random layouts, with racks and scattered slots. Each shrink stayed within two slots' worth of first copies, allowing for chance, and left them following the weights. Adding a shard in a rack and then draining it moved nothing.
- A layout saved as JSON and restored, with a drained shard and one without a rack.
- Times for batches of 100 to a million keys, on 100 to 100,000 shards, and for as many copies as racks, from 6 to 14.

I didn't run it on ARM, Wasm or JavaScript.

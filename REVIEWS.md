# Reviews

## 2027-01-07, at 51ff496
I found no wrong placement, balance, plan or wave, and no panic. I found one bug, which is about speed.

### Bug: the bulk calls take minutes on a layout whose weights were raised in small steps
It shows where some keys' draws run out. The answers that I compared with `place` were right.

```stet
var before = Layout(List.filled(10_000, 0))
for shard in 0..10_000 { before.set_rack(u32(shard), u32(shard % 14)) }
for weight in 1..=100 {  // Or just 100, to get there in one step.
  for shard in 0..10_000 { before.set_weight(u32(shard), weight) }
}

var after = copy before
_ = after.add_shard(100, rack: 0)
keys = List.filled_by(10_000_000, id => u64(id))
_ = before.place_all(keys, copies: 14)
_ = before.plan_moves(after, keys, copies: 14, wave_limit: 1000)
```

These are for a built program on four cores with AVX-512. Every shard ends with weight 100.

| Layout | Keys | Call | In one step | In 100 steps |
|-|-:|-|-:|-:|
| As above: 10,000 shards, 14 racks, 14 copies | 10 million | `place_all` | 4.9 s | 69 s |
| | | `plan_moves` | 9.3 s | 141 s |
| 1,000 shards, no racks, 80 copies, adding a shard | 1 million | `place_all` | 1.5 s | 54 s |
| | | `plan_moves` | 3.1 s | 118 s |
| 10,000 shards, 2 racks, 3 copies, adding 100 shards in a third rack | 10 million | `plan_moves` | 3.4 s | 14 s |

The right answer is about the time that one step takes, since the shards, weights, racks and number of slots are the same. README.md says that a key whose draws run out takes "from 0.2 to a few microseconds in bulk". Its exceptions are 80 copies in racks and a million shards, and the second layout is neither, but takes 54. The first pays the cost that README.md gives for a million shards, with 10,000.

`place` slows down too, from 0.04 to 2.2 ms for a key in the first layout, and from 0.09 to 7 ms in the second. With 10 steps, the first layout's plan takes 17 s. With 3 copies on its 14 racks, the steps make no difference.

### For the owner to decide
README.md or NOTES.md names each of these, so they aren't bugs, but they could hurt a user. The figures are for keys 0 to 999,999 and three copies, and weights are 1, unless they say otherwise.

1. **One new shard can get a copy of every key, with no warning.** Adding the first shard of a third rack to 100 shards in two racks gives it 1,000,000 copies, 34 times its share. Forgetting `add_shard`'s optional rack does the same, with four copies on 99 shards in three racks.
2. **A layout that's restored without its racks is accepted.** With 12 shards in three racks, `Layout.restore` then gives 71% of 100,000 keys a different set of shards.
3. **Draining a shard moves several times what it held.** With 12 shards in three racks, draining shard 0 moves 644,490 copies, though it held 249,715. Where draws run out it's worse: 576,006 for 99,803, if shard 0 is one of ten in a light rack, beside two racks of 50 shards of weight 10. Taking `Layout([90, 10])` to 80 and 10 moves 188,808 single copies, to lower shard 0's load by 11,586.
4. **Giving a drained shard its weight back doesn't undo the drain.** After that's done to shard 0 of `Layout([1, 1, 1])`, 673 of 1,000 keys with one copy are on another shard than at the start.

### What I tried
- A caller outside the project, built with and without AVX-512, against a separate model in Python, on 3,000 random pairs of layouts. They had drains, scattered slots, changed racks, racks up to 2^32 - 1, shards without racks, restores, refused changes, repeated keys, and from no copies to one more than fit. Every placement, balance figure and refusal agreed, and so did every wave of 32,265 plans, with and without whole keys, at limits from 1 to 2^63 - 1.
- Carrying out plans of whole keys wave by wave: 50 million keys, growing and shrinking; about 2^20 shards, on each side of where estimates stop; and a layout with all 2^31 - 1 slots. No key was split, and each ended on its new shards.
- Evenness for keys that are made of a tenant and an id, or a time and a machine, or a float's bits. With the paper's hash in C, I also tried over 100 steps between ids. None was worse than README.md's three times.
- Times for the same weights reached in 1 to 1,000 steps, with 3 to 80 copies, and for 1,000 copies on 1,000 shards. That last takes 0.2 s a key in racks, which I don't count, since no store keeps so many.

# Notes

## Rules that must always hold
1. A key is found where it was put. However a layout came about, placing a key in bulk gives the same shards as placing it alone, and they never change from one version of the package to the next.
2. Adding slots moves a key's first copy only into a new slot, and racks never affect a first copy.
3. A key gets all the copies that were asked for. No two of them share a shard, and none is on a shard of weight 0.
4. If the keys are hashes, or ids that count up by 1, a shard gets first copies in proportion to its weight. Nothing is promised of how other keys spread.
5. A rack never holds two more of a key's copies than another rack that has a shard with weight which the key isn't on. So with enough racks, no two copies share one. A shard without a rack counts as a rack of its own.
6. Carrying out every wave leaves each key on exactly the shards that the new layout gives it, and no copy is moved that could have stayed.
7. Whichever of a plan's moves have been made so far, no rack holds more of a key's copies than the larger of its counts before and after the plan. Throughout a plan, a shard's rack is the one in the new layout, or in the old if the new lacks that shard.
8. No wave is empty or has more moves than the caller's limit. Without whole keys, every wave but the last is full.
9. Asking for whole keys changes only where the waves end, so that after any wave, each key is on exactly its old shards or exactly its new ones. It gets a plan refused, with `wave_limit_too_low`, just when a key in the list has more moves than the limit.

## Other rules
- A new layout's slots are in the shards' order. When a shard shrinks, every other shard keeps its slots, apart from any that are dropped from the end.
- A drained shard keeps its number, and can be given weight again. It then gets new slots, and not the keys that it had.
- A drained shard is still in the layout. A plan goes by the rack that it has in the new layout, even if that's none, and the balance lists its rack.
- The balance lists each numbered rack once, in rising order. Shards without a rack are in none of those figures.
- With no keys, the balance reports every shard as having exactly its share.
- A key that's listed twice counts twice in the balance.
- An empty list of racks is still a list, so a save that has no racks is restored by giving none at all.
- The wave limit is for the whole wave, so one shard may bear all of a wave, and several copies of one key may move in the same wave.
- Each shard that a key leaves, in order, is paired with the first unpaired shard that it joins in the same rack, and those left over are paired in order. The key's moves are in the order of the shards that it leaves.
- A draw among just the open shards' slots counts them in slot order.

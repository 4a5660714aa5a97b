# Notes

## Open questions about the spec
- **Does the bound on layouts that were raised in steps cover small batches?** It's taken to be for calls with many keys, as in the ticket's cases. If a key's draws run out, the call has to index the scattered slots first, which takes about 30 ms for a million steps, counting each shard's. So a batch of a hundred keys can take far more than five times as long as with the weights set at once. Only an index that's kept in the layout would avoid that, and it would cost every layout memory, and every change time.

## Rules that must always hold
1. A key is found where it was put: however a layout came about, placing it in bulk gives the same shards as placing it alone.
2. Adding slots moves a key's first copy only into a new slot, and racks never affect a first copy.
3. A key gets all the copies that were asked for, and no two of them share a shard.
4. No wave has more moves than the caller's limit.
5. Carrying out every wave leaves each key on exactly the shards that the new layout gives it, and no copy is moved that could have stayed.
6. If the keys are hashes, or ids that count up by 1, a shard gets first copies in proportion to its weight. Nothing is promised of how other keys spread. Whatever the keys, a shard of weight 0 gets no copies at all.
7. A rack never holds two more of a key's copies than another rack that has a shard with weight which the key isn't on. So with enough racks, no two copies share one. A shard without a rack counts as a rack of its own.
8. Whichever of a plan's moves have been made so far, no rack holds more of a key's copies than the larger of its counts before and after the plan. Throughout a plan, a shard's rack is the one in the new layout, or in the old if the new lacks that shard.
9. Without racks, every placement and plan is exactly as it was before there were racks.
10. With whole keys, after any wave, each key is on exactly its old shards or exactly its new ones.
11. Asking for whole keys changes only where the waves end. The plan has the same moves, in the same order.
12. Without whole keys, every wave but the last is full, and planning does no work for whole keys.
13. Asking for whole keys gets a plan refused, with `wave_limit_too_low`, just when a key in the list has more moves than the limit. So a limit of at least the number of copies always works.

## Other rules
- However many steps a layout's weights were raised in, a bulk call with many keys takes at most about five times as long as if they had been set at once. `place` has no such bound.
- A key's shards in a given layout never change from one version of the package to the next.
- Asking for more copies keeps the shards that a key already had.
- A drained shard keeps its number and its rack, and can be given weight again. It then gets new slots, and not the keys that it had.
- Undoing a layout's latest growth puts every key back where it was.
- A replica goes to an open shard: of the shards with weight that the key isn't on, those whose rack holds the fewest of its copies so far. It takes the next draw that lands on one, and after 64 draws it draws among just their slots, in slot order. Replicas needn't follow the weights exactly.
- An unknown shard, or a list of racks that isn't one for each shard, is refused and changes nothing. An empty list is a list, so a save from before racks is restored by giving none at all.
- A key that's listed twice counts as two records, in the balance and in a plan. Even with whole keys, they may be in different waves.
- The wave limit is for the whole wave, so one shard may bear all of a wave.
- With whole keys, keys are taken in the list's order. A key's moves join the current wave if there's room for all of them, and otherwise start the next. A later key never goes back to fill an earlier wave.
- No wave is empty, so a plan with no moves has no waves.
- A plan lists its moves in the keys' order, and two copies of one key may move in the same wave. It lists only data that moves, so it has no move for two copies that only trade ranks, even if one becomes the first copy.
- Each shard that a key leaves, in order, is paired with the first unpaired shard that it joins in the same rack. Those left over are paired in order. The key's moves are in the order of the shards that it leaves.
- A drained shard is still in the new layout, so a plan goes by the rack that it has there, even if that's none.
- The balance lists each numbered rack that any shard is in, in rising order, even if it's drained. Shards without a rack are in none of those figures.
- With no keys, the balance reports every shard as having exactly its share.

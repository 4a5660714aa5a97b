# Notes

## Open questions about the spec
- **May capacity shrink?** The spec speaks of capacity changes, but only gives a rule for adding slots. Jump hashing can only drop its last slots, so a slot that's given up elsewhere is handed to the last slot's shard. That keeps the balance exact, but each slot that's given up moves up to two slots' worth of first copies. That can be far more than the shard's load falls by: going from weights of 10 and 1 to 9 and 1 moves 17% of the keys, to shift 1% of the load.
- **Is the limit on moves for the whole wave, or for each shard in it?** It's taken to be for the whole wave. So if keys are listed shard by shard, one shard may bear a whole wave, and every copy of a key may move in the same one.
- **Should weights hold for replicas too?** They can't always, since a shard holds at most one copy of a key. First copies follow the weights, and each replica follows the weights of the shards that the key isn't on yet.
- **Will keys ever have more than about 60 copies?** Those past the 64 draws are placed correctly, but move far more than they need to. Adding a shard to 1,000 moves 9 times the fewest possible with 80 copies, and 30 times with 150. More draws would mend that, but would change where such keys are now.
- **Should a plan say when a key's first copy changes?** It only says which shards gain and lose a copy. If a shard grows, a replica that's on it may become the first copy with no move, and the old first copy's data may then go to an old shard as a replica. A store that treats first copies specially has to ask `place_all` for them.

## Rules that must always hold
1. A key is found where it was put: placing it in bulk gives the same shards as placing it alone.
2. Adding slots moves a key's first copy only into a new slot.
3. A key gets all the copies that were asked for, and no two of them share a shard.
4. No wave has more moves than the caller's limit.
5. Carrying out every wave leaves each key on exactly the shards that the new layout gives it, and no copy is moved that could have stayed.
6. A shard gets first copies in proportion to its weight, and a shard of weight 0 gets no copies at all.

## Other rules
- A key's shards in a given layout never change from one version of the package to the next.
- Asking for more copies keeps the shards that a key already had.
- A drained shard keeps its number, and can be given weight again. It then gets new slots, and not the keys that it had.
- Undoing a layout's latest growth puts every key back where it was.
- A key that's listed twice counts as two records, in the balance and in a plan.
- A plan lists its moves in the keys' order, and two copies of one key may move in the same wave. It has no move for two copies that only trade ranks.
- With no keys, the balance reports every shard as having exactly its share.

import tasks
import ../tests/samples { counting_keys }

// The plan's list is sized from its first moves, so these keys are made to mislead it.
test "a plan is the same in any number of stages, wherever its moves are" {
  (before, after) = (Layout([1, 1, 1]), Layout([1, 1, 1, 1]))
  keys = counting_keys(200)
  moving = keys.filter(key => after.place(key, 2).has(3))
  staying = keys.filter(key => not moving.has(key))
  ordered = each(moving + staying + staying, staying + moving, staying + keys + moving)
  change = Change.between(before, after)
  expect change.moves(ordered, 2, each(1, 7, 64)) == change.moves(ordered, 2, ordered.size)
}

// That happens when keys are listed shard by shard, and the first shard is drained.
test "a small plan fits in a small memory, even if all its moves come first" {
  (before, after) = (Layout([1, 1]), Layout([1, 0]))
  moving = counting_keys(100).first_where(key => before.place(key) == [1])
    else panic("half the keys are on shard 1")

  // Key 0 never leaves slot 0.
  keys = List.filled(4096, moving) + List.filled(500_000, u64(0))
  count = tasks.isolated(limits: tasks.Limits { memory: 4 << 20 }, () => {
    Change.between(before, after).moves(keys, 1, 4096).size
  })

  expect count == 4096
}

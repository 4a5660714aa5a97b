// The plan's list is sized from its first moves, so these keys are made to mislead it.
test "a plan is the same in any number of stages, wherever its moves are" {
  (before, after) = (Layout([1, 1, 1]), Layout([1, 1, 1, 1]))
  keys = List.filled_by(200, i => u64(i))
  moving = keys.filter(key => after.place(key, 2).has(3))
  staying = keys.filter(key => not moving.has(key))
  ordered = each(moving + staying + staying, staying + moving, staying + keys + moving)
  change = Change.between(before, after)
  expect change.moves(ordered, 2, each(1, 7, 64)) == change.moves(ordered, 2, ordered.size)
}

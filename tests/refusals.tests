// A call that has two mistakes is always refused for the same one, in the same words.

import shards { Layout, Problem, WrongRackCount, max_slots }

fn refusal_of(call: fn() fails Problem | WrongRackCount) -> Text? {
  call() catch e { return "{e}" }
  none
}

test "a wrong number of racks is reported before a bad weight" {
  expect refusal_of(() => { _ = Layout.with_racks([1, -2], [0]) })
    == "there has to be a rack or none for each of 2 shards, but the list has 1"
}

test "of two bad weights, the first is reported" {
  expect refusal_of(() => { _ = Layout([max_slots, 1, -1]) })
    == "the weights add up to more than 2147483647"
  expect refusal_of(() => { _ = Layout([-1, max_slots, 1]) })
    == "a shard's weight can't be negative, but one is -1"
}

test "an unknown shard is reported before a bad weight" {
  var layout = Layout([1, 1])
  expect refusal_of(() => layout.set_weight(2, -1)) == "the layout has no shard 2"
}

test "a bad wave limit is reported before a bad number of copies" {
  layout = Layout([1, 1])
  expect refusal_of(() => { _ = layout.plan_moves(layout, [7], copies: 0, wave_limit: 0) })
    == "a wave needs room for at least one move, but the limit is 0"
}

test "if neither layout has room for the copies, the old one is reported" {
  (two, one) = (Layout([1, 1]), Layout([1]))
  expect refusal_of(() => { _ = two.plan_moves(one, [7], copies: 3, wave_limit: 10) })
    == "there's no room for 3 copies on 2 active shards"
}

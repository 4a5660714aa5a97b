import shards { Layout, Rack, WrongRackCount }
import tasks
import ./samples { five_racks_of_twenty, three_racks_of_two }

test "a rack can be given, read, changed and cleared" {
  var layout = Layout.with_racks([1, 2], [u32.max_value(), none])
  expect layout.add_shard(1, rack: 0) == 2 and layout.add_shard(1) == 3
  expect layout.racks == [u32.max_value(), none, 0, none]
  expect layout.rack_of(2) == 0 and layout.rack_of(3) is none

  layout.set_rack(0, none)
  layout.set_rack(1, 7)
  layout.set_rack(2, 7)
  expect layout.racks == [none, 7, 7, none]
  expect layout.weights == [1, 2, 1, 1] and layout.owners == [0, 1, 1, 2, 3]
}

test "reweighting or draining keeps a shard's rack" {
  var layout = three_racks_of_two()
  layout.set_weight(3, each(0, 5))
  expect layout.racks == three_racks_of_two().racks
}

test "racks are restored with a layout, and an old save has none" {
  saved = three_racks_of_two()
  expect Layout.restore_with_racks(6, saved.owners, saved.racks).racks == saved.racks
  expect Layout.restore(6, saved.owners).racks == [none, none, none, none, none, none]
}

test "an unknown shard is refused, and changes nothing" {
  var layout = three_racks_of_two()
  expect layout.set_rack(6, 1) fails :unknown_shard(6)
  expect layout.rack_of(6) fails :unknown_shard(6)
  expect layout.add_shard(-1, rack: 1) fails :negative_weight(-1)
  expect layout.racks == three_racks_of_two().racks and layout.owners == three_racks_of_two().owners
}

test "a list of racks that isn't one for each shard is refused" {
  racks = List<Rack?>.filled(each(0, 5, 7), 1)
  expect Layout.with_racks([1, 1, 1, 1, 1, 1], racks) fails WrongRackCount { shards: 6, .. }
  expect Layout.restore_with_racks(6, [0, 1, 2, 3, 4, 5], racks) fails WrongRackCount {
    shards: 6,
    ..,
  }
}

test "a wrong number of racks is refused before the layout fills the memory" {
  limits = tasks.Limits { memory: 64 << 20 }
  expect tasks.isolated(limits, () => Layout.with_racks([1 << 30], [])) fails WrongRackCount(_)
  expect tasks.isolated(
    limits,
    () => Layout.restore_with_racks(1 << 30, [], []),
  ) fails WrongRackCount(_)
}

expect Layout.with_racks([1, -2], [0, 0]) fails shards.Problem(:negative_weight(-2))
expect Layout.restore_with_racks(1, [1], [0]) fails shards.Problem(:unknown_shard(1))

// Each is also a good save of some other layout. README.md shows how a caller can tell.
test "a save that has lost its last owners or its racks is restored as another layout" {
  layout = five_racks_of_twenty()
  expect Layout.restore_with_racks(100, layout.owners[..990], layout.racks).weights[99] == 0
  expect Layout.restore(100, layout.owners).racks.all(rack => rack is none)
}

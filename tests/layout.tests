import shards { Layout, Shard, max_slots }
import tasks

test "new slots go at the end" {
  var layout = Layout([2, 0, 1])
  expect layout.add_shard(2) == 3
  layout.set_weight(0, 3)
  expect layout.owners == [0, 0, 2, 3, 3, 0]
  expect layout.weights == [3, 0, 1, 2]
}

test "the last slots' owners take over the slots that a shard gives up" {
  var layout = Layout([3, 2, 1])
  layout.set_weight(0, 1)
  expect layout.owners == [0, 1, 2, 1]
}

test "a change that's refused leaves the layout as it was" {
  var layout = Layout([2, 1])
  expect layout.add_shard(-1) fails :negative_weight(-1)
  expect layout.add_shard(max_slots - 2) fails :too_many_slots
  expect layout.add_shard(Int.max_value()) fails :too_many_slots
  expect layout.set_weight(0, -3) fails :negative_weight(-3)
  expect layout.set_weight(0, max_slots) fails :too_many_slots
  expect layout.set_weight(2, 1) fails :unknown_shard(2)
  expect layout.owners == [0, 0, 1] and layout.weights == [2, 1]
}

expect Layout([1, -2]) fails :negative_weight(-2)
expect Layout.restore(2, [0, 2]) fails :unknown_shard(2)
expect Layout.restore(1 << 32, []) fails :too_many_shards

type Few = u8 where it < 5

test "a shard owns as many slots as its weight, and a layout can be restored" (
  changes: [(Few, u8)],
) {
  var layout = Layout([3, 0, 1, 4, 2])
  for (shard, weight) in changes {
    layout.set_weight(shard, weight)
    expect layout.weights[shard] == weight
    for each_shard, each_weight in layout.weights {
      expect layout.owners.count(owner => owner == each_shard) == each_weight
    }
  }

  restored = Layout.restore(layout.weights.size, layout.owners)
  expect restored.owners == layout.owners and restored.weights == layout.weights
}

test "undoing the latest growth restores the slots" (shard: Few, extra: u8) {
  before = Layout([3, 0, 1, 4, 2])
  var layout = copy before
  layout.set_weight(shard, before.weights[shard] + extra)
  layout.set_weight(shard, before.weights[shard])
  expect layout.owners == before.owners
}

const small_machine = tasks.Limits { memory: 64 << 20 }

// A thousand disks of 4 TB, weighed in megabytes.
test "weights that add up to too much are refused before their slots fill the memory" {
  expect tasks.isolated(
    limits: small_machine,
    () => Layout(List.filled(1000, 4_000_000)),
  ) fails shards.Problem(:too_many_slots)
}

test "a damaged save is refused before its shards fill the memory" {
  most = u32.max_value()
  expect tasks.isolated(limits: small_machine, () => Layout.restore(most, [
    most,
  ])) fails shards.Problem(:unknown_shard(_))
}

type Heavy = Int where 20_000_000 <= it <= max_slots

fn is_refused(attempt: concurrent fn() fails shards.Problem) -> Bool {
  tasks.isolated(limits: small_machine, () => attempt()) catch shards.Problem(_) { return true }
  false
}

test "whatever is refused, it's refused in a small memory" (
  before: [Heavy],
  heavy: Heavy,
  after: [Int],
  owners: [Shard],
) {
  bad = each(-1, max_slots - heavy + 1, Int.max_value())
  weights = before.map(weight => Int(weight)) + [heavy, bad] + after
  expect is_refused(() => { _ = Layout(weights) })
  expect is_refused(() => { _ = Layout.restore(heavy, owners + [u32(heavy)]) })

  too_much = if bad < 0 { bad } else { max(bad, max_slots) }
  expect is_refused(() => {
    var layout = Layout([1, 1])
    _ = layout.add_shard(too_much)
  })

  expect is_refused(() => {
    var layout = Layout([1, 1])
    layout.set_weight(0, too_much)
  })
}

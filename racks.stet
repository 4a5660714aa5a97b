// Says which rack each shard is in, and how many active shards each rack has.

part of shards

pub spec fn has_no_racks(racks: [Rack?]) -> Bool {
  every rack in racks { rack is none }
}

// Makes a layout in which shard i has `weights[i]`, and is in `racks[i]`.
pub fn Layout.with_racks(weights: [Int], racks: [Rack?]) -> Layout fails Problem | WrongRackCount {
  claim succeeds
    == (racks.size == weights.size
      and weights.size <= u32.max_value()
      and weights.sum() <= max_slots
      and every weight in weights { weight >= 0 })
  claim if succeeds {
    result.weights == weights and result.racks == racks and result.owners.is_sorted()
  }

  check_rack_count(racks, weights.size)
  var layout = Layout(weights)
  layout.set_racks(racks)
  layout
}

// Rebuilds a layout from its `weights.size`, its `owners` and its `racks`. Like `restore`, it can't
// tell if the owners were cut short.
pub fn Layout.restore_with_racks(shard_count: Size, owners: [Shard], racks: [Rack?]) -> Layout
    fails Problem | WrongRackCount {
  claim succeeds
    == (racks.size == shard_count
      and shard_count <= u32.max_value()
      and owners.size <= max_slots
      and every owner in owners { owner < shard_count })
  claim if succeeds {
    result.weights.size == shard_count and result.owners == owners and result.racks == racks
  }

  check_rack_count(racks, shard_count)
  var layout = Layout.restore(shard_count, owners)
  layout.set_racks(racks)
  layout
}

// Returns a shard's rack, or none if it has none.
pub fn Layout.rack_of(self, shard: Shard) -> Rack? fails Problem {
  claim succeeds == (shard < @weights.size)
  claim if succeeds { result == @racks[shard] }

  if shard >= @racks.size { fail :unknown_shard(shard) }
  @racks[shard]
}

// Puts a shard in a rack, or in none. That can move replicas, but no first copy.
pub fn Layout.set_rack(edit self, shard: Shard, rack: Rack?) fails Problem {
  claim never panics
  claim succeeds == (shard < old @weights.size)
  claim if succeeds { @racks == (old @racks).with_item_at(shard, rack) }
  claim @weights == old @weights and @owners == old @owners
  claim if fails { identical(self, old self) }

  if shard >= @racks.size { fail :unknown_shard(shard) }
  @rack_sizes.remove(@racks[shard], @weights[shard])
  @rack_sizes.add(rack, @weights[shard])
  @racks[shard] = rack
  @rack_ids[shard] = id_of_rack(rack, shard)
}

fn Layout.set_racks(edit self, racks: [Rack?]) fails Problem {
  proved require racks.size == @weights.size
  claim succeeds and @racks == racks and @weights == old @weights and @owners == old @owners

  for shard, rack in racks { @set_rack(u32(shard), rack) }
}

fn check_rack_count(racks: [Rack?], shards: Size) fails WrongRackCount {
  if racks.size != shards { fail WrongRackCount { racks: racks.size, shards } }
}

fn Layout.has_racks(self) -> Bool { @rack_sizes.shards_with_racks > 0 }

// Two shards have the same one just if they're in the same rack. It's the rack's number, or else
// the shard's `id_on_its_own`.
type RackId = Int

fn id_of_rack(rack: Rack?, shard: Shard) -> RackId {
  if rack is some(number) { number } else { id_on_its_own(shard) }
}

// It's negative, so that it can't be taken for a rack's number.
fn id_on_its_own(shard: Shard) -> Int { -1 - Int(shard) }

fn shard_on_its_own(id: Int) -> Int { -1 - id }

spec fn are_ids_of(rack_ids: [RackId], racks: [Rack?]) -> Bool {
  rack_ids.size == racks.size <= u32.max_value()
    and every shard, id in rack_ids { id == rack_id(racks, u32(shard)) }
}

type RackSizes {
  // How many active shards each rack has, if it has any.
  numbered: Map<Rack, Size> = Map(),
  // How many active shards have no rack.
  unnumbered: Size = 0,
  // This counts drained shards too.
  shards_with_racks: Size = 0,
}

spec fn RackSizes.of(self, rack: Rack?) -> Int {
  if rack is some(number) { @numbered.get(number) else 0 } else { @unnumbered }
}

spec fn RackSizes.are_those_of(self, weights: [Size], racks: [Rack?]) -> Bool {
  @shards_with_racks == racks.count(rack => rack is not none)
    and every rack: Rack? { @of(rack) == active_in(weights, racks, rack) }
}

spec fn active_in(weights: [Size], racks: [Rack?], rack: Rack?) -> Int {
  range_list(0, min(weights.size, racks.size))
    .count(shard => weights[shard] > 0 and racks[shard] == rack)
}

// Counts a shard of this weight in a rack.
inline fn RackSizes.add(edit self, rack: Rack?, weight: Int) {
  claim @shards_with_racks == old @shards_with_racks + Int(rack is not none)
  claim every other: Rack? {
    @of(other) == (old self).of(other) + Int(other == rack and weight > 0)
  }

  @shards_with_racks += Int(rack is not none)
  if weight <= 0 { return }
  if rack is some(number) { @numbered.get_or_insert(number, 0) += 1 } else { @unnumbered += 1 }
}

fn RackSizes.remove(edit self, rack: Rack?, weight: Int) {
  proved require weight <= 0 or @of(rack) > 0, rack is none or @shards_with_racks > 0
  claim never panics
  claim @shards_with_racks == old @shards_with_racks - Int(rack is not none)
  claim every other: Rack? {
    @of(other) == (old self).of(other) - Int(other == rack and weight > 0)
  }

  @shards_with_racks -= Int(rack is not none)
  if weight <= 0 { return }
  if rack is some(number) {
    size = @numbered.get(number) else panic("an active shard is counted in its rack")
    if size == 1 { @numbered.swap_remove(number) } else { @numbered[number] = size - 1 }
  } else {
    @unnumbered -= 1
  }
}

// A key's copies go round the racks, one to each rack that still has a shard for it. This returns
// the round that copy `number` is in, counting both from 0. That's how many copies the racks of the
// open shards hold by then, and it's the same for every key.
fn RackSizes.round_of(self, number: Size) -> Size {
  claim never panics
  claim result == @round(number)

  var round: Size = 0
  while round < number and not @reaches(number, round + 1) { round += 1 }

  round
}

// Says whether copy `number` is in the first few rounds.
fn RackSizes.reaches(self, number: Size, rounds: Size) -> Bool {
  claim result == (@room_in(rounds) > number)

  var left = number - @unnumbered
  if left < 0 { return true }
  for _, size in @numbered {
    left -= min(size, rounds)
    if left < 0 { return true }
  }

  false
}

// How many copies there are in one or more rounds.
spec fn RackSizes.room_in(self, rounds: Int) -> Int {
  @unnumbered + @numbered.values().sum(size => min(size, rounds))
}

spec fn RackSizes.round(self, number: Int) -> Int {
  opaque

  claim 0 <= result <= max(number, 0)
  claim every earlier in 0..result { @room_in(earlier + 1) <= number }
  claim result >= number or @room_in(result + 1) > number

  range_list(0, number).find_where(round => @room_in(round + 1) > number) else max(number, 0)
}

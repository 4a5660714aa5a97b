// Measures how evenly some keys were placed.

part of shards

// `loads` has an item for each shard, even one that's drained. `racks` has one for each numbered
// rack, in rising order, even one that's drained.
pub data Balance {
  loads: List<Load>,
  first_copies: Spread,
  all_copies: Spread,
  racks: List<RackLoad> = [],
}

// What one shard holds. `all_copies` includes its first copies.
pub data Load { weight: Size, first_copies: Size = 0, all_copies: Size = 0 }

// What one rack's shards hold between them.
pub data RackLoad { rack: Rack, weight: Size = 0, first_copies: Size = 0, all_copies: Size = 0 }

// Compares the active shards' loads with their shares by weight. A shard with exactly its share
// counts as 1, and one with 5% too much as 1.05. `deviation` is the root mean square of their
// distances from 1.
pub data Spread { lowest: F64, highest: F64, deviation: F64 }

pub fn Placements.balance(self) -> Balance {
  claim result.loads.size == @weights.size
  claim every shard, load in result.loads {
    load.weight == @weights[shard]
      and load.first_copies == first_copies_on(@shards, @copies, @key_count(), shard)
      and load.all_copies == @shards.count(holder => holder == shard)
  }

  claim are_rack_loads(result.racks, @racks, result.loads)

  tally = @tally()
  loads = List.filled_by(@weights.size, shard => {
    first_copies = tally.first_copies[shard]
    Load { weight: @weights[shard], first_copies, all_copies: first_copies + tally.replicas[shard] }
  })

  first_copies = spread_of(loads, load => load.first_copies)
  all_copies = spread_of(loads, load => load.all_copies)
  Balance { racks: add_up_racks(@racks, loads), loads, first_copies, all_copies }
}

// Each rack that a shard is in is listed once, in rising order, with its shards' totals.
pub spec fn are_rack_loads(totals: [RackLoad], racks: [Rack?], loads: [Load]) -> Bool {
  (every n in 1..totals.size { totals[n - 1].rack < totals[n].rack })
    and (every rack in racks {
      rack is none or any total in totals { rack == total.rack }
    })
    and every total in totals {
      racks.has(total.rack) and is_total_of(total, racks, loads, racks.size)
    }
}

// It adds up those of the first `count` shards that are in its rack.
pub spec fn is_total_of(total: RackLoad, racks: [Rack?], loads: [Load], count: Int) -> Bool {
  shards = range_list(0, count)
  count <= racks.size <= loads.size
    and total.weight == shards.sum(s => if racks[s] == total.rack { loads[s].weight } else { 0 })
    and total.first_copies
      == shards.sum(s => if racks[s] == total.rack { loads[s].first_copies } else { 0 })
    and total.all_copies
      == shards.sum(s => if racks[s] == total.rack { loads[s].all_copies } else { 0 })
}

fn add_up_racks(racks: [Rack?], loads: [Load]) -> List<RackLoad> {
  require racks.size <= loads.size
  claim are_rack_loads(result, racks, loads)

  var numbers = racks.filter_map(rack => rack)
  numbers.sort()
  numbers.dedup()

  prove every number in numbers { racks.has(number) }
  prove every rack in racks {
    if rack is some(number) { numbers.has(number) }
  }

  var totals = numbers.map(rack => RackLoad { rack })
  for shard, rack in racks {
    invariant totals.size == numbers.size and every n, total in totals {
      total.rack == numbers[n] and is_total_of(total, racks, loads, shard)
    }

    number = rack else continue
    at = numbers.partition_point(other => other < number)
    prove every n, other in numbers { (other == number) == (n == at) }
    edit total = totals[at]
    total.weight += loads[shard].weight
    total.first_copies += loads[shard].first_copies
    total.all_copies += loads[shard].all_copies
  }

  totals
}

// How many of the first `keys` keys have their first copy on a shard.
pub spec fn first_copies_on(shards: [Shard], copies: Int, keys: Int, shard: Int) -> Int {
  range_list(0, keys).count(i => shards.get(i * copies) is some(holder) and holder == shard)
}

// Counting waits on memory unless it's asked for this many items ahead.
const prefetch_distance = 1024

// How many copies each shard holds.
type Tally { first_copies: List<Int>, replicas: List<Int> }

// Each part of the keys has a tally of its own, so there are only as many parts as pay for one.
fn Placements.tally(self) -> Tally {
  claim result.counts(@shards, @copies, @key_count(), @weights.size)

  most_parts = (@shards.size / max(1 << 16, 16 * @weights.size)).clamp(1, 64)
  keys_in_part = max(@key_count().ceil_div(most_parts), 1)
  parts = parallel.filled_by(@key_count().ceil_div(keys_in_part), number => {
    @tally_of(number * keys_in_part, min((number + 1) * keys_in_part, @key_count()))
  })

  var tally = Tally.new(@weights.size)
  for number, part in parts {
    spec done = min(number * keys_in_part, @key_count())

    invariant tally.counts(@shards, @copies, done, @weights.size)

    spec before = tally
    tally.add(part)
    proof tallies_add_up(
      self,
      number * keys_in_part,
      min((number + 1) * keys_in_part, @key_count()),
      before,
      part,
      tally,
    )
  }

  tally
}

fn Placements.tally_of(self, start: Size, end: Size) -> Tally {
  proved require start <= end <= @key_count()
  claim result.counts(@shards[start * @copies..end * @copies], @copies, end - start, @weights.size)

  var tally = Tally.new(@weights.size)
  count_copies(
    @shards[start * @copies..end * @copies],
    @copies,
    edit tally.first_copies,
    edit tally.replicas,
  )
  tally
}

fn Tally.new(shard_count: Size) -> Tally {
  Tally { first_copies: List.filled(shard_count, 0), replicas: List.filled(shard_count, 0) }
}

fn Tally.add(edit self, other: Tally) {
  claim is_sum_of(@first_copies, old @first_copies, other.first_copies)
  claim is_sum_of(@replicas, old @replicas, other.replicas)

  for shard, edit count in @first_copies { count += other.first_copies[shard] }
  for shard, edit count in @replicas { count += other.replicas[shard] }
}

fn count_copies(shards: [Shard], copies: Int, edit first_copies: [Int], edit replicas: [Int]) {
  require copies >= 1, replicas.size == first_copies.size
  proved require are_counts(first_copies, replicas, shards, copies, 0)
  claim are_counts(first_copies, replicas, shards, copies, shards.size / copies)

  // The usual numbers of copies each get a loop of their own, with no loop inside it.
  match copies {
    1 => count_each(shards, 1, edit first_copies, edit replicas)
    2 => count_each(shards, 2, edit first_copies, edit replicas)
    3 => count_each(shards, 3, edit first_copies, edit replicas)
    else => count_each(shards, copies, edit first_copies, edit replicas)
  }
}

inline fn count_each(shards: [Shard], copies: Int, edit first_copies: [Int], edit replicas: [Int]) {
  proved require copies >= 1, are_counts(first_copies, replicas, shards, copies, 0)
  claim are_counts(first_copies, replicas, shards, copies, shards.size / copies)

  var at: Size = 0
  spec var keys = 0
  while at + copies <= shards.size {
    invariant keys >= 0
      and at == keys * copies
      and are_counts(first_copies, replicas, shards, copies, keys)

    shards.prefetch(at + prefetch_distance)
    first_copies[shards[at]] += 1
    for number in 1..copies {
      invariant every shard, count in first_copies {
        count + replicas[shard] == times_listed(shards[..at + number], shard)
      }

      replicas[shards[at + number]] += 1
    }

    at += copies
    spec keys += 1
  }
}

fn spread_of(loads: [Load], held: fn(Load) -> Size) -> Spread {
  total = loads.sum(load => held(load))

  // With no keys, every shard has exactly its share.
  if total == 0 { return Spread { lowest: 1.0, highest: 1.0, deviation: 0.0 } }

  slots = loads.sum(load => load.weight)
  var lowest = F64.infinity(), highest = 0.0, squares = 0.0, active = 0
  for load in loads {
    if load.weight == 0 { continue }
    ratio = (F64(held(load)) * F64(slots)) / (F64(total) * F64(load.weight))
    lowest = min(lowest, ratio)
    highest = max(highest, ratio)
    squares += (ratio - 1.0).powi(2)
    active += 1
  }

  Spread { lowest, highest, deviation: (squares / F64(active)).sqrt() }
}

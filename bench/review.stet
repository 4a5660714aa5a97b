// Times a storage team's capacity review of three clusters. It prints each step's answer, and logs
// how long the step took. The one argument divides the numbers of keys, for a shorter run.

import parallel
import shards { Layout }

const wave_limit = 100_000

// A cluster, and the shards that it's thinking of adding.
data Cluster { name: Text, key_count: Size, weights: List<Int>, added: List<Int> }

fn clusters() -> List<Cluster> {
  [
    Cluster {
      name: "medium",
      key_count: 100_000_000,
      weights: List.filled_by(200, i => 4 + 4 * (i % 4)),
      added: List.filled(20, 16),
    },
    Cluster { name: "small", key_count: 20_000_000, weights: List.filled(12, 1), added: [1] },
    Cluster {
      name: "large",
      key_count: 20_000_000,
      weights: List.filled_by(2000, i => 20 + i * 37 % 81),
      added: List.filled_by(200, i => 20 + i * 37 % 81),
    },
  ]
}

// MurmurHash3's last step.
fn hash(id: Int) -> u64 {
  var mixed = u64(id)
  mixed = (mixed ^ (mixed >> 33)) *% 0xff51_afd7_ed55_8ccd
  mixed = (mixed ^ (mixed >> 33)) *% 0xc4ce_b9fe_1a85_ec53
  mixed ^ (mixed >> 33)
}

fn balance_of(layout: Layout, keys: [u64], copies: Int) -> Text {
  balance = layout.place_all(keys, copies).balance()
  "first copies {balance.first_copies}, all copies {balance.all_copies}"
}

// Reads every move of every wave into a checksum.
fn plan_for(before: Layout, after: Layout, keys: [u64]) -> Text {
  plan = before.plan_moves(after, keys, copies: 3, wave_limit)
  var sum: u64 = 0, checksum: u64 = 0
  for number in 0..plan.wave_count() {
    for move in plan.wave(number) {
      sum = sum +% (u64(move.key_index) ^ (u64(move.from) << 32) ^ (u64(move.to) << 48))
      checksum = checksum +% sum
    }
  }

  "{plan.moves.size} moves in {plan.wave_count()} waves, checksum {checksum.hex(16)}"
}

fn step(title: Str, work: fn() -> Text fails shards.Problem) {
  start = Clock.monotonic()
  answer = work()
  Log.line("{title}: {(Clock.monotonic() - start).ms()} ms")
  Console.print("{title}: {answer}")
}

fn review(cluster: Cluster, key_count: Size) {
  keys = parallel.filled_by(key_count, id => hash(id))
  today = Layout(cluster.weights)
  var grown = copy today, drained = copy today
  for weight in cluster.added { _ = grown.add_shard(weight) }
  drained.set_weight(u32(cluster.weights.size / 2), 0)

  step("{cluster.name}, 3 copies", () => balance_of(today, keys, 3))
  step("{cluster.name}, 1 copy", () => balance_of(today, keys, 1))
  step("{cluster.name}, grown", () => plan_for(today, grown, keys))
  step("{cluster.name}, drained", () => plan_for(today, drained, keys))
}

fn usage() -> u8 {
  Log.line("the argument has to be a number to divide the keys by")
  2
}

fn main() -> u8 {
  requested = if Env.args().first() is some(arg) { arg.to_int() } else { 1 }
  divisor = requested else return usage()
  if divisor < 1 { return usage() }

  for cluster in clusters() { review(cluster, cluster.key_count / divisor) }
  0
}

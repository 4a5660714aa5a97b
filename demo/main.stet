// A storage team with four machines buys a fifth, and plans how to move a million records' copies.

import shards { Balance, Layout }

const copies = 2

fn print_balance(title: Str, balance: Balance) {
  Console.print(title)
  for shard, load in balance.loads {
    first = load.first_copies.with_commas()
    Console.print(
      "  shard {shard}, weight {load.weight}: {first} first copies, {load.all_copies.with_commas()} in all"
    )
  }

  excess = 100.0 * (balance.first_copies.highest - 1.0)
  Console.print("  The fullest shard is {excess.to_fixed(2)}% over its share of first copies.")
}

fn main() {
  keys = List.filled_by(1_000_000, id => u64(id))
  before = Layout([4, 4, 4, 6])
  print_balance("Today", before.place_all(keys, copies).balance())

  var after = copy before
  added = after.add_shard(6)
  print_balance("With shard {added}", after.place_all(keys, copies).balance())

  plan = before.plan_moves(after, keys, copies, wave_limit: 150_000)
  Console.print(
    "{plan.moves.size.with_commas()} copies move, in {plan.wave_count().with_noun("wave", "waves")}"
  )
  for number in 0..plan.wave_count() {
    wave = plan.wave(number)
    first = wave[0]
    example = "key {keys[first.key_index]} from shard {first.from} to shard {first.to}"
    Console.print("  wave {number}: {wave.size.with_commas()} moves, starting with {example}")
  }
}

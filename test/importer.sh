#!/bin/sh
# A program that adds the package can release README.md's examples, with no warning about a proof.
set -e
package=$PWD
program=$(mktemp -d)
trap 'rm -rf "$program"' EXIT
cd "$program"
stet new . tool empty > /dev/null
stet add "$package" storage/shards > /dev/null

# Runs the example under a heading.
run_example() {
  awk -v wanted="$1" '/^#/ { heading = $0 } /^```/ { inside = /stet/ && heading == wanted; next } inside' "$package/README.md" > src/main.stet
  test -s src/main.stet || { echo "README.md has no example under $1"; exit 1; }
  stet release > release.txt 2>&1 || { cat release.txt; exit 1; }
  if grep "isn't proved" release.txt; then exit 1; fi
  # A `proved require` on a pub function would make each user's release spend minutes on our proofs.
  if grep "^Proved  *[0-9]* claims" release.txt; then exit 1; fi
  out/main > printed.txt
}

run_example "## Getting started"
grep -x "key 42 is on \[0, 3\]" printed.txt
awk '/^```/ { inside = /text/; next } inside' "$package/README.md" | diff - printed.txt
run_example "## Keys"
grep -x "as they are: \[1, 5001, 2505, 2493\]" printed.txt
grep -x "hashed: \[2468, 2540, 2495, 2497\]" printed.txt
run_example "## Racks"
grep -x "rack 2 has weight 2 and 1000 copies" printed.txt
grep "^0 of [1-9][0-9]* moves cross racks" printed.txt
run_example "## Changing a layout"
grep -x "29535 moves, of which 29535 are from shard 0 to shard 100" printed.txt
run_example "## Saving a layout"
diff - printed.txt <<'END'
whole: restored, with every key where it was
without its last 10 owners: refused
without its racks: refused
with every rack blank: refused
END

# Whatever happens to a save, that example either gives back the same layout or refuses it.
cat > src/main.tests <<'END'
type Few = u8 where it < 4
type Damage = cut(u8) | owner(u8, Few) | swap(u8, u8) | extra(Few) | rack(u8, Few?) | no_racks | count(u8)

fn apply(edit save: Save, damage: Damage) {
  (slots, shards) = (save.owners.size, save.racks.size)
  match damage {
    :cut(count) => save.owners.truncate(max(slots - count, 1))
    :owner(slot, shard) => save.owners[slot % slots] = shard
    :swap(a, b) => save.owners.swap(a % slots, b % slots)
    :extra(shard) => save.owners.push(shard)
    :rack(shard, rack) => if shards > 0 { save.racks[shard % shards] = rack.map(n => u32(n)) }
    :no_racks => save.racks.clear()
    :count(count) => save.shard_count = count
  }
}

test "a save is restored just if it's as it was" (shards: [(Few, Few?)], damages: [Damage]) {
  var layout = Layout([1])
  for (weight, rack) in shards { _ = layout.add_shard(weight, rack.map(n => u32(n))) }

  var save = save_of(layout)
  for damage in damages { apply(edit save, damage) }

  is_whole = save == save_of(layout)
  restored = restore(save) catch _ {
    expect not is_whole
    return
  }

  expect is_whole and restored.owners == layout.owners and restored.racks == layout.racks
}
END
stet test --thorough
rm src/main.tests

run_example "## Pausing between waves"
grep -x "after 2000 more moves, look for keys up to 2438 in the new layout" printed.txt

# It can compare plans too, though they have a private field.
cat > src/main.stet <<'END'
import storage/shards { Layout }

fn main() {
  plan = Layout([1]).plan_moves(Layout([0, 1]), [7], copies: 1, wave_limit: 1)
  Console.print("{plan == Layout([1]).plan_moves(Layout([0, 1]), [7], copies: 1, wave_limit: 1)}")
}
END
stet run src/main.stet | grep -x true

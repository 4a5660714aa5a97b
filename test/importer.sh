#!/bin/sh
# A program that adds the package can release README.md's examples, with no warning about a proof.
set -e
package=$PWD
program=$(mktemp -d)
trap 'rm -rf "$program"' EXIT
cd "$program"
stet new . tool empty > /dev/null
stet add "$package" storage/shards > /dev/null

# Runs the example under a heading.
run_example() {
  awk -v wanted="$1" '/^#/ { heading = $0 } /^```/ { inside = /stet/ && heading == wanted; next } inside' "$package/README.md" > src/main.stet
  test -s src/main.stet || { echo "README.md has no example under $1"; exit 1; }
  stet release > release.txt 2>&1 || { cat release.txt; exit 1; }
  if grep "isn't proved" release.txt; then exit 1; fi
  out/main > printed.txt
}

run_example "# shards"
grep -x "key 42 is on \[0, 3\]" printed.txt
run_example "## Keys"
grep -x "as they are: \[1, 5001, 2505, 2493\]" printed.txt
grep -x "hashed: \[2468, 2540, 2495, 2497\]" printed.txt
run_example "## Racks"
grep -x "rack 2 has weight 2 and 1000 copies" printed.txt
grep "^0 of [1-9][0-9]* moves cross racks" printed.txt
run_example "## Saving a layout"
diff - printed.txt <<'END'
whole: restored, with every key where it was
without its last 10 owners: refused
without its racks: refused
with every rack blank: refused
END
run_example "## Pausing between waves"
grep -x "after 2000 more moves, look for the first 2439 keys in the new layout" printed.txt

# It can compare plans too, though they have a private field.
cat > src/main.stet <<'END'
import storage/shards { Layout }

fn main() {
  plan = Layout([1]).plan_moves(Layout([0, 1]), [7], copies: 1, wave_limit: 1)
  Console.print("{plan == Layout([1]).plan_moves(Layout([0, 1]), [7], copies: 1, wave_limit: 1)}")
}
END
stet run src/main.stet | grep -x true

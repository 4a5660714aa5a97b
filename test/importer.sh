#!/bin/sh
# A program that adds the package can release README.md's example, with no warning about a proof.
set -e
package=$PWD
program=$(mktemp -d)
trap 'rm -rf "$program"' EXIT
cd "$program"
stet new . tool empty > /dev/null
stet add "$package" storage/shards > /dev/null
sed -n '/^```stet$/,/^```$/p' "$package/README.md" | grep -v '^```' > src/main.stet
stet release > release.txt 2>&1 || { cat release.txt; exit 1; }
if grep "isn't proved" release.txt; then exit 1; fi
out/main > printed.txt
grep -x "key 42 is on \[0, 3\]" printed.txt

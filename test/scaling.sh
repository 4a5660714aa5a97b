#!/bin/sh
# The built bulk calls take about as long for each key on many shards as on few, and a plan
# takes about as long with whole keys as without.
set -e
stet build tests/scaling.stet --quiet -o tmp/scaling
tmp/scaling

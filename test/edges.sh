#!/bin/sh
# The built vector code agrees with the one-key version on the edges of rounding. It takes another
# path where there's no AVX-512, so it's built both ways.
set -e
stet build tests/edges.stet --quiet -o tmp/edges
tmp/edges
stet build tests/edges.stet --quiet --no-avx512 -o tmp/edges-avx2
tmp/edges-avx2

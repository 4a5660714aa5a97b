#!/bin/sh
# Where draws run out, the built bulk calls aren't far slower on a large layout than on a small one,
# nor on one whose weights were raised in steps.
set -e
stet build tests/large_layouts.stet --quiet -o tmp/large_layouts
tmp/large_layouts

#!/bin/sh
# A fifth of the capacity review, built, gives the answers that the package has always given.
# That's enough keys for a plan to take two stages. It's built with and without AVX-512.
set -e
stet build bench/review.stet --quiet -o tmp/review
tmp/review 5 | diff - test/review.txt
stet build bench/review.stet --quiet --no-avx512 -o tmp/review-avx2
tmp/review-avx2 5 | diff - test/review.txt

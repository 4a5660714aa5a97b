#!/bin/sh
# A tenth of the capacity review, built, gives the answers that the package has always given.
set -e
stet build bench/review.stet --quiet -o tmp/review
tmp/review 10 | diff - test/review.txt

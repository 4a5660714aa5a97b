#!/bin/sh
# The other tests run vector code a lane at a time, on one core. This checks the built code's
# answers, on two million keys and every core.
set -e
stet build bench/main.stet --quiet -o tmp/millions
tmp/millions 2000000

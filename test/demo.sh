#!/bin/sh
# The demo builds, and its plan for a million keys comes out the same on every machine.
set -e
stet build demo/main.stet --quiet -o tmp/demo
tmp/demo > tmp/demo.txt
grep -x "506,901 copies move, in 4 waves" tmp/demo.txt

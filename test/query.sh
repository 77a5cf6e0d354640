#!/bin/sh
# Runs the built program, $PROGRAM, on lists of a few million ids. It starts in an empty folder.
set -eu

seq 0 2 6000000 > twos
seq 0 3 6000000 > threes
seq 0 6 6000000 > sixes

for method in merge gallop bitset; do
  "$PROGRAM" query twos threes --method $method > found
  cmp sixes found
done

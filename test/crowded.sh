#!/bin/sh
# Guards against going back to the table's first hash, which was SplitMix64's finalizer with no seed.
# These 300,000 numbers all collide under that, and would take minutes.
#
# Under the seeded SipHash that the table has now, they're ordinary numbers from all over the 64-bit
# range. This can't catch another weak hash. That's the job of "keys that crowd one table don't
# crowd the next", in src/sparse.tests.
set -eu

# SplitMix64's finalizer, run backward, gives the numbers that it hashes to 0, 1, 2 and so on.
hash=0
while [ "$hash" -lt 300000 ]; do
  n=$((hash * 3573116690164977347))
  n=$(((n ^ (n >> 27 & 0x1fffffffff) ^ (n >> 54 & 0x3ff)) * -7575587736534282103))
  echo "$((n ^ (n >> 30 & 0x3ffffffff) ^ (n >> 60 & 0xf)))"
  hash=$((hash + 1))
done > numbers

# Each is both a point's number and a road's.
awk '{ print $1, 0, 0 > "points"; print $1, $1 > "roads" }' numbers
: > regions

timeout 30 "$PROGRAM" points roads regions > out || { echo "it failed, or took over 30 s"; exit 1; }
for line in 'roads: 300000' 'points: 300000' 'unused points: 0' 'roads with missing points: 0'; do
  grep -qxF "$line" out || { echo "expected '$line'"; exit 1; }
done

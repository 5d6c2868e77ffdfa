#!/bin/sh
# Runs the built program on 3.2 million points, and compares all of its findings and totals. The
# table has only just doubled at that size, so it has as many empty slots as it ever does.
set -eu

# Each row of ten points runs east along the equator, in steps of 0.001 degrees, which is 111.195 m.
# A road uses the first nine. Even rows are in West, and odd rows in East.
awk 'BEGIN {
  for (row = 0; row < 320000; row++) {
    road = row
    for (i = 0; i < 10; i++) {
      number = sprintf("%.0f", 9000000000 + 70 * row + 7 * i)
      is_missing = row % 1000 == 0 && i == 4
      if (is_missing) print "missing: road " row " lacks point " number > "expected_missing"
      else print number, 0, (row % 2 ? 11 : 1) ".00" i > "points"
      if (i < 9) road = road " " number
      else print "unused: point " number > "expected_unused"
    }
    print road > "roads"
  }
  print "9000000000 5 5" > "points"
}'
printf 'West: -1 0, -1 10, 1 10, 1 0\nEast: -1 10, -1 20, 1 20, 1 10\n' > regions

# The points come through a pipe, as they would from a compressed file.
cat points | "$PROGRAM" /dev/stdin roads regions > out

{
  echo 'conflict: point 9000000000 stays at 0.0000000 1.0000000, but line 3199681 has 5.0000000 5.0000000'
  cat expected_missing expected_unused
  cat <<END
region     segments         metres
West        1279360  142258435.200
East        1280000  142329600.000
(outside)         0          0.000
(total)     2559360  284588035.200

roads: 320000
roads with missing points: 320
repeated roads: 0
points: 3199680
unused points: 320000
conflicting lines: 1
slots for points: 8388608
END
} > expected
grep -v '^bytes ' out | cmp - expected

awk '/^bytes per point/ { print; ok = $4 > 16 && $4 < 17.5 } END { exit !ok }' out

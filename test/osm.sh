#!/bin/sh
# Runs the built program on a million points and 40 classes of road, both as plain files and as
# 190 MB of OpenStreetMap XML on one line, through a pipe. It compares their totals and their peaks.
# Then it reads the XML again with --only.
set -eu

# Each row of ten points is a road, and also a building and a relation.
write_map() {
  awk 'BEGIN {
    printf "<osm>"
    for (n = 0; n < 1000000; n++) {
      lat = int(n / 1000) / 50; lon = n % 1000 / 50
      printf "<node id=\"%d\" lat=\"%s\" lon=\"%s\"><tag k=\"a\" v=\"%d\"/></node>", n, lat, lon, n
      print n, lat, lon > "points"
    }
    for (row = 0; row < 100000; row++) {
      road = row; nds = ""; members = ""
      for (n = 10 * row; n < 10 * row + 10; n++) {
        road = road " " n
        nds = nds "<nd ref=\"" n "\"/>"
        members = members "<member type=\"node\" ref=\"-" n "\"/>"
      }
      print road > "roads"
      printf "<way id=\"%d\">%s<tag k=\"highway\" v=\"c%d\"/></way>", row, nds, row % 41 % 40
      printf "<way id=\"-%d\">%s<tag k=\"k%d\" v=\"yes\"/></way>", row, nds, row
      printf "<relation id=\"%d\">%s</relation>", row, members
    }
    split("<!--|--><note>|</note><way id=\"0\" user=\"|\"><tag k=\"note\" v=\"", before_long_text, "|")
    for (part = 1; part <= 4; part++) {
      printf "%s", before_long_text[part]
      for (n = 0; n < 10000; n++) printf "%1000d", n
    }
    printf "\"/></way></osm>"
  }'
}

# Passes standard input to the program, and saves its report in $1. Its peak memory goes in $1.peak,
# in KB, and is read while it's still waiting for its input to end.
measure() {
  name=$1
  shift
  {
    cat
    awk '/^VmHWM/ { print $2 }' "/proc/$(cat pid)/status" > "$name.peak" || :
  } | sh -c 'echo $$ > pid; exec "$PROGRAM" "$@"' sh "$@" | tail -n +2 > "$name"
}

awk 'BEGIN {
  for (y = 0; y < 20; y++) for (x = 0; x < 20; x++)
    printf "R%d: %d %d, %d %d, %d %d, %d %d\n", 20 * y + x, y, x, y, x + 1, y + 1, x + 1, y + 1, x
}' > regions

write_map | measure by_class --osm /dev/stdin regions
measure plain points /dev/stdin regions < roads

grep -q '^(total) *900000 ' plain
awk '$1 != "bytes" { $1 = $1; print }' plain > expected
awk '$1 != "bytes" && $2 !~ /^c[0-9]+$/ { sub(/\(all\)/, ""); $1 = $1; print }' by_class | cmp - expected

# A region's classes add up to its (all), and a class's regions to its (total).
check_sums() {
  awk -v min_rows="$2" 'NF == 0 { exit }
    {
      sub(/\./, "", $4)
      for (column = 3; column <= 4; column++) {
        left[$1, column] += $2 == "(all)" ? $column : -$column
        left[$2, column] += $1 == "(total)" ? $column : -$column
      }
    }
    END { for (sum in left) if (left[sum] != 0) exit 1; exit NR < min_rows }' "$1"
}

check_sums by_class 16000

# With --only, the listed classes keep their rows, no other has any, and they still add up.
write_map | measure listed --osm --only c7,c1,c39 /dev/stdin regions
awk '$2 ~ /^c(1|7|39)$/ { $1 = $1; print }' by_class > expected
awk '$2 ~ /^c[0-9]+$/ { $1 = $1; print }' listed | cmp - expected
check_sums listed 1500
grep -qx 'roads: 7317' listed
grep -qx 'roads passed over: 92683' listed

if [ -r /proc/self/status ]; then
  echo "peaks: $(cat plain.peak) KB plain, $(cat by_class.peak) KB with --osm"
  [ "$(cat by_class.peak)" -lt $(($(cat plain.peak) + 4096)) ]
  [ "$(cat listed.peak)" -lt $(($(cat plain.peak) + 4096)) ]
fi

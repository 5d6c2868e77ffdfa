#!/bin/sh
# Runs the built program on a million points in a city whose outline has 20,000 corners. Rough boxes
# beside it, before or after, mustn't double the time or add more than 2 MB to the peak.
set -eu

awk 'BEGIN {
  for (n = 0; n < 1000000; n++) {
    printf "%d %.4f %.4f\n", n, 52.4 + int(n / 1000) * 0.0002, 13.3 + n % 1000 * 0.0002 > "points"
    printf "%s %d%s", (n % 10 ? "" : n), n, (n % 10 == 9 ? "\n" : "") > "roads"
  }
  printf "City:" > "city"
  for (i = 0; i < 20000; i++)
    printf "%s %.7f %.7f", (i ? "," : ""), 52.5 + 0.15 * sin(i / 3183.1), 13.4 + 0.2 * cos(i / 3183.1) > "city"
  print "" > "city"
  for (y = -50; y < 30; y += 8) for (x = -100; x < 100; x += 10)
    printf "Box: %d %d, %d %d, %d %d, %d %d\n", y, x, y, x + 10, y + 8, x + 10, y + 8, x > "boxes"
}'
echo 'World: -90 -180, -90 180, 90 180, 90 -180' > world
cat city boxes > city_boxes
cat boxes city > boxes_city
cat city world > city_world
cat world city > world_city

# Prints the processor time in seconds, and the peak in KB, or 0 if there's no /proc. The peak is
# read while the program is still waiting for the roads to end.
measure() (
  {
    cat roads
    awk '/^VmHWM/ { print $2 }' "/proc/$(cat pid)/status" > peak || echo 0 > peak
  } | sh -c 'echo $$ > pid; exec "$PROGRAM" points /dev/stdin "$1"' sh "$1" > "$1.out"
  times > spent
  awk -F '[ms ]+' -v peak="$(cat peak)" 'NR == 2 { print 60 * ($1 + $3) + $2 + $4, peak }' spent
)

# Other scripts run at the same time, so each gets the best of three turns.
for turn in 1 2 3; do
  for regions in city city_boxes boxes_city city_world world_city; do
    measure "$regions" >> "$regions.runs"
  done
done

for regions in city city_boxes boxes_city city_world; do
  grep -q '^City  *900000 ' "$regions.out"
done
grep -q '^World  *900000 ' world_city.out

for regions in city city_boxes boxes_city city_world world_city; do
  echo "$regions $(sort -n "$regions.runs" | head -n 1)"
done | awk '
  NR == 1 { seconds = $2; peak = $3 }
  { print $1 ": " $2 " s, " $3 " KB" }
  $2 >= 2 * seconds || $3 > peak + 2048 { failed = 1 }
  END { exit failed }'

# Notes

## Open questions about the spec
- **Does the rest of a road with a missing point count?** Here it does. Only the segments that touch the missing point are left out.
- **What is a region?** Here it's one or more outlines from a file. Where outlines overlap, the first in the file wins, and a midpoint in none of them counts toward `(outside)`.
- **What if a road's number comes twice,** as it does when overlapping extracts are joined? Here the later line is flagged and skipped, so that the road isn't counted twice. A point that only the skipped line names is unused.
- **How exact must lengths be?** Here the Earth is a sphere, which can differ from a survey by up to about 0.6%.
- **Is a midpoint on the flat map good enough?** Here it's the average of the coordinates, though the length follows the great circle. The great circle's own midpoint is about 400 m further north on a 100 km segment that runs east at 63° north, and far away on one that passes a pole.
- **Should an outline that crosses the 180th meridian be refused, or wrap around?** Here its edges go the long way, with no warning. So a box from 177 to -178 misses Fiji, and holds the rest of the world at those latitudes. Either change would rule out an edge that's meant to be over 180 degrees long.
- **Do two ways of writing one place conflict,** such as longitudes 180 and -180, or two longitudes at a pole? Here they do.
- **Should the bytes per point be the table's, or the whole process's?** Here they're the table's groups and pages. With points alone, the process's peak was 1 to 7% more on the large maps in README.md.
- **Must the reported bytes be the same in every run?** Here they aren't, since the hash has a random seed. With a fixed one, numbers that were picked to collide could stall a run for hours.

## Rules that must always hold
1. No point is lost or mixed up with another, however large the table grows.
2. A point keeps the first coordinates that it was given, and each later line that disagrees is flagged.
3. A road with a missing point is reported, and is never measured across the gap.
4. Each segment counts toward exactly one region, the one that holds its midpoint.
5. A point is reported as unused exactly when no road names it.
6. An empty slot costs only a few bits, and the bytes that are reported are those of all of the table's groups and pages.
7. No choice or order of point and road numbers makes a run slow.

## Other rules
- Coordinates are rounded to seven decimal places, about a centimetre, with a half going away from zero. Two lines conflict only if they differ after that.
- A region's name is everything before its line's last colon. So if two lines are run together, the first outline becomes part of the second one's name.
- Regions' names are compared without any spaces or invisible marks at their ends, and however their accents are encoded. Case counts.
- A midpoint is the average of the two latitudes and of the two longitudes, taken the short way around the globe.
- A midpoint exactly on a border belongs to the region east of it, or north of it if the border runs east to west.
- Each segment is rounded to a millimetre before it's added, so the regions add up to the total exactly.
- A run that stops at a line that it can't understand has listed the conflicts, repeats and missing points before that line, but no unused points or totals.

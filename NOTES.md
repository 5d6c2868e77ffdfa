# Notes

## Open questions about the spec
- **Does the rest of a road with a missing point count?** Here it does. Only the segments that touch the missing point are left out.
- **What is a region?** Here it's one or more outlines from a file. Where outlines overlap, the first in the file wins, and a midpoint in none of them counts toward `(outside)`.
- **What if a road's number comes twice,** as it does when overlapping extracts are joined? Here the later line is flagged and skipped, so that the road isn't counted twice. A point that only the skipped line names is unused.
- **How exact must lengths be?** Here the Earth is a sphere, which can differ from a survey by up to about 0.6%.

## Rules that must always hold
1. No point is lost or mixed up with another, however large the table grows.
2. A point keeps the first coordinates that it was given, and each later line that disagrees is flagged.
3. A road with a missing point is reported, and is never measured across the gap.
4. Each segment counts toward exactly one region, the one that holds its midpoint.
5. A point is reported as unused exactly when no road names it.
6. An empty slot costs only a few bits, and the bytes that are reported are the bytes that are spent.
7. No choice or order of point and road numbers makes a run slow.

## Other rules
- Coordinates are rounded to seven decimal places, about a centimetre, with a half going away from zero. Two lines conflict only if they differ after that.
- Regions' names are compared without any spaces or invisible marks at their ends, and however their accents are encoded. Case counts.
- A midpoint is the average of the two latitudes and of the two longitudes, taken the short way around the globe.
- A midpoint exactly on a border belongs to the region east of it, or north of it if the border runs east to west.
- Each segment is rounded to a millimetre before it's added, so the regions add up to the total exactly.
- A run that stops at a line that it can't understand has listed the conflicts, repeats and missing points before that line, but no unused points or totals.

# Notes

## Rules that must always hold
1. No point is lost or mixed up with another, however large the table grows.
2. A point keeps the first coordinates that it was given, and each later line that disagrees is flagged.
3. A road with a missing point is reported, and is never measured across the gap.
4. Each segment counts toward exactly one region, the one that holds its midpoint.
5. A point is reported as unused exactly when no road names it. A road's line that's skipped as a repeat names no points.
6. An empty slot costs only a few bits, and the bytes that are reported are those of all of the table's groups and pages.
7. No choice or order of point and road numbers makes a run slow.
8. No total ever comes from an outline with an edge that spans more than 180 degrees of longitude, other than one between -180 and 180.

## Other rules
- Coordinates are rounded to seven decimal places, about a centimetre, with a half going away from zero. Two lines conflict only if they differ after that.
- Two ways of writing one place conflict, such as longitudes 180 and -180, or two longitudes at a pole.
- The rest of a road with a missing point counts. Only the segments that touch the missing point are left out.
- If a road's number comes again, the later line is flagged and skipped.
- A comment runs to the end of its line. So a region's line that's run together with a comment before it is skipped, and not refused.
- Regions' names are compared without any spaces or invisible marks at their ends, and however their accents are encoded. Case counts.
- Where outlines overlap, the first in the file wins. A midpoint in none of them counts toward `(outside)`.
- The Earth is a sphere, and a segment's length follows the great circle.
- A midpoint is taken on the flat map. It's the average of the two latitudes and of the two longitudes, the short way around the globe.
- A midpoint exactly on a border belongs to the region east of it, or north of it if the border runs east to west.
- Each segment is rounded to a millimetre before it's added, so the regions add up to the total exactly.
- The reported bytes are the table's, and not the whole process's. They may vary between runs.
- A run that stops at a line that it can't understand has listed the conflicts, repeats and missing points before that line, but no unused points or totals.

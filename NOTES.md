# Notes

## Rules that must always hold
1. No point is lost or mixed up with another, however large the table grows.
2. A point keeps the first coordinates that it was given, and each later line that disagrees is flagged.
3. A road with a missing point is reported, even if `--only` passes it over, and is never measured across the gap.
4. Each segment counts toward exactly one region, the one that holds its midpoint, unless `--only` passes its road over.
5. In plain files, a point is reported as unused exactly when no road names it. With `--osm`, that's exactly when none of its nodes has a tag, no way names it, and no relation has it as a member. A road that's skipped as a repeat names no points, but one that's passed over does.
6. An empty slot costs only a few bits, and the bytes that are reported are those of all of the table's groups and pages.
7. No choice or order of point and road numbers makes a run slow.
8. No total ever comes from an outline with an edge that spans more than 180 degrees of longitude, other than one between -180 and 180 that has both ends at the same pole, or whose outline has every corner at -180 or 180.
9. An OpenStreetMap file that's cut short anywhere before its root closes never gives totals.
10. With `--osm`, each segment that's measured counts toward exactly one class, so a region's classes add up exactly to its `(all)`, and a class's regions to its `(total)`.
11. Each `(all)` row is what the same points and roads give in plain files, leaving out any roads that are repeats or passed over.
12. Ways that aren't roads, relations and tags take no lasting memory.
13. With `--only`, a listed class has the same segments and metres, in every region, as it has without it.
14. With `--only`, each `(all)` is exactly the sum of the listed classes there.
15. A line that's commented out never counts, whatever invisible marks come before it.
16. Rough boxes to the north or south of a detailed outline, or one around the world, don't double the time of a run inside it or add more than a few MB, whichever come first.

## Other rules
- Coordinates are rounded as they're written, however many digits they have, to seven decimal places, about a centimetre, with a half going away from zero. Two lines conflict only if they differ after that.
- Two ways of writing one place conflict, such as longitudes 180 and -180, or two longitudes at a pole.
- The rest of a road with a missing point counts. Only the segments that touch the missing point are left out.
- If a road's number comes again, the later line is flagged and skipped.
- A carriage return among the marks before a comment, or in a blank line, is only spacing. Inside any other line, or a comment's own text, it's refused.
- A comment runs to the end of its line. So a region's line that's run together with a comment before it is skipped, and not refused.
- Regions' names are compared without any spaces or invisible marks at their ends, and however their accents are encoded. Case counts.
- Where outlines overlap, the first in the file wins. A midpoint in none of them counts toward `(outside)`.
- The Earth is a sphere, and a segment's length follows the great circle.
- A midpoint is taken on the flat map. It's the average of the two latitudes and of the two longitudes, the short way around the globe.
- A midpoint exactly on a border belongs to the region east of it, or north of it if the border runs east to west.
- Each segment is rounded to a millimetre before it's added, so the regions add up to the total exactly.
- The reported bytes are the table's, and not the whole process's. They may vary between runs.
- A run that stops at a line that it can't understand has listed the conflicts, repeats and missing points before that line, but no unused points or totals.

## Other rules with `--osm`
- The attributes that are read are those that the report can depend on: `action` and `visible` of a node, way or relation; a node's `id`, `lat` and `lon`; any way's `id`, each `ref` and `k` in it, and the `v` of its first `highway` and `area` tags; a member's `type`, and its `ref` if that's `node`. Any other may be missing or doubled, so `<tag k="name"/>`, or a relation with no `id`, isn't refused.
- Numbers and coordinates are written as in plain files, with no spaces inside the quotes. Names and values are compared exactly, so `area="Yes"` is still a road.
- An element out of its place, such as a `node` inside a way, is an unknown one.
- Markup has to be sound even where it's ignored or skipped. Bytes that aren't UTF-8, control characters that XML forbids, a bare `&`, an unknown entity, and `--` inside a comment are refused.
- Text and CDATA inside the root are ignored, and so are processing instructions before it closes. Only spacing may come before the declaration, and what that says is ignored, even the names in it. Its `xml` may be in any case.
- A line feed at the very end of a file doesn't begin another line. An empty file is cut short at line 1.
- The first fault in the file is the one that's reported. A fault in a tag or a comment is at the line of its `<`, but a byte that isn't allowed is at its own line.
- If the run stops inside a node, after its opening tag, that node's conflict has been listed. A way counts only once it closes.

## Other rules with `--only`
- `roads with missing points` counts every road that's reported, listed or passed over, so it can be more than `roads`.
- A map is refused for the same faults as without `--only`, even in a road that would be passed over.
- A mistake with `--only` is reported ahead of a wrong number of files.

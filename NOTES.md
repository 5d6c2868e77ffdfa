# Notes

## Rules that must always hold
1. No point is lost or mixed up with another, however large the table grows.
2. A point keeps the first coordinates that it was given, and each later line that disagrees is flagged.
3. A road with a missing point is reported, even if `--only` passes it over, and is never measured across the gap.
4. Each segment counts exactly once, toward the region that holds its midpoint and, with `--osm`, toward its road's class, unless its road is a repeat or `--only` passes it over. So the rows add up exactly, by region and by class, each `(all)` is what the measured roads give in plain files, and `--only` changes no listed class's figures.
5. A point is reported as unused exactly when nothing uses it. A road uses the points that it names, even if it's passed over, but not if it's skipped as a repeat. With `--osm`, so does any other way or a relation, and a point is also used if any of its nodes has a tag.
6. No total ever comes from an outline with an edge that spans more than 180 degrees of longitude, other than one between -180 and 180 that has both ends at the same pole, or whose outline has every corner at -180 or 180.
7. An OpenStreetMap file that's cut short anywhere before its root closes never gives totals.
8. A line that's commented out never counts, whatever invisible marks come before it.
9. An empty slot costs only a few bits, and the bytes that are reported are those of all of the table's groups and pages.
10. Ways that aren't roads, relations and tags take no lasting memory.
11. No choice or order of point and road numbers makes a run slow.
12. Rough boxes to the north or south of a detailed outline, or one around the world, don't double the time of a run inside it or add more than a few MB, whichever come first.

## Other rules
- Coordinates are rounded as they're written, however many digits they have, to seven decimal places, about a centimetre, with a half going away from zero. Two lines conflict only if they differ after that.
- Two ways of writing one place conflict, such as longitudes 180 and -180, or two longitudes at a pole.
- A carriage return among the marks before a comment, or in a blank line, is only spacing. Inside any other line, or a comment's own text, it's refused.
- Regions' names are compared without any spaces or invisible marks at their ends, and however their accents are encoded. Case counts.
- A midpoint exactly on a border belongs to the region east of it, or north of it if the border runs east to west.
- Each segment is rounded to a millimetre before it's added, so the regions add up to the total exactly.
- A run that stops at a line that it can't understand has listed the conflicts, repeats and missing points before that line, but no unused points or totals.

## Other rules with `--osm`
- The attributes that are read are those that the report can depend on: `action` and `visible` of a node, way or relation; a node's `id`, `lat` and `lon`; any way's `id`, each `ref` and `k` in it, and the `v` of its first `highway` and `area` tags; a member's `type`, and its `ref` if that's `node`. Any other may be missing or doubled, so `<tag k="name"/>`, or a relation with no `id`, isn't refused.
- Numbers and coordinates are written as in plain files, with no spaces inside the quotes. Names and values are compared exactly, so `area="Yes"` is still a road.
- An element out of its place, such as a `node` inside a way, is an unknown one.
- Markup has to be sound even where it's ignored or skipped. Bytes that aren't UTF-8, control characters that XML forbids, a bare `&`, an unknown entity, and `--` inside a comment are refused.
- Text and CDATA inside the root are ignored, and so are processing instructions before it closes. Only spacing may come before the declaration, and what that says is ignored, even the names in it. Its `xml` may be in any case.
- A line feed at the very end of a file doesn't begin another line. An empty file is cut short at line 1.
- The first fault in the file is the one that's reported. A fault in a tag or a comment is at the line of its `<`, but a byte that isn't allowed is at its own line.
- If the run stops inside a node, after its opening tag, that node's conflict has been listed. A way counts only once it closes.

## Other rules with `--only`
- `roads with missing points` counts every road that's reported, listed or passed over, so it can be more than `roads`.
- A mistake with `--only` is reported ahead of a wrong number of files.

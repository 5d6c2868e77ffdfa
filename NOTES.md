# Notes

## Rules that must always hold
1. No point is lost or mixed up with another, however large the table grows.
2. A point keeps the first coordinates that it was given, and each later line that disagrees is flagged.
3. A road with a missing point is reported, even if `--only` passes it over, and is never measured across the gap.
4. Each segment counts exactly once, toward the region that holds its midpoint and, with `--osm`, toward its road's class, unless its road is a repeat or `--only` passes it over. So the rows add up exactly, by region and by class, each `(all)` is what the measured roads give in plain files, and `--only` changes no listed class's figures.
5. A point is reported as unused exactly when nothing uses it. A road uses the points that it names, even if it's passed over, but not if it's skipped as a repeat. With `--osm`, so does any other way or a relation, and a point is also used if any of its nodes has a tag.
6. No total ever comes from an outline with an edge that spans more than 180 degrees of longitude, other than one between -180 and 180 that has both ends at the same pole, or whose outline has every corner at -180 or 180.
7. An OpenStreetMap file that's cut short anywhere before its root closes never gives totals.
8. A line that's commented out never counts, whatever invisible marks come before it.
9. An empty slot costs only a few bits, and the bytes that are reported are those of all of the table's groups and pages.
10. Ways that aren't roads, relations and tags take no lasting memory.
11. No choice or order of point and road numbers makes a run slow.
12. Rough boxes to the north or south of a detailed outline, or one around the world, don't double the time of a run inside it or add more than a few MB, whichever come first.

## Other rules
- Coordinates are rounded as they're written, however many digits they have, to seven decimal places, with a half going away from zero. Conflicts and long edges are judged after that.
- Two ways of writing one place conflict, such as longitudes 180 and -180, or two longitudes at a pole.
- Lines end in LF or CR LF. A carriage return among the marks before a comment, or in a blank line, is only spacing. Inside any other line, or a comment's own text, it's refused.
- A line that has only spaces and invisible marks is blank.
- A region's name is everything before its line's last colon. If it has a valid corner between any colon and the next comma, it's refused as two lines that are run together. `DE:BY`, `Ward 3: North, upper` and `Zone: 1 2` are valid.
- Regions' names are compared without any spaces or invisible marks at their ends, and however their accents are encoded. Case counts.
- An outline's last corner joins its first, by an edge like any other.
- A midpoint exactly on a border belongs to the region east of it, or north of it if the border runs east to west.
- Each segment is rounded to a millimetre before it's added.
- A run that stops at a line that it can't understand names the file and the line. It has listed the conflicts, repeats and missing points before that line, but no unused points or totals.
- If the output's reader leaves early, as `head` does, the run ends quietly with exit code 141.

## Other rules with `--osm`
- The file is UTF-8 XML with the root `osm`. It may have a byte order mark, a declaration, comments, either kind of quote, character references, attributes in any order, and any spacing, even with the whole map on one line.
- A node, way or relation with `action="delete"` or `visible="false"` is skipped whole, so a node may come after it. Ways and relations may mix.
- Unknown attributes are ignored, and so are unknown elements, with all that they hold. An element out of its place, such as a `node` inside a way or a `remark` that isn't directly under the root, is an unknown one.
- Tags may come anywhere in a way, and if a key repeats, the first counts. A way that isn't a road is never counted, or reported as repeated or lacking points. A road with no `nd` is refused.
- An attribute that's read is refused if it's doubled or invalid, or if it's needed and missing. Those are `action` and `visible` of a node, way or relation; a node's `id`, `lat` and `lon`; any way's `id`, each `ref` and `k` in it, and the `v` of its first `highway` and `area` tags; a member's `type`, and its `ref` if that's `node`. So `<tag k="name"/>`, or a relation with no `id`, isn't refused.
- Numbers and coordinates have no spaces inside their quotes. Names and values are compared exactly, so `area="Yes"` is still a road.
- Markup has to be sound even where it's ignored or skipped. Bytes that aren't UTF-8, control characters and names that XML 1.0 (fifth edition) forbids, a bare `&`, an unknown entity, `--` inside a comment and a mismatched closing tag are refused. So are a DOCTYPE, and anything but spacing and comments after the root.
- Text and CDATA inside the root are ignored, and so are processing instructions before it closes. Only spacing may come before the declaration, and what that says is ignored, even the names in it. Its `xml` may be in any case.
- The first fault in the file is the one that's reported. An element, or a fault in a tag or a comment, is at the line of its `<`, counting line feeds, but a byte that isn't allowed is at its own line.
- A file is cut short at its last line, or at line 1 if it's empty. A line feed at its very end doesn't begin another line.
- If the run stops inside a node, after its opening tag, that node's conflict has been listed. A way counts only once it closes.
- After each `(all)` row comes one for each class that has a segment there, in byte order.

## Other rules with `--only`
- Each name in the list is `(other)`, or is made of ASCII letters, digits and underscores. Their order doesn't matter, and neither does listing one twice.
- Any other list, a second `--only`, or `--only` without `--osm` is a bad option. It's reported ahead of a wrong number of files.
- `roads` counts the roads of the listed classes, and `roads passed over` the rest. A road whose number came before is a repeat, whatever the class of either, and counts in neither line.
- `roads with missing points` counts every road that's reported, listed or passed over, so it can be more than `roads`.

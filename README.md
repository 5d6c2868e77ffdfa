# roadtotals
Rebuilds mapped roads from numbered points, and adds up their length by region. It also reports roads with missing points, unused points and conflicting coordinates. It reads plain files or OpenStreetMap XML. A large map takes about 17 bytes of memory a point.

    stet build
    tmp/main example/points.txt example/roads.txt example/regions.txt

    conflict: point 2 stays at 52.5170000 13.3889000, but line 8 has 52.6170000 13.3889000
    missing: road 101 lacks point 99
    unused: point 6
    region     segments    metres
    West End          2  1515.679
    Old Town          1   686.662
    (outside)         1  1073.184
    (total)           4  3275.525

    roads: 2
    roads with missing points: 1
    repeated roads: 0
    points: 6
    unused points: 1
    conflicting lines: 1
    bytes for road numbers: 32784
    slots for points: 64
    bytes for points: 98320
    bytes per point: 16386.67

`--summary` leaves out the lines above the table. The hash table takes memory 16 KB at a time, so the bytes per point say little about a map as small as this one.

Lengths are great circles on a sphere of radius 6,371.0088 km, so they can differ from a survey's by up to about 0.6%. They take no account of hills.

## Input
| File | Each line |
|-|-|
| Points | `NUMBER LATITUDE LONGITUDE`, in degrees |
| Roads | `NUMBER POINT POINT...` |
| Regions | `NAME: LATITUDE LONGITUDE, LATITUDE LONGITUDE, ...`, an outline of three or more corners |

A number is any signed 64-bit integer, and points and roads may come in any order. Blank lines and lines that begin with `#` are skipped. Spaces and invisible marks, such as a no-break space or a byte order mark, don't count before the `#`, and a line with only those is blank. Lines end in LF or CR LF, and a file that parts them by CR alone is refused. Each file is read once, so it can be a pipe.

A region's name is everything before its line's last colon. If, within that name, the text between any colon and the next comma is a valid corner, the line is refused as two lines that are run together. Names such as `DE:BY`, `Ward 3: North, upper` and `Zone: 1 2` are valid.

Outlines with the same name are one region, and where outlines overlap the first wins. To cut a hole, put an outline named `(outside)` first. None may be named `(total)`.

Edges are straight on a flat map from -180 to 180. An outline is refused if any edge, including the one from the last corner back to the first, joins longitudes that differ by more than 180 degrees, once they're rounded to seven places. So draw a region that crosses the 180th meridian as two outlines, one on each side, and add a corner to an edge that's meant to be so long. An edge from -180 to 180, or back, runs across the whole map, and is accepted in just two cases, also judged after rounding:
- Both of its ends are at the same pole. So close a ring around Antarctica with the corners `-90 180, -90 -180`.
- Every corner of its outline has longitude -180 or 180, as in a band or a box around the world.

The exit code is 0 if the report is complete, even if it lists faults. A line that can't be understood stops the run with 1, and a bad option, a file that can't be read or output that can't be written with 2. If the output's reader leaves early, as `head` does, the run ends quietly with 141.

## OpenStreetMap files
`--osm MAP REGIONS` reads the points and roads from OpenStreetMap XML, and totals each class of road. It takes `--summary` too, and the rules above apply, except as below. This is example/map.osm:

    <?xml version="1.0" encoding="UTF-8"?>
    <osm version="0.6">
      <node id="1" lat="52.5163" lon="13.3777"/>
      <node id="2" lat="52.5170" lon="13.3889"/>
      <node id="3" lat="52.5176" lon="13.3990"/>
      <node id="4" lat="52.5096" lon="13.3760"/>
      <node id="5" lat="52.5219" lon="13.4132"><tag k="amenity" v="bench"/></node>
      <node id="6" lat="52.5076" lon="13.3904"/>
      <way id="100"><nd ref="1"/><nd ref="2"/><nd ref="3"/><tag k="highway" v="primary"/></way>
      <way id="101"><nd ref="1"/><nd ref="4"/><nd ref="99"/><tag k="highway" v="footway"/></way>
    </osm>

`tmp/main --osm example/map.osm example/regions.txt` prints this, and then the usual lines below the table:

    missing: road 101 lacks point 99
    unused: point 6
    region     class    segments    metres
    West End   (all)           2  1515.679
    West End   footway         1   753.837
    West End   primary         1   761.842
    Old Town   (all)           1   686.662
    Old Town   primary         1   686.662
    (outside)  (all)           0     0.000
    (total)    (all)           3  2202.341
    (total)    footway         1   753.837
    (total)    primary         2  1448.504

**The file.** MAP is UTF-8 XML with the root `osm`. It's read once, so it can be a pipe, as in `bzcat map.osm.bz2 | tmp/main --osm /dev/stdin regions.txt`. It may have a byte order mark, a declaration, comments, either kind of quote, character references, attributes in any order, and any spacing, even with the whole map on one line. Unknown attributes are ignored, and so are unknown elements, with all that they hold. A node, way or relation with `action="delete"` or `visible="false"` is skipped whole. An element's line is that of its opening `<`, counting line feeds.

**Points and roads.** A `node` is a point, with `id`, `lat` and `lon`. A `way` has an `id`, and names points by the `ref` of each `nd`. It's a road if it has a `tag` with `k="highway"`, unless it has one with `k="area" v="yes"`. Tags may come anywhere in the way, and if a key repeats, the first counts. Other ways are never measured, counted, or reported as repeated or lacking points.

**Unused points.** A point is unused exactly when none of its `node` elements has a tag, no way names it, and no relation has it as a `member` with `type="node"`. A road that's skipped as a repeat names nothing.

**Classes.** A road's class is its highway tag's `v`. If that's empty, or has anything but ASCII letters, digits and underscores, the class is `(other)`. Each region, then `(outside)` and `(total)`, gets a row `(all)`, and then a row for each class that has a segment there, in byte order.

**Refusals.** These stop the run with exit code 1, the file and the line. The conflicts, repeats and missing points before the refusal have been listed, but no unused points or totals.
- A file that ends before its root closes, as a broken download does, is "cut short", at its last line.
- A `remark` directly under the root, which Overpass adds when it gives up part way, means that the map may be "incomplete".
- A node after a way or relation that wasn't skipped gets "nodes must come first". Ways and relations may mix.
- A name that XML 1.0 (fifth edition) doesn't allow, such as one with a no-break space, even where it would be ignored. Names such as `straße` are valid.
- Another root, a DOCTYPE, broken markup, a mismatched closing tag, or anything but spacing and comments after the root.
- A missing, doubled or invalid attribute among those that are read, which NOTES.md lists, or a road with no `nd`.

## Only some classes
With `--osm`, `--only LIST` totals just the listed classes, such as those that cars can use. It works with `--summary` too. Here one class is misspelt:

    tmp/main --osm --only primary,residental example/map.osm example/regions.txt

    missing: road 101 lacks point 99
    unused: point 6
    region     class       segments    metres
    West End   (all)              1   761.842
    West End   primary            1   761.842
    Old Town   (all)              1   686.662
    Old Town   primary            1   686.662
    (outside)  (all)              0     0.000
    (total)    (all)              2  1448.504
    (total)    primary            2  1448.504
    (total)    residental         0     0.000

    roads: 1
    roads passed over: 1
    roads with missing points: 1
    ...

**The list.** LIST is one or more classes with commas between them. Each is `(other)`, which a shell needs in quotes, or is made of ASCII letters, digits and underscores. They're matched exactly, so `primary` takes in neither `primary_link` nor `Primary`. Their order doesn't matter, and neither does listing one twice. Any other LIST, a second `--only`, or `--only` without `--osm` is a bad option.

**The table.** Roads of any other class are passed over. They aren't measured, get no rows, and add nothing to any `(all)`. Under `(total)`, every listed class gets a row, even with no segments, so that a misspelt one stands out as 0.

**The counts and faults.** `roads` counts the roads of the listed classes, and `roads passed over` the rest. A road whose number came before is a repeat, whatever the class of either, and counts in neither line. The faults are the same as without `--only`, so a road that's passed over is still reported if it lacks a point, as the footway 101 is above, and the points that it names are still used.

## Limits
These can give wrong totals with exit code 0 and no warning.

**Plain files**
- **A file that's cut short can go unnoticed.** If `2 52.5170 13.3889` stops at `2 52.5170 1`, the point just moves. Check a download's size or checksum first.
- **Road lines that are run together can go unnoticed.** If a file ends in `7 1 2` with no line feed, and is joined to one that begins `8 2 3`, they give one road, `7 1 28 2 3`. A line that's run onto the end of a comment is lost, in any file. So end each file with a line feed before you join them.
- A file that's overwritten during a run can give a mix of the old and the new.

**Regions**
- A name that begins with `#`, such as `#1 District`, makes its line a comment.
- Names that look the same are two regions if they differ inside, as by a no-break space.
- A hole is cut from every later outline, so put an enclave's own outline before it.
- An outline that holds nothing or crosses itself isn't refused, as when its corners are listed twice or out of order.
- An edge along a pole from 180 to -180 always runs across the whole map. So draw a slice from pole to pole that crosses the 180th meridian as two outlines, or it gets the rest of the globe.

**OpenStreetMap files**
- An `error` under the root, an `osm` inside another and a `way` inside a way are ignored, as unknown elements. So is an `nd` with a zero-width joiner or a byte order mark in its name, since XML allows those.
- In a history file, a road that was deleted still counts by its earlier version.

REGIONS is read first, then POINTS and ROADS, or MAP. Named pipes that are filled one by one in another order hang.

## Memory
The hash table (src/sparse.stet) has groups of 64 slots (src/slots.stet). Each has a bitmap and a packed array of just its filled entries, so an empty slot costs two bits and a point 16 bytes. Arrays of the same length are kept side by side in a pool (src/pool.stet), so growing them leaves no holes. The table never holds its entries twice, even while it doubles or lists the unused points in order.

The hash has a random seed, so nobody can pick numbers that will collide and slow a run down. That makes the reported bytes vary a little from run to run, by about 1% at a million points. Nothing else in the report does.

| Points | Reported bytes per point | The whole process's peak, with points alone | Peak and time with roads and regions |
|-:|-:|-:|-:|
| 1 million | 17.3 | 18 MB | 54 MB, 1.2 s |
| 12.6 million, just after a doubling | 16.9 | 227 MB | 261 MB, 16 s |
| 70 million | 16.7 | 1,187 MB | 1,297 MB, 85 s |

Those maps had about one road for every 14 points, and 400 regions of 2,000 corners. The reported bytes are the table's groups and pages at the end of the run. They leave out the regions, the line that's being read, and the pools' own lists, which take about 4 KB, and a few dozen bytes for each 16 KB page that a pool had at its largest.

With `--osm`, a point costs the same. A way is held only until it closes, at about 25 bytes for each `nd`, and relations, tags and comments are read as they go by. Three million points in 574 MB of XML, with 400 regions and 40 classes, took 6 s and peaked at 56 MB, as the same plain files did in 2.5 s. Each class's row in the table takes up to about 110 bytes, so with 3,000 regions and 86,000 such rows the peak was 9 MB higher.

The time to find a segment's region depends on how many edges cross its latitude. Outlines to the north or south, or a box around the world, add next to nothing, but many side by side are slow. With 10,000 in one row, a million points took 12 s. Beside a city of 20,000 corners, and at its latitude, 35 boxes made a run 1.6 times as long, and 200 made it 3.6 times.

## What's proved
The proofs cover the work between reading the files and printing the report, in runs that finish. These jobs are only tested, and the rules below rely on them:
- Reading the files and LIST, working out each segment's length, and printing the report.
- With `--osm`, that no node is dropped or put out of order after it's read, and that no tag, relation or way that isn't a road is dropped. It's proved that no road is dropped, and no point from a plain file.

Below, a road that's skipped as a repeat counts only under "Repeats".

- **Points.** No point is lost, made up or mixed up with another, when an array moves, when the table doubles, or however the numbers collide. Each keeps the first coordinates that it was given, and the count of points is the count of different numbers.
- **Conflicts.** A line is flagged exactly when it disagrees with the first line that has its number.
- **Repeats.** A road is skipped and flagged exactly when an earlier road has its number.
- **Missing points.** A road is reported exactly when it names a point that wasn't given, along with all such points and no others.
- **Unused points.** Each point that has no tag, and that no road, other way or relation names, is reported once, and no other is.
- **Segments.** Each segment whose two ends were given is counted exactly once, between their first coordinates, unless `--only` passes its road over. Nothing is measured across a missing point, and the regions add up to the total.
- **Classes.** With `--osm`, each segment that's measured counts toward its road's class, and no other. A region's classes add up exactly to its `(all)`, and a class's regions to its `(total)`. Each `(all)` is what plain files give for the same points and measured roads.
- **Listed classes.** With `--only`, a listed class has the same segments and metres, in every region, as it has without it. Any other class has none, so each `(all)` is exactly the sum of the listed classes there. The rules for repeats, missing points and unused points still cover the roads that are passed over.
- **Regions.** A segment goes to the first outline that holds its midpoint, or else to `(outside)`. An outline holds a midpoint if a line going east from it crosses an odd number of the outline's edges. So a rectangle holds just its inside and its southern and western borders. If a four-cornered outline is cut along a diagonal, each midpoint that it held is in exactly one half.
- **Long edges.** No total comes from an outline with an edge that spans more than 180 degrees of longitude, other than one between -180 and 180 that has both ends at the same pole, or whose outline has every corner at -180 or 180. The check for such edges refuses no other outline.
- **Midpoints.** A midpoint is halfway between its ends in latitude and in longitude, the short way around.
- **Memory.** The table stores each point just once. The report's `bytes for points` is at least 16 a point plus two bits a slot, and at most 17.75 a point plus about 1 MB. That the table really takes that much is only tested, and the figure leaves out the roads' numbers and the regions.

Start with the claims in src/survey.stet. `stet prove --list-claims` lists them all.

## What's only tested
- Reading and parsing the files, line numbers, the counts of roads and faults, and the report's wording and order, against a model, on damaged input, and on a map of three million points.
- Reading OpenStreetMap XML: that every node is taken in order, which ways are roads, their classes, the refusals, and the table's rows and their order, on examples, against a model and on damaged input.
- Reading `--only` and refusing a bad one, on examples. Its rows and counts, against a model and on a map of a million points.
- That a map which is cut short never gives totals, on samples with each kind of markup that are cut at every byte.
- That 190 MB of XML on one line gives the same `(all)` rows as plain files, and that reading it peaks within 4 MB of reading them.
- That a line which is commented out never counts, after each invisible mark and mixes of them. That coordinates round as they're written, on generated ones of up to 269 digits. That names are refused just as XML says, at the ends of each of its ranges and on generated characters.
- That region lines which are run together are refused, and that other names aren't, on generated files and against a plain version of the rule.
- Distances, against known ones and a second formula. The claims about totals use the same distances as the code.
- That a lookup tries at most five times the edges that cross its latitude, plus 16, on generated outlines. That boxes far to the south or around the world don't double a run's time in a detailed outline, or add 2 MB to its peak, on a million points.
- That the table's searches end, and that no valid map makes the program panic, including with keys that all collide.
- That numbers which crowd together in one run don't in the next.
- That the reported bytes are real. The sizes of an entry, a group and a page are tested against what the heap is asked for, and a whole table against a walk of all that it holds. Another test checks that listing the unused points doesn't copy the table.

The whole process's peak, including during a doubling, is otherwise only measured by hand, as above.

Indexes and sums that the compiler doesn't prove safe are checked at run time, and so is that a doubling meets no key twice.

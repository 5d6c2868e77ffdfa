# roadtotals
This command adds up the length of a map's roads, region by region, and lists the faults that it finds in the map. It's meant for a small server, so a large map takes only about 17 bytes of memory for each point. It reads plain text files or OpenStreetMap XML.

## A first run
Build the program, and run it on the sample files of points, roads and regions:

```sh
stet build
tmp/main example/points.txt example/roads.txt example/regions.txt
```

The run prints this:

```text
conflict: point 2 stays at 52.5170000 13.3889000, but line 8 has 52.6170000 13.3889000
missing: road 101 lacks point 99
unused: point 6
region     segments    metres
West End          2  1515.679
Old Town          1   686.662
(outside)         1  1073.184
(total)           4  3275.525

roads: 2
roads with missing points: 1
repeated roads: 0
points: 6
unused points: 1
conflicting lines: 1
bytes for road numbers: 32784
slots for points: 64
bytes for points: 98320
bytes per point: 16386.67
```

The faults come first, and `--summary` leaves them out.
- A **conflict** is a point that's given again with other coordinates. The first ones are kept.
- A **missing** point is one that a road names but the map lacks. The rest of the road is still measured.
- A **repeat** is a road whose number came before. It's skipped.
- An **unused** point is one that no road names.

Next is the table. A segment is the stretch between two neighboring points of a road, and all of it counts toward the region that holds its midpoint, or else toward `(outside)`.

The last lines give counts, and the memory that the hash tables took. They take it 16 KB at a time, so the bytes per point say little about a map as small as this one.

The exit code is 0 if the report is complete, even if it lists faults. It's 1 if a line can't be understood, and 2 for a bad option, a file that can't be read or output that can't be written.

## Your own files
| File | Each line has | For example |
|-|-|-|
| Points | a number, and a latitude and longitude in degrees | `1 52.5163 13.3777` |
| Roads | a number, and the numbers of the road's points | `100 1 2 3 4` |
| Regions | a name, a colon, and an outline of three or more corners | `Park: 52.5 13.3, 52.5 13.4, 52.6 13.4` |

A number is any signed 64-bit integer, and points and roads may come in any order. Blank lines and lines that begin with `#` are skipped. Each file is read once, so it can be a pipe.

Outlines with the same name are one region, and where outlines overlap the first wins. To cut a hole, put an outline named `(outside)` first. None may be named `(total)`.

Edges are straight on a flat map from -180 to 180, and one that spans more than 180 degrees of longitude is refused. So draw a region that crosses the 180th meridian as two outlines, or add a corner to an edge that's meant to be so long. An edge may run from -180 to 180 in just two cases:
- Both of its ends are at the same pole. So close a ring around Antarctica with the corners `-90 180, -90 -180`.
- Every corner of its outline has longitude -180 or 180, as in a box around the world.

## OpenStreetMap files
With `--osm`, the points and roads come from one XML file, and each class of road gets its own rows:

```sh
tmp/main --osm example/map.osm example/regions.txt
```

The report begins like this:

```text
missing: road 101 lacks point 99
unused: point 6
region     class    segments    metres
West End   (all)           2  1515.679
West End   footway         1   753.837
West End   primary         1   761.842
Old Town   (all)           1   686.662
Old Town   primary         1   686.662
(outside)  (all)           0     0.000
(total)    (all)           3  2202.341
(total)    footway         1   753.837
(total)    primary         2  1448.504
```

A road is a way that has a `highway` tag, unless it also has `area=yes`. Its class is that tag's value, or `(other)` if the value is empty or has anything but ASCII letters, digits and underscores. A point isn't called unused if it has a tag, or if any way or relation names it.

A map is refused if it's cut short, if Overpass has added a `remark` to say that it gave up, if a node comes after a way or a relation, or if its XML is broken.

To total just some classes, list them after `--only`:

```sh
tmp/main --osm --only primary,residential example/map.osm example/regions.txt
```

Other roads are passed over. They aren't measured, but their faults are still listed. Classes are matched exactly, so `primary` doesn't take in `primary_link`. Every listed class gets a row under `(total)`, so a misspelt one stands out as 0.

NOTES.md has the finer rules for both kinds of map.

## Limits
Lengths are great circles on a sphere of radius 6,371.0088 km. They can differ from a survey's by up to about 0.6%, and they take no account of hills.

### Wrong totals with no warning
In plain files:
- A file that's cut short can go unnoticed. If `2 52.5170 13.3889` stops at `2 52.5170 1`, the point just moves. Check a download's size or checksum first.
- End each file with a line feed before you join it to another. Otherwise two roads can become one, and a line that's run onto the end of a comment is lost.
- A file that's overwritten during a run can give a mix of the old and the new.

In regions:
- A name that begins with `#`, such as `#1 District`, makes its line a comment.
- Names that look the same are two regions if they differ inside, as by a no-break space.
- A hole is cut from every later outline, so put an enclave's own outline before it.
- An outline that holds nothing or crosses itself isn't refused, as when its corners are listed twice or out of order.
- A slice from pole to pole that crosses the 180th meridian gets the rest of the globe, since its edges along the poles run across the whole map. Draw it as two outlines.

In OpenStreetMap files:
- An `error` under the root, an `osm` inside another and a `way` inside a way are ignored, as unknown elements.
- So is an `nd` with a zero-width joiner or a byte order mark in its name, since XML allows those. Its road is then measured without that point.
- In a history file, a road that was deleted still counts by its earlier version.

### Time and memory
A map of 70 million points, with its roads and 400 detailed regions, took about 1.3 GB and a minute and a half. A point takes the same memory with `--osm`, but XML takes two or three times as long to read.

The time to find a segment's region grows with the number of edges that cross its latitude. Outlines to the north or south add next to nothing, but many side by side are slow. At the latitude of a detailed city, 35 boxes made a run 1.6 times as long, and 200 made it 3.6 times.

The reported bytes leave out the regions and the rest of the process. They vary a little between runs, since the hash has a random seed. Nothing else in the report does.

The regions are read first, then the points and then the roads. Named pipes that are filled one by one in another order hang.

## What's proved
The proofs cover the work between reading the files and printing the report, in runs that finish. They rely on the reading, the lengths and the printing, which are only tested. Below, a road that's skipped as a repeat counts only under "Repeats".

- **Points.** No point is lost, made up or mixed up with another, however the table grows or the numbers collide. Each keeps its first coordinates, and the count of points is the count of different numbers.
- **Conflicts.** A line is flagged exactly when it disagrees with the first line that has its number.
- **Repeats.** A road is skipped and flagged exactly when an earlier road has its number.
- **Missing points.** A road is reported exactly when it names a point that wasn't given, along with all such points and no others.
- **Unused points.** Each point that has no tag, and that no road, other way or relation names, is reported once, and no other is.
- **Segments.** Each segment whose two ends were given is counted exactly once, unless `--only` passes its road over. Nothing is measured across a missing point, and the regions add up to the total.
- **Regions.** A segment goes to the first outline that holds its midpoint, or else to `(outside)`. The midpoint is halfway in latitude and in longitude, the short way around. An outline holds it if a line going east from it crosses an odd number of the outline's edges.
- **Long edges.** No total comes from an outline with an edge of more than 180 degrees, except in the two cases above. That check refuses no other outline.
- **Classes.** Each measured segment counts toward its road's class and no other. The rows add up by region and by class, and each `(all)` is what plain files give for the same measured roads. With `--only`, a listed class keeps its figures, and any other has none.
- **Memory.** The table stores each point just once. The report's `bytes for points` is at least 16 a point plus two bits a slot, and at most 17.75 a point plus about 1 MB.

## What's only tested
- Reading the files and options is tested on examples, against slow models and on damaged input. That includes rounding, comments, line numbers, which ways are roads, and that a map in XML that's cut short never gives totals.
- With `--osm`, it's only tested that every node reaches the totals in order, and that no tag, relation or other way is dropped. It's proved that no road is dropped after it's read, and no point from a plain file.
- Each segment's length is tested against known distances and a second formula.
- The report's wording, its order and its counts of roads and faults are tested against the models.
- Tests check that the reported bytes are real, that the table's searches end, and that no valid map makes the program panic. Indexes and sums that aren't proved safe are checked at run time, and so is that a doubling of the table meets no key twice.
- Tests check that chosen numbers and far-off boxes don't slow a run, and that XML takes little more memory than plain files. The whole process's peak is otherwise only measured by hand.

## Working on it
`stet prove` proves the claims, and `stet test --scripts` runs the tests.

| In src/ | What it does |
|-|-|
| main, command_line, input | These run the command, and read its options and files. |
| lines, long_edges, osm, xml, scanner | These parse and check the files. They return the types in features, or fail with those in problems. |
| survey | This finds the faults, and has the main claims. Start here. |
| totals, classes, regions, shapes, earth | These measure each segment, find its region and add it up. |
| points, sparse, slots, pool, merge | These are the hash table. Each group of 64 slots has a bitmap and a packed array of its filled entries, so an empty slot costs two bits. |
| report, columns | These word and lay out the report. |
| scenes/ | These tests run the whole program, with a file for each subject. |

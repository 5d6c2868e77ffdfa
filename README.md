# roadtotals
Rebuilds mapped roads from numbered points, and adds up their length by region. It also reports roads with missing points, unused points and conflicting coordinates. A large map takes about 17 bytes of memory a point.

    stet build
    tmp/main example/points.txt example/roads.txt example/regions.txt

    conflict: point 2 stays at 52.5170000 13.3889000, but line 8 has 52.6170000 13.3889000
    missing: road 101 lacks point 99
    unused: point 6
    region     segments    metres
    West End          2  1515.679
    Old Town          1   686.662
    (outside)         1  1073.184
    (total)           4  3275.525

    roads: 2
    roads with missing points: 1
    repeated roads: 0
    points: 6
    unused points: 1
    conflicting lines: 1
    bytes for road numbers: 32784
    slots for points: 64
    bytes for points: 98320
    bytes per point: 16386.67

`--summary` leaves out the lines above the table. The hash table takes memory 16 KB at a time, so the bytes per point say little about a map as small as this one.

## Input
| File | Each line |
|-|-|
| Points | `NUMBER LATITUDE LONGITUDE`, in degrees |
| Roads | `NUMBER POINT POINT...` |
| Regions | `NAME: LATITUDE LONGITUDE, LATITUDE LONGITUDE, ...`, an outline of three or more corners |

A number is any signed 64-bit integer, and points and roads may come in any order. Blank lines and lines that begin with `#` are skipped. Each file is read once, so it can be a pipe.

Outlines with the same name are one region, and where outlines overlap the first wins. To cut a hole, put an outline named `(outside)` first. Edges are straight on a flat map from -180 to 180, so draw a region that crosses the 180th meridian as two outlines.

The exit code is 0 if the report is complete, even if it lists faults. A line that can't be understood stops the run with 1, and a bad option, a file that can't be read or output that can't be written with 2.

## Memory
The hash table (src/sparse.stet) has groups of 64 slots. Each has a bitmap and a packed array of just its filled entries, so an empty slot costs two bits and a point 16 bytes. Arrays of the same length are kept side by side in a pool (src/pool.stet), so growing them leaves no holes. The table never holds its entries twice, even while it doubles or lists the unused points in order.

| Points | Reported bytes per point | The whole process's peak, with points alone | Peak and time with roads and regions |
|-:|-:|-:|-:|
| 1 million | 17.3 | 18 MB | 48 MB, 0.8 s |
| 12.6 million, just after a doubling | 16.9 | 227 MB | 256 MB, 10 s |
| 70 million | 16.7 | 1,189 MB | 1,292 MB, 58 s |

Those maps had about one road for every 14 points, and 400 regions of 2,000 corners. The reported bytes are the table's groups and pages at the end of the run. They leave out the regions and the line that's being read.

## What's proved
- Given the positions of a road's points, each segment with both of its ends is counted exactly once, and nothing is measured across a missing point. Its length goes to the region that was found for its midpoint, and to no other.
- A midpoint is halfway between its ends in latitude and in longitude, the short way around.
- Packing a position into an entry, and marking it as used, don't change it.

## What's only tested
- The hash table and its pools, against a Map and a list of lists, including keys that all collide. That covers looking points up, and keeping the first of two positions.
- Finding a midpoint's region, against a plain version, including on borders and corners.
- Distances, against known ones and a second formula.
- Reading the files, and the report's findings and totals, against a model, on damaged input, and on a map of three million points.
- The count of bytes. It was also compared by hand with the process's peak, above.

Indexes and sums that the compiler doesn't prove safe are checked at run time.

# Reviews

## 2027-01-08, at f2b7371
Two bugs were seen. Neither is in `--osm` or `--only` themselves.

### Bugs, worst first
**1. An outline that's commented out can come back, and take a real region's roads without warning.** It happens when an invisible mark comes before the `#`, as when two region files that were each saved with a byte order mark are joined by `cat`.

    printf '1 0 0\n2 0 1\n' > points
    printf '7 1 2\n' > roads
    printf '\357\273\277West: -1 -3, -1 -2, 1 -2, 1 -3\n' > west
    printf '\357\273\277# East: -1 0, -1 2, 1 2, 1 0\nEast: -1 0, -1 1, 1 1, 1 0\n' > east
    cat west east > regions
    tmp/main points roads regions

- Right answer: `East` has 1 segment of 111195.080 m, as it does from the file `east` alone, or else the line is refused. README.md says that lines which begin with `#` are skipped, and NOTES.md that invisible marks at a name's ends don't count.
- The program exits with 0. `East` has 0.000 m, and a region named `# East` has the 111195.080 m. A no-break space before the `#` does the same.

**2. A long coordinate just under a half is rounded up, which gives a false conflict.** This is minor, since the point moves by about a centimetre. Such numbers come from tools that print 17 digits.

    printf '1 52.5163 0\n1 52.516300049999998 0\n' > points
    tmp/main points /dev/null /dev/null

- Right answer: no conflict. Both latitudes are 52.5163000 to seven places, and NOTES.md says that two lines conflict only if they differ after rounding.
- The program prints `conflict: point 1 stays at 52.5163000 0.0000000, but line 2 has 52.5163001 0.0000000`.

### For the owner to decide
These follow the written rules, but could hurt a user. Each was seen, and ends with exit code 0.
- **A plain file that's cut short gives totals.** With the points `1 52.5163 13.3777` and `2 52.5170 13.3889`, a road between them is 762 m. If the file stops at `2 52.5170 1`, it's 837 km, and no fault is listed. Should a last line with no line feed be flagged?
- **A map with an `<error>` under its root gives totals.** It's ignored as an unknown element, though it's the same kind of warning as a `remark`. Some nodes followed by `<error>timeout</error></osm>` give 0 m. Should it be refused too?
- **A map inside another is ignored.** `<osm><osm>...</osm></osm>` gives no points and no roads, and a `way` inside a `way` is dropped without a word.
- **A deleted road counts if its earlier version is in the file**, as in a history file. Way 7, followed by way 7 with `visible="false"`, is measured and isn't flagged as a repeat.
- **A region's line that's run together with a comment is lost**, as NOTES.md says. With `# districtsEast: ...`, East's roads go to `(outside)`.
- **Names that look the same can be two regions.** `Old Town` with a no-break space in the middle gets its own row, and so does `(total)` with a zero-width space inside it.
- **A box around the world makes a detailed outline slow.** 12.6 million points in a city 0.3 degrees across, with an outline of 20,000 corners, took 15 s. Adding `World: -90 -180, -90 180, 90 180, 90 -180` after it made that 77 s, with the same total. README.md only warns of thousands of outlines side by side.
- **With `--only`, `roads with missing points` counts roads that are passed over**, as NOTES.md says. So a report can have `roads: 0` and `roads with missing points: 1`, and the count doesn't show whether the listed classes are complete.

### What else was tried, with nothing found
- 6,000 random XML maps, about half with `--only`, against a separate model in Python with exact fractions. They had midpoints on borders, roads across the 180th meridian, the extreme 64-bit numbers, repeats, odd classes, and comments, CDATA and unknown elements that look like roads. Rows, counts, and missing and unused points agreed, and lengths did to half a millimetre a segment.
- Each of those maps cut at a random byte, which was always "cut short", and damaged at one, which never panicked. The only broken XML that was accepted was inside the declaration, which NOTES.md allows.
- Twenty ways of giving `--only`, odd numbers such as `nan` and `1e400`, files in the wrong order, UTF-16 and gzip, two roots, a link, a slow pipe that sends a byte at a time, a file replaced during a run, and the report piped back in.
- 12.6 million points (16.9 bytes each, and a peak of 230 MB), 90,000 regions, an outline of 200,000 corners, a road with a million missing points, 300,000 classes, a million attributes, and elements three million deep.

## 2027-01-08, at 8c2d494
A second review of the same code, which looked where the first didn't. Two more bugs were seen. The two above are still open.

### Bugs, worst first
**1. Plain boxes that are nowhere near a city turn a run of seconds into minutes.** This is a worse case of the box around the world, above. It takes one detailed outline and some coarse ones, such as a city's border and rough boxes for the world's countries.

    awk 'BEGIN { for (n = 0; n < 12600000; n++) {
      printf "%d %.5f %.5f\n", n, 52.4 + int(n / 3600) * 0.00006, 13.3 + n % 3600 * 0.00006 > "points"
      printf "%s %d%s", (n % 10 ? "" : n), n, (n % 10 == 9 ? "\n" : "") > "roads" } }'
    awk 'BEGIN { printf "City:"; for (i = 0; i < 20000; i++)
      printf "%s %.7f %.7f", (i ? "," : ""), 52.5 + 0.15 * sin(i / 3183.1), 13.4 + 0.2 * cos(i / 3183.1)
      print "" }' > city
    awk 'BEGIN { for (y = -50; y < 30; y += 8) for (x = -100; x < 100; x += 10)
      printf "Box %d %d: %d %d, %d %d, %d %d, %d %d\n", y, x, y, x, y, x + 10, y + 8, x + 10, y + 8, x }' > boxes
    cat city boxes > both
    tmp/main --summary points roads both

- Right answer: about 7 s, as with `city` alone, or `boxes` alone. The 200 boxes all lie over 20 degrees south of every road, and README.md says that a segment is tried against the outlines near its latitude.
- The program takes 132 s. Its totals are right.

**2. Broken markup is accepted if a no-break space follows a tag's name, and a road is then measured across a missing point.** This is minor, since it takes a map that was edited by hand or pasted from a page. XML doesn't allow that character in a name, and Python's expat refuses the file.

    printf '<osm><node id="1" lat="0" lon="0"/><node id="3" lat="0" lon="1"/>
    <way id="7"><nd ref="1"/><nd\302\240 ref="2"/><nd ref="3"/><tag k="highway" v="primary"/></way></osm>' > map
    tmp/main --osm map /dev/null

- Right answer: exit code 1, at line 2. README.md says that broken markup is refused, and NOTES.md that markup has to be sound even where it's ignored. Without the no-break space, the report has `missing: road 7 lacks point 2` and 0 m.
- The program exits with 0, lists no fault, and gives 111195.080 m, from point 1 straight to point 3. Likewise, a road with a space and then a no-break space before `action="delete"` is measured.

### For the owner to decide
These follow the written rules, but could hurt a user. Each was seen, and all but the last end with exit code 0.
- **An outline across the 180th meridian still gets the wrong roads if it has corners on the meridian.** With `Fiji: -19 177, -19 180, -19 -180, -19 -178, -16 -178, -16 -180, -16 180, -16 177`, a road in Fiji goes to `(outside)`, and one in Zimbabwe goes to `Fiji`. That's the harm that the check for long edges was meant to stop, and the outline passes by the exception for edges between -180 and 180. Should that exception be narrower?
- **An outline that holds nothing is accepted.** A ring around the pole with no corners at the pole, `Antarctica: -60 -180, -60 -90, -60 0, -60 90, -60 180`, gets 0 m. So does an outline whose corners are listed twice over. A box with its corners in crossing order loses roads too.
- **Two road lines that are run together become one road.** If a file that ends in `7 1 2` with no line feed is joined by `cat` to one that begins `8 2 3`, the road is `7 1 28 2 3`. With a point 28 far away, 222 km became 14,639 km, and no fault was listed. Points and regions that are joined like that are refused.
- **A hole is cut from every later outline.** If `(outside)` cuts a village out of the district around it, as README.md suggests, a later outline for the village gets 0 m. The village has to come first, and README.md doesn't say so.
- **A region whose name begins with `#`, such as `#1 District`, is a comment.** It gets no row, and its roads go to `(outside)`.
- **A points file that's overwritten by `cp` during a run can give a mix of the two.** A region with 3,184 km in the old file and none in the new got 1,263 km. A file that's left shorter is refused.
- **Three named pipes that are filled in the order of the arguments hang for good**, because REGIONS is read first. README.md says that each file can be a pipe, and doesn't give the order.

### What else was tried, with nothing found
- 3,000 random sets of plain files against a separate model in Python. They had sizes at the edge of a batch or a doubling, signs, leading zeros, exponents, halves in the eighth place, mixed line ends, byte order marks, comments, the poles and the 180th meridian. Every finding, its line numbers and its order agreed, as did the counts and rows, and lengths did to half a millimetre a segment.
- 100.7 million points through pipes, just after a doubling: 90 s, 16.87 bytes each, a peak of 1,801 MB, and the unused points in order. Eight runs on a million points differed only in their bytes, by 0.5%.
- A road of 20 million points, a grid of a million regions, 4.3 billion lines of XML, missing numbers that are multiples of large powers of two, and a name with 600,000 accents.
- An empty pipe, a folder, a file that grows, file names that aren't UTF-8, closed input and output, a slow reader on a non-blocking pipe, and the report appended to its own input.
- Maps in the shapes that JOSM and Overpass write, character references in keys and classes, and wide, joined and right-to-left names in both tables.

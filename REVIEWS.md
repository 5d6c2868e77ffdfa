# Reviews

## 2027-01-08, at f2b7371
Two bugs were seen. Neither is in `--osm` or `--only` themselves.

### Bugs, worst first
**1. An outline that's commented out can come back, and take a real region's roads without warning.** It happens when an invisible mark comes before the `#`, as when two region files that were each saved with a byte order mark are joined by `cat`.

    printf '1 0 0\n2 0 1\n' > points
    printf '7 1 2\n' > roads
    printf '\357\273\277West: -1 -3, -1 -2, 1 -2, 1 -3\n' > west
    printf '\357\273\277# East: -1 0, -1 2, 1 2, 1 0\nEast: -1 0, -1 1, 1 1, 1 0\n' > east
    cat west east > regions
    tmp/main points roads regions

- Right answer: `East` has 1 segment of 111195.080 m, as it does from the file `east` alone, or else the line is refused. README.md says that lines which begin with `#` are skipped, and NOTES.md that invisible marks at a name's ends don't count.
- The program exits with 0. `East` has 0.000 m, and a region named `# East` has the 111195.080 m. A no-break space before the `#` does the same.

**2. A long coordinate just under a half is rounded up, which gives a false conflict.** This is minor, since the point moves by about a centimetre. Such numbers come from tools that print 17 digits.

    printf '1 52.5163 0\n1 52.516300049999998 0\n' > points
    tmp/main points /dev/null /dev/null

- Right answer: no conflict. Both latitudes are 52.5163000 to seven places, and NOTES.md says that two lines conflict only if they differ after rounding.
- The program prints `conflict: point 1 stays at 52.5163000 0.0000000, but line 2 has 52.5163001 0.0000000`.

### For the owner to decide
These follow the written rules, but could hurt a user. Each was seen, and ends with exit code 0.
- **A plain file that's cut short gives totals.** With the points `1 52.5163 13.3777` and `2 52.5170 13.3889`, a road between them is 762 m. If the file stops at `2 52.5170 1`, it's 837 km, and no fault is listed. Should a last line with no line feed be flagged?
- **A map with an `<error>` under its root gives totals.** It's ignored as an unknown element, though it's the same kind of warning as a `remark`. Some nodes followed by `<error>timeout</error></osm>` give 0 m. Should it be refused too?
- **A map inside another is ignored.** `<osm><osm>...</osm></osm>` gives no points and no roads, and a `way` inside a `way` is dropped without a word.
- **A deleted road counts if its earlier version is in the file**, as in a history file. Way 7, followed by way 7 with `visible="false"`, is measured and isn't flagged as a repeat.
- **A region's line that's run together with a comment is lost**, as NOTES.md says. With `# districtsEast: ...`, East's roads go to `(outside)`.
- **Names that look the same can be two regions.** `Old Town` with a no-break space in the middle gets its own row, and so does `(total)` with a zero-width space inside it.
- **A box around the world makes a detailed outline slow.** 12.6 million points in a city 0.3 degrees across, with an outline of 20,000 corners, took 15 s. Adding `World: -90 -180, -90 180, 90 180, 90 -180` after it made that 77 s, with the same total. README.md only warns of thousands of outlines side by side.
- **With `--only`, `roads with missing points` counts roads that are passed over**, as NOTES.md says. So a report can have `roads: 0` and `roads with missing points: 1`, and the count doesn't show whether the listed classes are complete.

### What else was tried, with nothing found
- 6,000 random XML maps, about half with `--only`, against a separate model in Python with exact fractions. They had midpoints on borders, roads across the 180th meridian, the extreme 64-bit numbers, repeats, odd classes, and comments, CDATA and unknown elements that look like roads. Rows, counts, and missing and unused points agreed, and lengths did to half a millimetre a segment.
- Each of those maps cut at a random byte, which was always "cut short", and damaged at one, which never panicked. The only broken XML that was accepted was inside the declaration, which NOTES.md allows.
- Twenty ways of giving `--only`, odd numbers such as `nan` and `1e400`, files in the wrong order, UTF-16 and gzip, two roots, a link, a slow pipe that sends a byte at a time, a file replaced during a run, and the report piped back in.
- 12.6 million points (16.9 bytes each, and a peak of 230 MB), 90,000 regions, an outline of 200,000 corners, a road with a million missing points, 300,000 classes, a million attributes, and elements three million deep.

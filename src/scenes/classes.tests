// The rows for each class of road, with and without --only.
import server/scenarios
import server/scenarios
import server/scenarios
import ./samples { foreign_cells, sample_map, three_classes }
import ./tool { Counts, report_of, run_on_osm, with_tool }

test "each class of road gets its own rows" with scenarios {
  map = """
    <?xml version="1.0" encoding="UTF-8"?>
    <osm version="0.6">
     <bounds minlat="0" minlon="0" maxlat="1" maxlon="3"/>
     <node id="1" lat="0.5" lon="0.7"/>
     <node id="2" lat="0.5" lon="0.9"/>
     <node id="3" lat="0.5" lon="1.2"/>
     <node id="4" lat="0.51" lon="0.7"/>
     <node id="5" lat="0.5" lon="3"/>
     <way id="10">
      <nd ref="1"/>
      <nd ref="2"/>
      <nd ref="3"/>
      <tag k="highway" v="primary"/>
     </way>
     <way id="11"><tag k="highway" v="footway"/><nd ref="1"/><nd ref="4"/></way>
     <way id="12"><nd ref="3"/><nd ref="5"/><tag k="highway" v="track;path"/></way>
    </osm>

    """
  rows = """
    region     class    segments      metres
    West       (all)           2   23350.120
    West       footway         1    1111.951
    West       primary         1   22238.169
    East       (all)           1   33357.254
    East       primary         1   33357.254
    (outside)  (all)           1  200143.523
    (outside)  (other)         1  200143.523
    (total)    (all)           4  256850.897
    (total)    (other)         1  200143.523
    (total)    footway         1    1111.951
    (total)    primary         2   55595.423
    """
  counts = Counts { roads: 3, points: 5 }
  with_tool(() => { expect run_on_osm(map) == report_of(rows, counts) })
}

test "a region's classes are in byte order, and only those with a segment there" with scenarios {
  map = """
    <osm>
     <node id="1" lat="0.5" lon="0.5"/>
     <node id="2" lat="0.51" lon="0.5"/>
     <node id="3" lat="0.5" lon="1.5"/>
     <node id="4" lat="0.52" lon="1.5"/>
     <node id="5" lat="0.5" lon="4.5"/>
     <node id="6" lat="0.53" lon="4.5"/>
     <way id="10"><nd ref="1"/><nd ref="2"/><tag k="highway" v="path"/></way>
     <way id="11"><nd ref="2"/><nd ref="1"/><tag k="highway" v="_link"/></way>
     <way id="12"><nd ref="1"/><nd ref="2"/><tag k="highway" v="Trunk"/></way>
     <way id="13"><nd ref="3"/><nd ref="4"/><tag k="highway" v="path"/></way>
     <way id="14"><nd ref="5"/><nd ref="6"/><tag k="highway" v="4wd"/></way>
     <way id="15"><nd ref="6"/><tag k="highway" v="steps"/></way>
    </osm>

    """
  rows = """
    region          class  segments    metres
    東京都千代田区  (all)         3  3335.853
    東京都千代田区  Trunk         1  1111.951
    東京都千代田区  _link         1  1111.951
    東京都千代田区  path          1  1111.951
    Köln            (all)         1  2223.902
    Köln            path          1  2223.902
    (outside)       (all)         1  3335.852
    (outside)       4wd           1  3335.852
    (total)         (all)         5  8895.607
    (total)         4wd           1  3335.852
    (total)         Trunk         1  1111.951
    (total)         _link         1  1111.951
    (total)         path          2  3335.853
    """
  counts = Counts { roads: 6, points: 6 }
  with_tool(() => {
    expect run_on_osm(map, foreign_cells) == report_of(rows, counts)
  })
}

test "--only totals just the listed classes" with scenarios {
  rows = """
    region     class        segments     metres
    West       (all)               1  22238.169
    West       primary             1  22238.169
    East       (all)               2  44476.762
    East       primary             1  33357.254
    East       residential         1  11119.508
    (outside)  (all)               0      0.000
    (total)    (all)               3  66714.931
    (total)    primary             2  55595.423
    (total)    residential         1  11119.508
    """
  counts = Counts { roads: 2, passed_over: 1, points: 4 }
  with_tool(() => {
    expect run_on_osm(three_classes, flags: "--only residential,primary") == report_of(rows, counts)
  })
}

test "classes are matched exactly, and a misspelt one stands out as 0" with scenarios {
  map = """
    <osm>
     <node id="1" lat="0.5" lon="0.7"/>
     <node id="2" lat="0.5" lon="0.9"/>
     <node id="3" lat="0.5" lon="1.2"/>
     <way id="10"><nd ref="1"/><nd ref="2"/><nd ref="3"/><tag k="highway" v="primary"/></way>
     <way id="11"><nd ref="1"/><nd ref="3"/><tag k="highway" v="primary_link"/></way>
     <way id="12"><nd ref="2"/><nd ref="3"/><tag k="highway" v="Primary"/></way>
    </osm>

    """
  rows = """
    region     class       segments     metres
    West       (all)              1  22238.169
    West       primary            1  22238.169
    East       (all)              1  33357.254
    East       primary            1  33357.254
    (outside)  (all)              0      0.000
    (total)    (all)              2  55595.423
    (total)    primary            2  55595.423
    (total)    residental         0      0.000
    """
  counts = Counts { roads: 1, passed_over: 2, points: 3 }
  with_tool(() => {
    expect run_on_osm(map, flags: "--only residental,primary,primary") == report_of(rows, counts)
  })
}

test "(other) can be listed" with scenarios {
  map = """
    <osm>
     <node id="3" lat="0.5" lon="1.2"/>
     <node id="4" lat="0.6" lon="1.2"/>
     <node id="5" lat="0.6" lon="3"/>
     <way id="10"><nd ref="3"/><nd ref="4"/><nd ref="5"/><tag k="highway" v="track;path"/></way>
     <way id="11"><nd ref="3"/><nd ref="5"/><tag k="highway" v="track"/></way>
    </osm>

    """
  rows = """
    region     class    segments      metres
    West       (all)           0       0.000
    East       (all)           1   11119.508
    East       (other)         1   11119.508
    (outside)  (all)           1  200140.169
    (outside)  (other)         1  200140.169
    (total)    (all)           2  211259.677
    (total)    (other)         2  211259.677
    """
  counts = Counts { roads: 1, passed_over: 1, points: 3 }
  with_tool(() => {
    expect run_on_osm(map, flags: "--only (other)") == report_of(rows, counts)
  })
}

test "a road that's passed over is still reported, and still uses its points" with scenarios {
  map = """
    <osm>
     <node id="1" lat="0.5" lon="0.5"/>
     <node id="2" lat="0.51" lon="0.5"/>
     <node id="3" lat="0.5" lon="1.5"/>
     <node id="4" lat="0.52" lon="1.5"/>
     <node id="5" lat="0.5" lon="4.5"/>
     <node id="6" lat="0.53" lon="4.5"/>
     <way id="10"><nd ref="1"/><nd ref="2"/><nd ref="99"/><tag k="highway" v="footway"/></way>
     <way id="11"><nd ref="3"/><nd ref="98"/><nd ref="4"/><tag k="highway" v="steps"/></way>
     <way id="12"><nd ref="1"/><nd ref="2"/><tag k="highway" v="primary"/></way>
    </osm>

    """
  rows = """
    missing: road 10 lacks point 99
    missing: road 11 lacks point 98
    unused: point 5
    unused: point 6
    region     class    segments    metres
    West       (all)           1  1111.951
    West       primary         1  1111.951
    East       (all)           0     0.000
    (outside)  (all)           0     0.000
    (total)    (all)           1  1111.951
    (total)    primary         1  1111.951
    """
  counts = Counts { roads: 1, passed_over: 2, with_missing_points: 2, points: 6, unused: 2 }
  with_tool(() => {
    expect run_on_osm(map, flags: "--only primary") == report_of(rows, counts)
  })
}

const repeats_across_classes = """
  <osm>
   <node id="1" lat="0.5" lon="0.7"/>
   <node id="2" lat="0.5" lon="0.9"/>
   <node id="3" lat="0.5" lon="1.2"/>
   <node id="4" lat="0.6" lon="1.2"/>
   <node id="2" lat="0.9" lon="0.9"/>
   <way id="10"><nd ref="1"/><nd ref="3"/><tag k="highway" v="footway"/></way>
   <way id="10"><nd ref="1"/><nd ref="2"/><tag k="highway" v="primary"/></way>
   <way id="11"><nd ref="1"/><nd ref="2"/><nd ref="99"/><nd ref="3"/><tag k="highway" v="primary"/></way>
   <way id="11"><nd ref="2"/><nd ref="3"/><tag k="highway" v="steps"/></way>
  </osm>

  """

test "with --only, a repeat counts in neither line, whatever its class" with scenarios {
  rows = """
    conflict: point 2 stays at 0.5000000 0.9000000, but line 6 has 0.9000000 0.9000000
    repeat: road 10 is on line 7, so line 8 is skipped
    missing: road 11 lacks point 99
    repeat: road 11 is on line 9, so line 10 is skipped
    unused: point 4
    region     class    segments     metres
    West       (all)           1  22238.169
    West       primary         1  22238.169
    East       (all)           0      0.000
    (outside)  (all)           0      0.000
    (total)    (all)           1  22238.169
    (total)    primary         1  22238.169
    """
  counts = Counts {
    roads: 1,
    passed_over: 1,
    with_missing_points: 1,
    repeats: 2,
    points: 4,
    unused: 1,
    conflicts: 1,
  }

  with_tool(() => {
    expect run_on_osm(repeats_across_classes, flags: "--only primary") == report_of(rows, counts)
  })
}

test "--only works with --summary" with scenarios {
  rows = """
    region     class    segments     metres
    West       (all)           2  77833.592
    West       footway         1  55595.423
    West       primary         1  22238.169
    East       (all)           0      0.000
    (outside)  (all)           0      0.000
    (total)    (all)           2  77833.592
    (total)    footway         1  55595.423
    (total)    primary         1  22238.169
    """
  counts = Counts {
    roads: 2,
    passed_over: 0,
    with_missing_points: 1,
    repeats: 2,
    points: 4,
    unused: 1,
    conflicts: 1,
  }

  with_tool(() => {
    expect run_on_osm(repeats_across_classes, flags: "--summary --only primary,footway")
      == report_of(rows, counts)
  })
}

test "a map that's refused is refused in the same way with --only" with scenarios {
  map = each(sample_map.trim_suffix("</osm>"), sample_map.replace("<nd ", "<other "))
  with_tool(() => {
    result = run_on_osm(map, flags: "--only primary")
    expect result.exit_code == 1 and result == run_on_osm(map)
  })
}

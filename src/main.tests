// These tests run the real main on a simulated machine.
import server/scenarios { CommandResult, run_command, write_file }
import ./scenes/samples {
  one_cell, sample_map, sample_points, sample_regions, sample_roads, three_classes, two_cells,
}
import ./scenes/tool { Counts, report_of, run_on, run_on_osm, unpadded_lines, with_tool }

test "a whole report, with and without its findings" with scenarios {
  findings = """
    conflict: point 1 stays at 0.0000000 8.0000000, but line 5 has 5.0000000 5.0000000
    missing: road 71 lacks points 9 8
    repeat: road 70 is on line 1, so line 3 is skipped
    unused: point 6
    unused: point 10

    """
  summary = """
    region     segments      metres
    West              2  222390.160
    Far Isle          0       0.000
    (outside)         2  222390.160
    (total)           4  444780.320

    roads: 2
    roads with missing points: 1
    repeated roads: 1
    points: 7
    unused points: 2
    conflicting lines: 1
    bytes for road numbers: 32784
    slots for points: 64
    bytes for points: 114704
    bytes per point: 16386.29

    """
  with_tool(() => {
    expect run_on(sample_points, sample_roads, sample_regions)
      == CommandResult { stdout: findings + summary }
    expect run_on(sample_points, sample_roads, sample_regions, flags: "--summary")
      == CommandResult { stdout: summary }
  })
}

test "an empty map has no bytes per point" with scenarios {
  with_tool(() => { expect run_on("").stdout.ends_with("bytes per point: n/a\n") })
}

test "a conflict is found wherever it falls in a batch" with scenarios {
  count = each(30, 31, 32, 33, 63, 64)
  points = List.filled_by(count, i => "{i} 0 0\n").join("") + "{count - 1} 0 1\n"
  road = "7 " + List.filled_by(count + 1, i => "{i}").join(" ")
  with_tool(() => {
    output = unpadded_lines(run_on(points, road).stdout)
    expect output[0].ends_with("but line {count + 1} has 0.0000000 1.0000000")
    expect output[1] == "missing: road 7 lacks point {count}"
    expect output[3] == "(outside) {count - 1} 0.000"
  })
}

test "a conflict before a bad line is flagged, wherever the batch ends" with scenarios {
  between = each(0, 29, 30, 40)
  points = "1 0 0\n1 0 1\n" + "2 0 0\n".repeat(between) + "x\n"
  with_tool(() => {
    result = run_on(points)
    expect result.exit_code == 1
    expect result.stdout
      == "conflict: point 1 stays at 0.0000000 0.0000000, but line 2 has 0.0000000 1.0000000\n"
  })
}

test "each class of road gets its own rows" with scenarios {
  map = """
    <?xml version="1.0" encoding="UTF-8"?>
    <osm version="0.6">
     <bounds minlat="0" minlon="0" maxlat="1" maxlon="3"/>
     <node id="1" lat="0.5" lon="0.7"/>
     <node id="2" lat="0.5" lon="0.9"/>
     <node id="3" lat="0.5" lon="1.2"/>
     <node id="4" lat="0.51" lon="0.7"/>
     <node id="5" lat="0.5" lon="3"/>
     <way id="10">
      <nd ref="1"/>
      <nd ref="2"/>
      <nd ref="3"/>
      <tag k="highway" v="primary"/>
     </way>
     <way id="11"><tag k="highway" v="footway"/><nd ref="1"/><nd ref="4"/></way>
     <way id="12"><nd ref="3"/><nd ref="5"/><tag k="highway" v="track;path"/></way>
    </osm>

    """
  rows = """
    region     class    segments      metres
    West       (all)           2   23350.120
    West       footway         1    1111.951
    West       primary         1   22238.169
    East       (all)           1   33357.254
    East       primary         1   33357.254
    (outside)  (all)           1  200143.523
    (outside)  (other)         1  200143.523
    (total)    (all)           4  256850.897
    (total)    (other)         1  200143.523
    (total)    footway         1    1111.951
    (total)    primary         2   55595.423
    """
  counts = Counts { roads: 3, points: 5 }
  with_tool(() => { expect run_on_osm(map) == report_of(rows, counts) })
}

test "a point with a tag, or in any way or relation, is used" with scenarios {
  map = """
    <osm>
     <node id="1" lat="0.1" lon="0.1"/>
     <node id="2" lat="0.1" lon="0.2"/>
     <node id="3" lat="0.2" lon="0.2"/>
     <node id="4" lat="0.3" lon="0.3"><tag k="highway" v="bus_stop"/></node>
     <node id="5" lat="0.4" lon="0.4"/>
     <node id="6" lat="0.5" lon="0.5"/>
     <way id="10"><nd ref="2"/><nd ref="3"/><nd ref="99"/><tag k="building" v="yes"/></way>
     <relation id="1"><member type="node" ref="5" role="label"/><member type="way" ref="6" role=""/><member type="node" ref="98" role=""/></relation>
     <way id="11"><nd ref="1"/><nd ref="2"/><nd ref="1"/><tag k="highway" v="pedestrian"/><tag k="area" v="yes"/></way>
     <way id="10"><nd ref="1"/><nd ref="2"/><tag k="area" v="no"/><tag k="highway" v="service"/></way>
    </osm>

    """
  rows = """
    unused: point 6
    region     class    segments     metres
    West       (all)           1  11119.491
    West       service         1  11119.491
    East       (all)           0      0.000
    (outside)  (all)           0      0.000
    (total)    (all)           1  11119.491
    (total)    service         1  11119.491
    """
  counts = Counts { roads: 1, points: 6, unused: 1 }
  with_tool(() => { expect run_on_osm(map) == report_of(rows, counts) })
}

test "an OpenStreetMap file's faults are listed, leaving deleted elements aside" with scenarios {
  map = """
    <osm>
     <node id="1" lat="0.1" lon="0.1"/>
     <node id="2" lat="0.1" lon="0.2"/>
     <node id="2"
       lat="0.9" lon="0.2"/>
     <node id="3" visible="false"/>
     <way id="10" action="delete"><nd ref="1"/><nd ref="5"/><tag k="highway" v="path"/></way>
     <node id="-4" action="modify" lat="0.1" lon="1.4"/>
     <node id="5" lat="0.1" lon="1.5"/>
     <way id="10"><nd ref="1"/><nd ref="2"/><nd ref="3"/><nd ref="-4"/><tag k="highway" v="residential"/></way>
     <way id="10"><nd ref="-4"/><nd ref="5"/><tag k="highway" v="motorway"/></way>
     <way id="11"><nd ref="3"/><nd ref="-4"/><tag k="highway" v="track"/></way>
    </osm>

    """
  rows = """
    conflict: point 2 stays at 0.1000000 0.2000000, but line 4 has 0.9000000 0.2000000
    missing: road 10 lacks point 3
    repeat: road 10 is on line 10, so line 11 is skipped
    missing: road 11 lacks point 3
    unused: point 5
    region     class        segments     metres
    West       (all)               1  11119.491
    West       residential         1  11119.491
    East       (all)               0      0.000
    (outside)  (all)               0      0.000
    (total)    (all)               1  11119.491
    (total)    residential         1  11119.491
    """
  counts = Counts {
    roads: 2,
    with_missing_points: 2,
    repeats: 1,
    points: 4,
    unused: 1,
    conflicts: 1,
  }

  with_tool(() => { expect run_on_osm(map) == report_of(rows, counts) })
}

test "--osm is a flag like any other, and decides how many files are needed" with scenarios {
  with_tool(() => {
    expected = run_on_osm("<osm><node id='1' lat='0' lon='0'/></osm>", flags: "-s")
    expect expected.exit_code == 0
    expect run_command("--osm --summary map.osm regions") == expected
    expect run_command("map.osm regions -s --osm") == expected
    expect run_command("--osm map.osm regions regions").exit_code == 2
    expect run_command("--osm x regions")
      == CommandResult { exit_code: 2, stderr: "roadtotals: \"x\": no such file or folder\n" }
    for args in ["map.osm regions", "-- --osm regions"] {
      expect run_command(args).stderr.contains("too few arguments for POINTS ROADS REGIONS")
    }
  })
}

test "--only totals just the listed classes" with scenarios {
  rows = """
    region     class        segments     metres
    West       (all)               1  22238.169
    West       primary             1  22238.169
    East       (all)               2  44476.762
    East       primary             1  33357.254
    East       residential         1  11119.508
    (outside)  (all)               0      0.000
    (total)    (all)               3  66714.931
    (total)    primary             2  55595.423
    (total)    residential         1  11119.508
    """
  counts = Counts { roads: 2, passed_over: 1, points: 4 }
  with_tool(() => {
    expect run_on_osm(three_classes, flags: "--only residential,primary") == report_of(rows, counts)
  })
}

test "classes are matched exactly, and a misspelt one stands out as 0" with scenarios {
  map = """
    <osm>
     <node id="1" lat="0.5" lon="0.7"/>
     <node id="2" lat="0.5" lon="0.9"/>
     <node id="3" lat="0.5" lon="1.2"/>
     <way id="10"><nd ref="1"/><nd ref="2"/><nd ref="3"/><tag k="highway" v="primary"/></way>
     <way id="11"><nd ref="1"/><nd ref="3"/><tag k="highway" v="primary_link"/></way>
     <way id="12"><nd ref="2"/><nd ref="3"/><tag k="highway" v="Primary"/></way>
    </osm>

    """
  rows = """
    region     class       segments     metres
    West       (all)              1  22238.169
    West       primary            1  22238.169
    East       (all)              1  33357.254
    East       primary            1  33357.254
    (outside)  (all)              0      0.000
    (total)    (all)              2  55595.423
    (total)    primary            2  55595.423
    (total)    residental         0      0.000
    """
  counts = Counts { roads: 1, passed_over: 2, points: 3 }
  with_tool(() => {
    expect run_on_osm(map, flags: "--only residental,primary,primary") == report_of(rows, counts)
  })
}

test "(other) can be listed" with scenarios {
  map = """
    <osm>
     <node id="3" lat="0.5" lon="1.2"/>
     <node id="4" lat="0.6" lon="1.2"/>
     <node id="5" lat="0.6" lon="3"/>
     <way id="10"><nd ref="3"/><nd ref="4"/><nd ref="5"/><tag k="highway" v="track;path"/></way>
     <way id="11"><nd ref="3"/><nd ref="5"/><tag k="highway" v="track"/></way>
    </osm>

    """
  rows = """
    region     class    segments      metres
    West       (all)           0       0.000
    East       (all)           1   11119.508
    East       (other)         1   11119.508
    (outside)  (all)           1  200140.169
    (outside)  (other)         1  200140.169
    (total)    (all)           2  211259.677
    (total)    (other)         2  211259.677
    """
  counts = Counts { roads: 1, passed_over: 1, points: 3 }
  with_tool(() => {
    expect run_on_osm(map, flags: "--only (other)") == report_of(rows, counts)
  })
}

const repeats_across_classes = """
  <osm>
   <node id="1" lat="0.5" lon="0.7"/>
   <node id="2" lat="0.5" lon="0.9"/>
   <node id="3" lat="0.5" lon="1.2"/>
   <node id="4" lat="0.6" lon="1.2"/>
   <node id="2" lat="0.9" lon="0.9"/>
   <way id="10"><nd ref="1"/><nd ref="3"/><tag k="highway" v="footway"/></way>
   <way id="10"><nd ref="1"/><nd ref="2"/><tag k="highway" v="primary"/></way>
   <way id="11"><nd ref="1"/><nd ref="2"/><nd ref="99"/><nd ref="3"/><tag k="highway" v="primary"/></way>
   <way id="11"><nd ref="2"/><nd ref="3"/><tag k="highway" v="steps"/></way>
  </osm>

  """

test "with --only, a repeat counts in neither line, whatever its class" with scenarios {
  rows = """
    conflict: point 2 stays at 0.5000000 0.9000000, but line 6 has 0.9000000 0.9000000
    repeat: road 10 is on line 7, so line 8 is skipped
    missing: road 11 lacks point 99
    repeat: road 11 is on line 9, so line 10 is skipped
    unused: point 4
    region     class    segments     metres
    West       (all)           1  22238.169
    West       primary         1  22238.169
    East       (all)           0      0.000
    (outside)  (all)           0      0.000
    (total)    (all)           1  22238.169
    (total)    primary         1  22238.169
    """
  counts = Counts {
    roads: 1,
    passed_over: 1,
    with_missing_points: 1,
    repeats: 2,
    points: 4,
    unused: 1,
    conflicts: 1,
  }

  with_tool(() => {
    expect run_on_osm(repeats_across_classes, flags: "--only primary") == report_of(rows, counts)
  })
}

test "--only works with --summary" with scenarios {
  rows = """
    region     class    segments     metres
    West       (all)           2  77833.592
    West       footway         1  55595.423
    West       primary         1  22238.169
    East       (all)           0      0.000
    (outside)  (all)           0      0.000
    (total)    (all)           2  77833.592
    (total)    footway         1  55595.423
    (total)    primary         1  22238.169
    """
  counts = Counts {
    roads: 2,
    passed_over: 0,
    with_missing_points: 1,
    repeats: 2,
    points: 4,
    unused: 1,
    conflicts: 1,
  }

  with_tool(() => {
    expect run_on_osm(repeats_across_classes, flags: "--summary --only primary,footway")
      == report_of(rows, counts)
  })
}

test "a bad --only is refused by name, even if the number of files is wrong too" with scenarios {
  (args, message) = each(
    ("--osm --only primary,,residential map.osm regions", "--only needs classes with commas"),
    ("--osm --only (all) map.osm regions", "--only needs classes with commas"),
    ("--osm --only= map.osm regions", "--only needs classes with commas"),
    ("--osm --only map.osm regions", "--only needs classes with commas"),
    ("--osm map.osm regions --only", "--only needs a value"),
    ("--only --osm map.osm regions", "--only needs a value"),
    ("--osm --only primary --only primary map.osm regions", "--only was given twice"),
    ("--osm -s -s --only=, map.osm regions --only=primary", "--only was given twice"),
    ("--only primary points roads regions", "--only needs --osm"),
    ("--only primary map.osm regions", "--only needs --osm"),
  )
  with_tool(() => {
    expect run_on("1 0.5 0.7\n2 0.5 0.9\n", "10 1 2\n", two_cells).exit_code == 0
    expect run_on_osm(three_classes, flags: "--osm -s -s --only=primary").exit_code == 0
    result = run_command(args)
    expect result.exit_code == 2 and result.stdout == "" and result.stderr.contains(message)
  })
}

test "a file that's named --only isn't a second --only" with scenarios {
  with_tool(() => {
    expected = run_on_osm(three_classes, flags: "--only primary")
    write_file("--only", three_classes)
    expect expected.exit_code == 0
    expect run_command("--osm --only primary -- --only regions") == expected
  })
}

test "a map that's refused is refused in the same way with --only" with scenarios {
  map = each(sample_map.trim_suffix("</osm>"), sample_map.replace("<nd ", "<other "))
  with_tool(() => {
    result = run_on_osm(map, flags: "--only primary")
    expect result.exit_code == 1 and result == run_on_osm(map)
  })
}

test "a long coordinate that's just under a half gives no conflict" with scenarios {
  points = """
    1 52.5163 0
    1 52.516300049999998 0
    1 5.2516300049999999999999999e1 -0.00000004999999999999999999
    1 52.51630005 0
    2 52.5263 0
    """
  rows = """
    conflict: point 1 stays at 52.5163000 0.0000000, but line 4 has 52.5163001 0.0000000
    region     segments    metres
    East              0     0.000
    (outside)         1  1111.951
    (total)           1  1111.951
    """
  counts = Counts { roads: 1, points: 2, conflicts: 1 }
  with_tool(() => {
    expect run_on(points, "7 1 2\n", one_cell) == report_of(rows, counts)
  })
}

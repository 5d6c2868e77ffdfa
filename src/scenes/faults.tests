// The faults that a report lists: conflicts, repeats, missing points and unused ones.
import server/scenarios
import server/scenarios
import ./samples { one_cell, two_cells }
import ./tool { Counts, report_of, run_on, run_on_osm, unpadded_lines, with_tool }

test "faults are listed as they're met, and then the unused points by number" with scenarios {
  points = "9223372036854775807 0.5 0.5\r\n10 0.5 0.6\r\n9 0.5 0.7\r\n"
    + "-9223372036854775808 0.5 1.5\r\n"
    + "0 0.1 0.1\r\n1 0.11 0.1\r\n2 0.1 1.1\r\n3 0.12 1.1\r\n0 -0.1 0.1\r\n"
  roads = "7 0 1 99 2 3 98 99\r\n7 9 10 97\r\n8 3\r\n"
  rows = """
    conflict: point 0 stays at 0.1000000 0.1000000, but line 9 has -0.1000000 0.1000000
    missing: road 7 lacks points 99 98
    repeat: road 7 is on line 1, so line 2 is skipped
    unused: point -9223372036854775808
    unused: point 9
    unused: point 10
    unused: point 9223372036854775807
    region     segments    metres
    West              1  1111.951
    East              1  2223.902
    (outside)         0     0.000
    (total)           2  3335.853
    """
  counts = Counts {
    roads: 2,
    with_missing_points: 1,
    repeats: 1,
    points: 8,
    unused: 4,
    conflicts: 1,
  }

  with_tool(() => {
    expect run_on(points, roads, two_cells) == report_of(rows, counts)
  })
}

test "a conflict is found wherever it falls in a batch" with scenarios {
  count = each(30, 31, 32, 33, 63, 64)
  points = List.filled_by(count, i => "{i} 0 0\n").join("") + "{count - 1} 0 1\n"
  road = "7 " + List.filled_by(count + 1, i => "{i}").join(" ")
  with_tool(() => {
    output = unpadded_lines(run_on(points, road).stdout)
    expect output[0].ends_with("but line {count + 1} has 0.0000000 1.0000000")
    expect output[1] == "missing: road 7 lacks point {count}"
    expect output[3] == "(outside) {count - 1} 0.000"
  })
}

test "a conflict before a bad line is flagged, wherever the batch ends" with scenarios {
  between = each(0, 29, 30, 40)
  points = "1 0 0\n1 0 1\n" + "2 0 0\n".repeat(between) + "x\n"
  with_tool(() => {
    result = run_on(points)
    expect result.exit_code == 1
    expect result.stdout
      == "conflict: point 1 stays at 0.0000000 0.0000000, but line 2 has 0.0000000 1.0000000\n"
  })
}

test "a long coordinate that's just under a half gives no conflict" with scenarios {
  points = """
    1 52.5163 0
    1 52.516300049999998 0
    1 5.2516300049999999999999999e1 -0.00000004999999999999999999
    1 52.51630005 0
    2 52.5263 0
    """
  rows = """
    conflict: point 1 stays at 52.5163000 0.0000000, but line 4 has 52.5163001 0.0000000
    region     segments    metres
    East              0     0.000
    (outside)         1  1111.951
    (total)           1  1111.951
    """
  counts = Counts { roads: 1, points: 2, conflicts: 1 }
  with_tool(() => {
    expect run_on(points, "7 1 2\n", one_cell) == report_of(rows, counts)
  })
}

test "a point with a tag, or in any way or relation, is used" with scenarios {
  map = """
    <osm>
     <node id="1" lat="0.1" lon="0.1"/>
     <node id="2" lat="0.1" lon="0.2"/>
     <node id="3" lat="0.2" lon="0.2"/>
     <node id="4" lat="0.3" lon="0.3"><tag k="highway" v="bus_stop"/></node>
     <node id="5" lat="0.4" lon="0.4"/>
     <node id="6" lat="0.5" lon="0.5"/>
     <way id="10"><nd ref="2"/><nd ref="3"/><nd ref="99"/><tag k="building" v="yes"/></way>
     <relation id="1"><member type="node" ref="5" role="label"/><member type="way" ref="6" role=""/><member type="node" ref="98" role=""/></relation>
     <way id="11"><nd ref="1"/><nd ref="2"/><nd ref="1"/><tag k="highway" v="pedestrian"/><tag k="area" v="yes"/></way>
     <way id="10"><nd ref="1"/><nd ref="2"/><tag k="area" v="no"/><tag k="highway" v="service"/></way>
    </osm>

    """
  rows = """
    unused: point 6
    region     class    segments     metres
    West       (all)           1  11119.491
    West       service         1  11119.491
    East       (all)           0      0.000
    (outside)  (all)           0      0.000
    (total)    (all)           1  11119.491
    (total)    service         1  11119.491
    """
  counts = Counts { roads: 1, points: 6, unused: 1 }
  with_tool(() => { expect run_on_osm(map) == report_of(rows, counts) })
}

test "an OpenStreetMap file's faults are listed, leaving deleted elements aside" with scenarios {
  map = """
    <osm>
     <node id="1" lat="0.1" lon="0.1"/>
     <node id="2" lat="0.1" lon="0.2"/>
     <node id="2"
       lat="0.9" lon="0.2"/>
     <node id="3" visible="false"/>
     <way id="10" action="delete"><nd ref="1"/><nd ref="5"/><tag k="highway" v="path"/></way>
     <node id="-4" action="modify" lat="0.1" lon="1.4"/>
     <node id="5" lat="0.1" lon="1.5"/>
     <way id="10"><nd ref="1"/><nd ref="2"/><nd ref="3"/><nd ref="-4"/><tag k="highway" v="residential"/></way>
     <way id="10"><nd ref="-4"/><nd ref="5"/><tag k="highway" v="motorway"/></way>
     <way id="11"><nd ref="3"/><nd ref="-4"/><tag k="highway" v="track"/></way>
    </osm>

    """
  rows = """
    conflict: point 2 stays at 0.1000000 0.2000000, but line 4 has 0.9000000 0.2000000
    missing: road 10 lacks point 3
    repeat: road 10 is on line 10, so line 11 is skipped
    missing: road 11 lacks point 3
    unused: point 5
    region     class        segments     metres
    West       (all)               1  11119.491
    West       residential         1  11119.491
    East       (all)               0      0.000
    (outside)  (all)               0      0.000
    (total)    (all)               1  11119.491
    (total)    residential         1  11119.491
    """
  counts = Counts {
    roads: 2,
    with_missing_points: 2,
    repeats: 1,
    points: 4,
    unused: 1,
    conflicts: 1,
  }

  with_tool(() => { expect run_on_osm(map) == report_of(rows, counts) })
}

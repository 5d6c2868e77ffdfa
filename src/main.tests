// These tests run the real main on a simulated machine.
import server/scenarios { CommandResult, run_command, write_file }
import ./scenes/samples {
  one_cell, sample_map, sample_points, sample_regions, sample_roads, three_classes, two_cells,
}
import ./scenes/tool { Counts, report_of, run_on, run_on_osm, unpadded_lines, with_tool }

test "a whole report, with and without its findings" with scenarios {
  findings = """
    conflict: point 1 stays at 0.0000000 8.0000000, but line 5 has 5.0000000 5.0000000
    missing: road 71 lacks points 9 8
    repeat: road 70 is on line 1, so line 3 is skipped
    unused: point 6
    unused: point 10

    """
  summary = """
    region     segments      metres
    West              2  222390.160
    Far Isle          0       0.000
    (outside)         2  222390.160
    (total)           4  444780.320

    roads: 2
    roads with missing points: 1
    repeated roads: 1
    points: 7
    unused points: 2
    conflicting lines: 1
    bytes for road numbers: 32784
    slots for points: 64
    bytes for points: 114704
    bytes per point: 16386.29

    """
  with_tool(() => {
    expect run_on(sample_points, sample_roads, sample_regions)
      == CommandResult { stdout: findings + summary }
    expect run_on(sample_points, sample_roads, sample_regions, flags: "--summary")
      == CommandResult { stdout: summary }
  })
}

test "an empty map has no bytes per point" with scenarios {
  with_tool(() => { expect run_on("").stdout.ends_with("bytes per point: n/a\n") })
}

test "a bad line or a missing file stops the run, with no totals" with scenarios {
  with_tool(() => {
    expect run_on("1 0 0\n\n2 0\n") == CommandResult {
      exit_code: 1,
      stderr: "roadtotals: points:3: expected a point's number, latitude and longitude\n",
    }

    expect run_on("", roads: "7\n") == CommandResult {
      exit_code: 1,
      stderr: "roadtotals: roads:1: expected a road's number, and then the numbers of its points\n",
    }

    expect run_on("", regions: "West\n").stderr
      .starts_with("roadtotals: regions:1: expected a name")
    expect run_command("points roads x")
      == CommandResult { exit_code: 2, stderr: "roadtotals: \"x\": no such file or folder\n" }
  })
}

fn expect_report_or_refusal(result: CommandResult) {
  expect result.exit_code == if result.stdout.contains("(total)") { 0 } else { 1 }
  expect result.stderr.is_empty() == (result.exit_code == 0)
}

test "damaged input is either reported on or refused" (position: u16, new_byte: u8?)
    with scenarios {
  var files = [copy sample_points.bytes, copy sample_roads.bytes, copy sample_regions.bytes]
  edit file = files[Int(position) % 3]
  index = Int(position) / 3 % file.size
  if new_byte is some(byte) { file[index] = byte } else { file.truncate(index) }
  with_tool(() => expect_report_or_refusal(run_on(files[0], files[1], files[2])))
}

test "a conflict is found wherever it falls in a batch" with scenarios {
  count = each(30, 31, 32, 33, 63, 64)
  points = List.filled_by(count, i => "{i} 0 0\n").join("") + "{count - 1} 0 1\n"
  road = "7 " + List.filled_by(count + 1, i => "{i}").join(" ")
  with_tool(() => {
    output = unpadded_lines(run_on(points, road).stdout)
    expect output[0].ends_with("but line {count + 1} has 0.0000000 1.0000000")
    expect output[1] == "missing: road 7 lacks point {count}"
    expect output[3] == "(outside) {count - 1} 0.000"
  })
}

test "a conflict before a bad line is flagged, wherever the batch ends" with scenarios {
  between = each(0, 29, 30, 40)
  points = "1 0 0\n1 0 1\n" + "2 0 0\n".repeat(between) + "x\n"
  with_tool(() => {
    result = run_on(points)
    expect result.exit_code == 1
    expect result.stdout
      == "conflict: point 1 stays at 0.0000000 0.0000000, but line 2 has 0.0000000 1.0000000\n"
  })
}

test "a carriage return doesn't join two roads into one" with scenarios {
  with_tool(() => {
    expect run_on("1 0 0\n2 0 1\n3 0 50\n4 0 51\n", roads: "1 1 2\r2 3 4\r") == CommandResult {
      exit_code: 1,
      stderr: "roadtotals: roads:1: expected a line feed after the carriage return\n",
    }
  })
}

table LineEnd | text: Str {
  lf          | "\n"
  cr_lf       | "\r\n"
  cr_cr_lf    | "\r\r\n"
  lf_cr       | "\n\r"
  cr          | "\r"
}

test "lines may end in any way that has an LF, and are refused if they don't" (
  ends: (LineEnd, List<LineEnd>),
  has_heading: Bool,
) with scenarios {
  cycle = [ends.0] + ends.1
  var files: List<Text> = [sample_points, sample_roads, sample_regions]
  which = each(0..3)
  var rows: List<Text> = if has_heading { ["# heading"] } else { [] }
  for line in files[which].lines() {
    if not lines.is_blank_or_comment(line) { rows.push(line) }
  }

  with_tool(() => {
    files[which] = rows.join("\n")
    expected = run_on(files[0], files[1], files[2])
    files[which] = List.filled_by(rows.size, i => rows[i] + cycle[i % cycle.size].text).join("")
    result = run_on(files[0], files[1], files[2])
    if cycle.first_items(rows.size - 1).has(:cr) {
      expect result.exit_code == 1 and not result.stdout.contains("(total)")
    } else {
      expect result == expected
    }
  })
}

test "each class of road gets its own rows" with scenarios {
  map = """
    <?xml version="1.0" encoding="UTF-8"?>
    <osm version="0.6">
     <bounds minlat="0" minlon="0" maxlat="1" maxlon="3"/>
     <node id="1" lat="0.5" lon="0.7"/>
     <node id="2" lat="0.5" lon="0.9"/>
     <node id="3" lat="0.5" lon="1.2"/>
     <node id="4" lat="0.51" lon="0.7"/>
     <node id="5" lat="0.5" lon="3"/>
     <way id="10">
      <nd ref="1"/>
      <nd ref="2"/>
      <nd ref="3"/>
      <tag k="highway" v="primary"/>
     </way>
     <way id="11"><tag k="highway" v="footway"/><nd ref="1"/><nd ref="4"/></way>
     <way id="12"><nd ref="3"/><nd ref="5"/><tag k="highway" v="track;path"/></way>
    </osm>

    """
  rows = """
    region     class    segments      metres
    West       (all)           2   23350.120
    West       footway         1    1111.951
    West       primary         1   22238.169
    East       (all)           1   33357.254
    East       primary         1   33357.254
    (outside)  (all)           1  200143.523
    (outside)  (other)         1  200143.523
    (total)    (all)           4  256850.897
    (total)    (other)         1  200143.523
    (total)    footway         1    1111.951
    (total)    primary         2   55595.423
    """
  counts = Counts { roads: 3, points: 5 }
  with_tool(() => { expect run_on_osm(map) == report_of(rows, counts) })
}

test "a point with a tag, or in any way or relation, is used" with scenarios {
  map = """
    <osm>
     <node id="1" lat="0.1" lon="0.1"/>
     <node id="2" lat="0.1" lon="0.2"/>
     <node id="3" lat="0.2" lon="0.2"/>
     <node id="4" lat="0.3" lon="0.3"><tag k="highway" v="bus_stop"/></node>
     <node id="5" lat="0.4" lon="0.4"/>
     <node id="6" lat="0.5" lon="0.5"/>
     <way id="10"><nd ref="2"/><nd ref="3"/><nd ref="99"/><tag k="building" v="yes"/></way>
     <relation id="1"><member type="node" ref="5" role="label"/><member type="way" ref="6" role=""/><member type="node" ref="98" role=""/></relation>
     <way id="11"><nd ref="1"/><nd ref="2"/><nd ref="1"/><tag k="highway" v="pedestrian"/><tag k="area" v="yes"/></way>
     <way id="10"><nd ref="1"/><nd ref="2"/><tag k="area" v="no"/><tag k="highway" v="service"/></way>
    </osm>

    """
  rows = """
    unused: point 6
    region     class    segments     metres
    West       (all)           1  11119.491
    West       service         1  11119.491
    East       (all)           0      0.000
    (outside)  (all)           0      0.000
    (total)    (all)           1  11119.491
    (total)    service         1  11119.491
    """
  counts = Counts { roads: 1, points: 6, unused: 1 }
  with_tool(() => { expect run_on_osm(map) == report_of(rows, counts) })
}

test "an OpenStreetMap file's faults are listed, leaving deleted elements aside" with scenarios {
  map = """
    <osm>
     <node id="1" lat="0.1" lon="0.1"/>
     <node id="2" lat="0.1" lon="0.2"/>
     <node id="2"
       lat="0.9" lon="0.2"/>
     <node id="3" visible="false"/>
     <way id="10" action="delete"><nd ref="1"/><nd ref="5"/><tag k="highway" v="path"/></way>
     <node id="-4" action="modify" lat="0.1" lon="1.4"/>
     <node id="5" lat="0.1" lon="1.5"/>
     <way id="10"><nd ref="1"/><nd ref="2"/><nd ref="3"/><nd ref="-4"/><tag k="highway" v="residential"/></way>
     <way id="10"><nd ref="-4"/><nd ref="5"/><tag k="highway" v="motorway"/></way>
     <way id="11"><nd ref="3"/><nd ref="-4"/><tag k="highway" v="track"/></way>
    </osm>

    """
  rows = """
    conflict: point 2 stays at 0.1000000 0.2000000, but line 4 has 0.9000000 0.2000000
    missing: road 10 lacks point 3
    repeat: road 10 is on line 10, so line 11 is skipped
    missing: road 11 lacks point 3
    unused: point 5
    region     class        segments     metres
    West       (all)               1  11119.491
    West       residential         1  11119.491
    East       (all)               0      0.000
    (outside)  (all)               0      0.000
    (total)    (all)               1  11119.491
    (total)    residential         1  11119.491
    """
  counts = Counts {
    roads: 2,
    with_missing_points: 2,
    repeats: 1,
    points: 4,
    unused: 1,
    conflicts: 1,
  }

  with_tool(() => { expect run_on_osm(map) == report_of(rows, counts) })
}

test "a whole map may be on one line" with scenarios {
  map = """
    \u{feff}<?xml version='1.0'?><!-- <node id="9" lat="0" lon="0"/> -->
    <osm><note>Maps &amp; more</note><extra><node id="8" lat="0" lon="0"/></extra>
    <node lon='1.1' uid='7' user='a > "b"' lat = '0.1' id='1'></node>
    <node id="2" lat="0.2" lon="1.1" /><node id="3" lat="0" lon="0"/>
    <way id='5'><nd ref='1'/><tag v='living&#95;street' k='highway'/>
    <!-- <nd ref='3'/> --><nd ref='2'/><tag k='highway' v='path'/>
    <tag k='name' v='Straße &lt;1&gt;'/></way></osm><!-- end -->
    """
  rows = """
    region     class          segments     metres
    West       (all)                 0      0.000
    East       (all)                 1  11119.508
    East       living_street         1  11119.508
    (outside)  (all)                 0      0.000
    (total)    (all)                 1  11119.508
    (total)    living_street         1  11119.508
    """
  counts = Counts { roads: 1, points: 3, unused: 1 }
  with_tool(() => {
    expect run_on_osm(map.replace("\n", ""), flags: "--summary") == report_of(rows, counts)
  })
}

test "a map that's cut short is refused" with scenarios {
  map = """
    <osm>
     <node id="1" lat="0.1" lon="0.1"/>
     <node id="2" lat="0.1" lon="0.2"/>
     <way id="10"><nd ref="1"/><nd ref="2"/><nd ref="3"/><tag k="highway" v="primary"/></way>

    """
  with_tool(() => {
    expect run_on_osm(map) == CommandResult {
      exit_code: 1,
      stdout: "missing: road 10 lacks point 3\n",
      stderr: "roadtotals: map.osm:4: the map is cut short, since the file ends before its root closes\n",
    }
  })
}

test "a map with a remark is refused" with scenarios {
  map = """
    <osm>
     <node id="1" lat="0.1" lon="0.1"/>
     <remark> runtime error: Query timed out </remark>
    </osm>

    """
  with_tool(() => {
    expect run_on_osm(map) == CommandResult {
      exit_code: 1,
      stderr: "roadtotals: map.osm:3: the map may be incomplete, since it has a remark, "
        + "which Overpass adds when it gives up\n",
    }
  })
}

test "a node after a way is refused" with scenarios {
  map = """
    <osm>
     <node id="1" lat="0.1" lon="0.1"/>
     <way id="10"><nd ref="1"/><nd ref="2"/><tag k="barrier" v="fence"/></way>
     <node id="2" lat="0.1" lon="0.2"/>
    </osm>

    """
  with_tool(() => {
    expect run_on_osm(map) == CommandResult {
      exit_code: 1,
      stderr: "roadtotals: map.osm:4: nodes must come first, before any way or relation\n",
    }
  })
}

test "a second root is refused" with scenarios {
  map = """
    <osm>
     <node id="1" lat="0.1" lon="0.1"/>
     <node id="1" lat="0.2" lon="0.1"/>
    </osm>
    <osm>
     <node id="2" lat="0.1" lon="0.2"/>
    </osm>

    """
  with_tool(() => {
    expect run_on_osm(map) == CommandResult {
      exit_code: 1,
      stdout: "conflict: point 1 stays at 0.1000000 0.1000000, but line 3 has 0.2000000 0.1000000\n",
      stderr: "roadtotals: map.osm:5: expected only spacing and comments after the root\n",
    }
  })
}

test "--osm is a flag like any other, and decides how many files are needed" with scenarios {
  with_tool(() => {
    expected = run_on_osm("<osm><node id='1' lat='0' lon='0'/></osm>", flags: "-s")
    expect expected.exit_code == 0
    expect run_command("--osm --summary map.osm regions") == expected
    expect run_command("map.osm regions -s --osm") == expected
    expect run_command("--osm map.osm regions regions").exit_code == 2
    expect run_command("--osm x regions")
      == CommandResult { exit_code: 2, stderr: "roadtotals: \"x\": no such file or folder\n" }
    for args in ["map.osm regions", "-- --osm regions"] {
      expect run_command(args).stderr.contains("too few arguments for POINTS ROADS REGIONS")
    }
  })
}

test "a map that's cut anywhere gives the faults before the cut, and no totals" with scenarios {
  with_tool(() => {
    expect run_on_osm(sample_map).exit_code == 0
    for size in 0..sample_map.size {
      start = sample_map.bytes[..size]
      var stdout = ""
      if start.contains(`lon="1">`) {
        stdout.add(
          "conflict: point 1 stays at 0.0000000 0.0000000, but line 3 has 0.0000000 1.0000000\n"
        )
      }

      if start.contains("</way>") { stdout.add("missing: road 7 lacks point 9\n") }
      stderr = "roadtotals: map.osm:{max(start.lines().size, 1)}: "
        + "the map is cut short, since the file ends before its root closes\n"
      expect run_on_osm(start) == CommandResult { exit_code: 1, stdout, stderr }
    }
  })
}

test "a damaged OpenStreetMap file is either reported on or refused" (position: u16, byte: u8?)
    with scenarios {
  var map = copy sample_map.bytes
  index = Int(position) % map.size
  if byte is some(new) { map[index] = new } else { map.remove(index) }
  with_tool(() => expect_report_or_refusal(run_on_osm(map)))
}

test "--only totals just the listed classes" with scenarios {
  rows = """
    region     class        segments     metres
    West       (all)               1  22238.169
    West       primary             1  22238.169
    East       (all)               2  44476.762
    East       primary             1  33357.254
    East       residential         1  11119.508
    (outside)  (all)               0      0.000
    (total)    (all)               3  66714.931
    (total)    primary             2  55595.423
    (total)    residential         1  11119.508
    """
  counts = Counts { roads: 2, passed_over: 1, points: 4 }
  with_tool(() => {
    expect run_on_osm(three_classes, flags: "--only residential,primary") == report_of(rows, counts)
  })
}

test "classes are matched exactly, and a misspelt one stands out as 0" with scenarios {
  map = """
    <osm>
     <node id="1" lat="0.5" lon="0.7"/>
     <node id="2" lat="0.5" lon="0.9"/>
     <node id="3" lat="0.5" lon="1.2"/>
     <way id="10"><nd ref="1"/><nd ref="2"/><nd ref="3"/><tag k="highway" v="primary"/></way>
     <way id="11"><nd ref="1"/><nd ref="3"/><tag k="highway" v="primary_link"/></way>
     <way id="12"><nd ref="2"/><nd ref="3"/><tag k="highway" v="Primary"/></way>
    </osm>

    """
  rows = """
    region     class       segments     metres
    West       (all)              1  22238.169
    West       primary            1  22238.169
    East       (all)              1  33357.254
    East       primary            1  33357.254
    (outside)  (all)              0      0.000
    (total)    (all)              2  55595.423
    (total)    primary            2  55595.423
    (total)    residental         0      0.000
    """
  counts = Counts { roads: 1, passed_over: 2, points: 3 }
  with_tool(() => {
    expect run_on_osm(map, flags: "--only residental,primary,primary") == report_of(rows, counts)
  })
}

test "(other) can be listed" with scenarios {
  map = """
    <osm>
     <node id="3" lat="0.5" lon="1.2"/>
     <node id="4" lat="0.6" lon="1.2"/>
     <node id="5" lat="0.6" lon="3"/>
     <way id="10"><nd ref="3"/><nd ref="4"/><nd ref="5"/><tag k="highway" v="track;path"/></way>
     <way id="11"><nd ref="3"/><nd ref="5"/><tag k="highway" v="track"/></way>
    </osm>

    """
  rows = """
    region     class    segments      metres
    West       (all)           0       0.000
    East       (all)           1   11119.508
    East       (other)         1   11119.508
    (outside)  (all)           1  200140.169
    (outside)  (other)         1  200140.169
    (total)    (all)           2  211259.677
    (total)    (other)         2  211259.677
    """
  counts = Counts { roads: 1, passed_over: 1, points: 3 }
  with_tool(() => {
    expect run_on_osm(map, flags: "--only (other)") == report_of(rows, counts)
  })
}

const repeats_across_classes = """
  <osm>
   <node id="1" lat="0.5" lon="0.7"/>
   <node id="2" lat="0.5" lon="0.9"/>
   <node id="3" lat="0.5" lon="1.2"/>
   <node id="4" lat="0.6" lon="1.2"/>
   <node id="2" lat="0.9" lon="0.9"/>
   <way id="10"><nd ref="1"/><nd ref="3"/><tag k="highway" v="footway"/></way>
   <way id="10"><nd ref="1"/><nd ref="2"/><tag k="highway" v="primary"/></way>
   <way id="11"><nd ref="1"/><nd ref="2"/><nd ref="99"/><nd ref="3"/><tag k="highway" v="primary"/></way>
   <way id="11"><nd ref="2"/><nd ref="3"/><tag k="highway" v="steps"/></way>
  </osm>

  """

test "with --only, a repeat counts in neither line, whatever its class" with scenarios {
  rows = """
    conflict: point 2 stays at 0.5000000 0.9000000, but line 6 has 0.9000000 0.9000000
    repeat: road 10 is on line 7, so line 8 is skipped
    missing: road 11 lacks point 99
    repeat: road 11 is on line 9, so line 10 is skipped
    unused: point 4
    region     class    segments     metres
    West       (all)           1  22238.169
    West       primary         1  22238.169
    East       (all)           0      0.000
    (outside)  (all)           0      0.000
    (total)    (all)           1  22238.169
    (total)    primary         1  22238.169
    """
  counts = Counts {
    roads: 1,
    passed_over: 1,
    with_missing_points: 1,
    repeats: 2,
    points: 4,
    unused: 1,
    conflicts: 1,
  }

  with_tool(() => {
    expect run_on_osm(repeats_across_classes, flags: "--only primary") == report_of(rows, counts)
  })
}

test "--only works with --summary" with scenarios {
  rows = """
    region     class    segments     metres
    West       (all)           2  77833.592
    West       footway         1  55595.423
    West       primary         1  22238.169
    East       (all)           0      0.000
    (outside)  (all)           0      0.000
    (total)    (all)           2  77833.592
    (total)    footway         1  55595.423
    (total)    primary         1  22238.169
    """
  counts = Counts {
    roads: 2,
    passed_over: 0,
    with_missing_points: 1,
    repeats: 2,
    points: 4,
    unused: 1,
    conflicts: 1,
  }

  with_tool(() => {
    expect run_on_osm(repeats_across_classes, flags: "--summary --only primary,footway")
      == report_of(rows, counts)
  })
}

test "a bad --only is refused by name, even if the number of files is wrong too" with scenarios {
  (args, message) = each(
    ("--osm --only primary,,residential map.osm regions", "--only needs classes with commas"),
    ("--osm --only (all) map.osm regions", "--only needs classes with commas"),
    ("--osm --only= map.osm regions", "--only needs classes with commas"),
    ("--osm --only map.osm regions", "--only needs classes with commas"),
    ("--osm map.osm regions --only", "--only needs a value"),
    ("--only --osm map.osm regions", "--only needs a value"),
    ("--osm --only primary --only primary map.osm regions", "--only was given twice"),
    ("--osm -s -s --only=, map.osm regions --only=primary", "--only was given twice"),
    ("--only primary points roads regions", "--only needs --osm"),
    ("--only primary map.osm regions", "--only needs --osm"),
  )
  with_tool(() => {
    expect run_on("1 0.5 0.7\n2 0.5 0.9\n", "10 1 2\n", two_cells).exit_code == 0
    expect run_on_osm(three_classes, flags: "--osm -s -s --only=primary").exit_code == 0
    result = run_command(args)
    expect result.exit_code == 2 and result.stdout == "" and result.stderr.contains(message)
  })
}

test "a file that's named --only isn't a second --only" with scenarios {
  with_tool(() => {
    expected = run_on_osm(three_classes, flags: "--only primary")
    write_file("--only", three_classes)
    expect expected.exit_code == 0
    expect run_command("--osm --only primary -- --only regions") == expected
  })
}

test "a map that's refused is refused in the same way with --only" with scenarios {
  map = each(sample_map.trim_suffix("</osm>"), sample_map.replace("<nd ", "<other "))
  with_tool(() => {
    result = run_on_osm(map, flags: "--only primary")
    expect result.exit_code == 1 and result == run_on_osm(map)
  })
}

test "an outline that's commented out after an invisible mark takes no roads" with scenarios {
  points = "1 0 0\n\u{feff}# 2 5 5\n\u{200b}\u{a0}\n2 0 1\n2 0 2\n"
  regions = """
    \u{feff}West: -1 -3, -1 -2, 1 -2, 1 -3
    \u{feff}# East: -1 0, -1 2, 1 2, 1 0
     \u{a0}\u{200b}# East: -1 0, -1 2, 1 2, 1 0
    {one_cell}
    """
  rows = """
    conflict: point 2 stays at 0.0000000 1.0000000, but line 5 has 0.0000000 2.0000000
    region     segments      metres
    West              0       0.000
    East              1  111195.080
    (outside)         0       0.000
    (total)           1  111195.080
    """
  counts = Counts { roads: 1, points: 2, conflicts: 1 }
  with_tool(() => {
    expect run_on(points, "\u{a0}# 7 1 9\n7 1 2\n", regions) == report_of(rows, counts)
  })
}

table Unseen      | text: Str {
  space           | " "
  vertical_tab    | "\u{b}"
  carriage_return | "\r"
  no_break_space  | "\u{a0}"
  soft_hyphen     | "\u{ad}"
  zero_width      | "\u{200b}"
  wide_space      | "\u{3000}"
  byte_order_mark | "\u{feff}"
  language_tag    | "\u{e0001}"
}

test "a line that's commented out or can't be seen changes nothing, in any file" (
  marks: List<Unseen>,
  place: u8,
) with scenarios {
  (which, line) = each((0, "9 0 9"), (1, "72 1 2"), (2, "All: -1 0, -1 20, 1 20, 1 0"))
  rest: List<u8> = each([], concat(["#", line]), concat(["# ", [0xff], line]))
  var files = [copy sample_points.bytes, copy sample_roads.bytes, copy sample_regions.bytes]
  var rows = files[which].split('\n').map(row => copy row)
  at = Int(place) % rows.size
  rows.insert(at, [])
  with_tool(() => {
    files[which] = rows.join("\n")
    expected = run_on(files[0], files[1], files[2])
    rows[at] = concat([marks.map(mark => mark.text).join(""), rest])
    files[which] = rows.join("\n")
    expect expected.exit_code == 0 and run_on(files[0], files[1], files[2]) == expected
  })
}

test "a name with a no-break space is refused, and no road is measured" with scenarios {
  (line_number, way) = each(
    (2, "<way id='7'><nd ref='1'/><nd\u{a0} ref='2'/>"),
    (3, "\n<way id='7' \u{a0}action='delete'><nd ref='1'/>"),
  )
  map = """
    <osm><node id="1" lat="0" lon="0"/><node id="3" lat="0" lon="1"/>
    {way}<nd ref="3"/><tag k="highway" v="primary"/></way></osm>

    """
  with_tool(() => {
    expect run_on_osm(map, one_cell) == CommandResult {
      exit_code: 1,
      stderr: "roadtotals: map.osm:{line_number}: the XML markup is broken\n",
    }
  })
}

test "a long coordinate that's just under a half gives no conflict" with scenarios {
  points = """
    1 52.5163 0
    1 52.516300049999998 0
    1 5.2516300049999999999999999e1 -0.00000004999999999999999999
    1 52.51630005 0
    2 52.5263 0
    """
  rows = """
    conflict: point 1 stays at 52.5163000 0.0000000, but line 4 has 52.5163001 0.0000000
    region     segments    metres
    East              0     0.000
    (outside)         1  1111.951
    (total)           1  1111.951
    """
  counts = Counts { roads: 1, points: 2, conflicts: 1 }
  with_tool(() => {
    expect run_on(points, "7 1 2\n", one_cell) == report_of(rows, counts)
  })
}

test "a map may have long coordinates, and names that aren't ASCII" with scenarios {
  map = """
    <osm><straße größe="1"/><node id="1" lat="0" lon="0"/><node id="3" lat="0" lon="1"/>
    <node id="3" lat="0" lon="1.00000004999999999999"/>
    <way id="7" 名="a\u{a0}b"><nd ref="1"/><nd ref="3"/><tag k="highway" v="primary"/></way></osm>
    """
  rows = """
    region     class    segments      metres
    East       (all)           1  111195.080
    East       primary         1  111195.080
    (outside)  (all)           0       0.000
    (total)    (all)           1  111195.080
    (total)    primary         1  111195.080
    """
  counts = Counts { roads: 1, points: 2 }
  with_tool(() => { expect run_on_osm(map, one_cell) == report_of(rows, counts) })
}

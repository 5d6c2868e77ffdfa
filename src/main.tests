// These tests run the real main on a simulated machine.
import server/scenarios { CommandResult, run_command, write_file }
import ./scenes/samples {
  Degrees, one_cell, sample_map, sample_points, sample_regions, sample_roads, three_classes,
  three_roads, two_cells, two_roads,
}
import ./scenes/tool { Counts, report_of, run_on, run_on_osm, unpadded_lines, with_tool }

test "a whole report, with and without its findings" with scenarios {
  findings = """
    conflict: point 1 stays at 0.0000000 8.0000000, but line 5 has 5.0000000 5.0000000
    missing: road 71 lacks points 9 8
    repeat: road 70 is on line 1, so line 3 is skipped
    unused: point 6
    unused: point 10

    """
  summary = """
    region     segments      metres
    West              2  222390.160
    Far Isle          0       0.000
    (outside)         2  222390.160
    (total)           4  444780.320

    roads: 2
    roads with missing points: 1
    repeated roads: 1
    points: 7
    unused points: 2
    conflicting lines: 1
    bytes for road numbers: 32784
    slots for points: 64
    bytes for points: 114704
    bytes per point: 16386.29

    """
  with_tool(() => {
    expect run_on(sample_points, sample_roads, sample_regions)
      == CommandResult { stdout: findings + summary }
    expect run_on(sample_points, sample_roads, sample_regions, flags: "--summary")
      == CommandResult { stdout: summary }
  })
}

test "an empty map has no bytes per point" with scenarios {
  with_tool(() => { expect run_on("").stdout.ends_with("bytes per point: n/a\n") })
}

test "a bad line or a missing file stops the run, with no totals" with scenarios {
  with_tool(() => {
    expect run_on("1 0 0\n\n2 0\n") == CommandResult {
      exit_code: 1,
      stderr: "roadtotals: points:3: expected a point's number, latitude and longitude\n",
    }

    expect run_on("", roads: "7\n") == CommandResult {
      exit_code: 1,
      stderr: "roadtotals: roads:1: expected a road's number, and then the numbers of its points\n",
    }

    expect run_on("", regions: "West\n").stderr
      .starts_with("roadtotals: regions:1: expected a name")
    expect run_command("points roads x")
      == CommandResult { exit_code: 2, stderr: "roadtotals: \"x\": no such file or folder\n" }
  })
}

fn expect_report_or_refusal(result: CommandResult) {
  expect result.exit_code == if result.stdout.contains("(total)") { 0 } else { 1 }
  expect result.stderr.is_empty() == (result.exit_code == 0)
}

test "damaged input is either reported on or refused" (position: u16, new_byte: u8?)
    with scenarios {
  var files = [copy sample_points.bytes, copy sample_roads.bytes, copy sample_regions.bytes]
  edit file = files[Int(position) % 3]
  index = Int(position) / 3 % file.size
  if new_byte is some(byte) { file[index] = byte } else { file.truncate(index) }
  with_tool(() => expect_report_or_refusal(run_on(files[0], files[1], files[2])))
}

test "a conflict is found wherever it falls in a batch" with scenarios {
  count = each(30, 31, 32, 33, 63, 64)
  points = List.filled_by(count, i => "{i} 0 0\n").join("") + "{count - 1} 0 1\n"
  road = "7 " + List.filled_by(count + 1, i => "{i}").join(" ")
  with_tool(() => {
    output = unpadded_lines(run_on(points, road).stdout)
    expect output[0].ends_with("but line {count + 1} has 0.0000000 1.0000000")
    expect output[1] == "missing: road 7 lacks point {count}"
    expect output[3] == "(outside) {count - 1} 0.000"
  })
}

test "a conflict before a bad line is flagged, wherever the batch ends" with scenarios {
  between = each(0, 29, 30, 40)
  points = "1 0 0\n1 0 1\n" + "2 0 0\n".repeat(between) + "x\n"
  with_tool(() => {
    result = run_on(points)
    expect result.exit_code == 1
    expect result.stdout
      == "conflict: point 1 stays at 0.0000000 0.0000000, but line 2 has 0.0000000 1.0000000\n"
  })
}

test "a carriage return doesn't join two roads into one" with scenarios {
  with_tool(() => {
    expect run_on("1 0 0\n2 0 1\n3 0 50\n4 0 51\n", roads: "1 1 2\r2 3 4\r") == CommandResult {
      exit_code: 1,
      stderr: "roadtotals: roads:1: expected a line feed after the carriage return\n",
    }
  })
}

table LineEnd | text: Str {
  lf          | "\n"
  cr_lf       | "\r\n"
  cr_cr_lf    | "\r\r\n"
  lf_cr       | "\n\r"
  cr          | "\r"
}

test "lines may end in any way that has an LF, and are refused if they don't" (
  ends: (LineEnd, List<LineEnd>),
  has_heading: Bool,
) with scenarios {
  cycle = [ends.0] + ends.1
  var files: List<Text> = [sample_points, sample_roads, sample_regions]
  which = each(0..3)
  var rows: List<Text> = if has_heading { ["# heading"] } else { [] }
  for line in files[which].lines() {
    if not lines.is_blank_or_comment(line) { rows.push(line) }
  }

  with_tool(() => {
    files[which] = rows.join("\n")
    expected = run_on(files[0], files[1], files[2])
    files[which] = List.filled_by(rows.size, i => rows[i] + cycle[i % cycle.size].text).join("")
    result = run_on(files[0], files[1], files[2])
    if cycle.first_items(rows.size - 1).has(:cr) {
      expect result.exit_code == 1 and not result.stdout.contains("(total)")
    } else {
      expect result == expected
    }
  })
}

// The second outline holds the only segment.
fn run_with_names(first: Str, second: Str) -> CommandResult {
  run_on("1 0 0\n2 0 1\n", "7 1 2\n", "{first}: 5 5, 5 6, 6 6\n{second}: -1 0, -1 2, 2 0\n")
}

test "a name is one region, however an editor has encoded it" with scenarios {
  name = each("K\u{f6}ln", "(outside)")
  spelling = each(
    name.replace("\u{f6}", "o\u{308}"),
    "{name}\u{a0}",
    "\u{3000}{name}",
    "\u{feff}{name}",
    "{name}\u{200e} ",
  )
  with_tool(() => {
    expect run_with_names(name, spelling) == run_with_names(name, name)
  })
}

test "a region can't pass for the total" with scenarios {
  with_tool(() => {
    expect run_with_names("(total)", "West") == CommandResult {
      exit_code: 1,
      stderr: "roadtotals: regions:1: a region can't be named (total)\n",
    }
  })
}

fn row_names(stdout: Str) -> List<Text> {
  rows = stdout.cut_text("\n\n").0.lines()
  rows[1..].map(row => "{row.cut_text("  ").0}")
}

// The names come from the report itself, so this covers any row that it gains.
test "no two rows have the same name" with scenarios {
  with_tool(() => {
    names = row_names(run_with_names("West", "East").stdout)
    for first in names {
      for second in names {
        result = run_with_names(first, "\u{a0}{second} ")
        if result.exit_code == 1 { continue }
        shown = row_names(result.stdout)
        expect shown == Set.of(shown).keys()
      }
    }
  })
}

// Road 10 is in Fiji, and road 11 in Zimbabwe.
const southern_points = "1 -18 178\n2 -18.01 178\n3 -18 31\n4 -18.02 31\n"

fn long_edge_refusal(line_number: Int) -> CommandResult {
  CommandResult {
    exit_code: 1,
    stderr: "roadtotals: regions:{line_number}: an edge spans more than 180 degrees of longitude, "
      + "so draw two outlines, one on each side of the 180th meridian, "
      + "or add a corner if the long edge is meant\n",
  }
}

test "an outline across the 180th meridian is refused" with scenarios {
  (line_number, regions) = each(
    (1, "Fiji: -20 177, -20 -178, -15 -178, -15 177\n"),
    (2, "Fiji: -20 177, -20 180, -15 180, -15 177\nFiji: -20 180, -20 -178, -15 -178, -15 180\n"),
    (3, "# Only the closing edge.\nHere: 0 0, 0 1, 1 1\n(outside): 0 -90, 40 0, 0 90.0000001\n"),
  )
  with_tool(() => {
    expect run_on(southern_points, two_roads, regions) == long_edge_refusal(line_number)
  })
}

test "a region in two outlines gets a road that crosses the 180th meridian" with scenarios {
  points = southern_points + "5 -17 179.99\n6 -17 -179.97\n"
  regions = """
    Fiji: -20 177, -20 180, -15 180, -15 177
    Fiji: -20 -180, -20 -178, -15 -178, -15 -180
    """
  rows = """
    region     segments    metres
    Fiji              2  5365.406
    (outside)         1  2223.902
    (total)           3  7589.308
    """
  with_tool(() => {
    expect run_on(points, three_roads, regions) == report_of(rows, Counts { roads: 3, points: 6 })
  })
}

test "an outline may span half of the map, or all of it" with scenarios {
  regions = """
    Half: -30 -90, -30 90.00000004, 30 90, 30 -90
    World: -90 -180, -90 180, 90 180, 90 -180
    """
  rows = """
    region     segments    metres
    Half              1  2223.902
    World             1  1111.951
    (outside)         0     0.000
    (total)           2  3335.853
    """
  counts = Counts { roads: 2, points: 4 }
  with_tool(() => {
    expect run_on(southern_points, two_roads, regions) == report_of(rows, counts)
  })
}

// Road 10 is in Fiji, road 11 in Zimbabwe, and road 12 in Antarctica.
const far_south_points = "1 -18 178\n2 -18.01 178\n3 -18 30\n4 -18.02 30\n5 -80 10\n6 -80.03 10\n"

test "an outline that jumps between 180 and -180 is refused" with scenarios {
  fiji = "Fiji: -19 177, -19 180, -19 -180, -19 -178, -16 -178, -16 -180, -16 180, -16 177"
  (line_number, regions) = each(
    (2, "West: -1 -3, -1 -2, 1 -2, 1 -3\n{fiji}\n"),
    (1, "Antarctica: -60 -180, -60 -90, -60 0, -60 90, -60 180\n"),
  )
  with_tool(() => {
    expect run_on(far_south_points, three_roads, regions) == long_edge_refusal(line_number)
  })
}

// The box reaches from 177 east to -178, and may have corners on the meridian, written either way.
// One from pole to pole is left out, since the rule takes its edges along the poles as meant.
test "a box across the 180th meridian never gets a road on the far side of the globe" (
  south: List<Bool>,
  north: List<Bool>,
) with scenarios {
  (bottom, top) = each((-19, -16), (-90, -16), (-19, 90))
  corners = ["{bottom} 177"]
    + south.map(is_east => "{bottom} {if is_east { 180 } else { -180 }}")
    + ["{bottom} -178", "{top} -178"]
    + north.map(is_east => "{top} {if is_east { 180 } else { -180 }}")
    + ["{top} 177"]
  with_tool(() => {
    result = run_on(far_south_points, "11 3 4\n", "Fiji: {corners.join(", ")}")
    expect result == long_edge_refusal(1) or result.stdout.contains("(outside)         1")
  })
}

test "an edge may cross the whole map along a pole, or in a band" with scenarios {
  regions = """
    Antarctica: -70 -180, -65 -60, -68 60, -70 180, -89.99999996 180, -90 -180
    Fiji: -19 177, -19 180, -16 180, -16 177
    Tropics: -23 -180, -23 180, 23 179.99999996, 23 -180
    World: -90 -180, -90 180, 90 180, 90 -180
    """
  rows = """
    region      segments    metres
    Antarctica         1  3335.852
    Fiji               1  1111.951
    Tropics            1  2223.902
    World              0     0.000
    (outside)          0     0.000
    (total)            3  6671.705
    """
  with_tool(() => {
    expect run_on(far_south_points, three_roads, regions)
      == report_of(rows, Counts { roads: 3, points: 6 })
  })
}

// Roads 10 and 11 are in two cells of one degree, side by side.
const cell_points = "1 0.5 0.5\n2 0.51 0.5\n3 0.5 1.5\n4 0.52 1.5\n"

test "two region lines that are run together are refused" with scenarios {
  (line_number, regions) = each(
    (1, "West: 0 0, 0 1, 1 1, 1 0East: 0 1, 0 2, 1 2, 1 1\n"),
    (2, "North: 1 0, 1 2, 2 1\nDE:BY:0 0,0 1,1 1,1 0DE:BW:0 1,0 2,1 2,1 1\n"),
  )
  with_tool(() => {
    expect run_on(cell_points, two_roads, regions) == CommandResult {
      exit_code: 1,
      stderr: "roadtotals: regions:{line_number}: "
        + "two lines seem to be run together, since the region's name has a corner in it\n",
    }
  })
}

test "a name may have colons, commas and numbers" with scenarios {
  regions = """
    DE:BY: 0 0, 0 1, 1 1, 1 0
    Ward 3: North, upper: 0 1, 0 2, 1 2, 1 1
    Zone: 1 2: 0 2, 0 3, 1 3, 1 2
    """
  rows = """
    region                segments    metres
    DE:BY                        1  1111.951
    Ward 3: North, upper         1  2223.902
    Zone: 1 2                    1  3335.852
    (outside)                    0     0.000
    (total)                      3  6671.705
    """
  with_tool(() => {
    expect run_on(cell_points + "5 0.5 2.5\n6 0.53 2.5\n", three_roads, regions)
      == report_of(rows, Counts { roads: 3, points: 6 })
  })
}

table RegionName | text: Str {
  plain          | "West"
  hole           | "(outside)"
  digits         | "12"
  with_colon     | "DE:BY"
  with_comma     | "Ward 3: North, upper"
  with_numbers   | "Zone: 1 2"
  with_mark      | "\u{feff}Köln"
}

type Corner = (Degrees, Degrees)
data RegionLine { name: RegionName, first: [Corner; 3], more: List<Corner>, is_spaced: Bool }

fn RegionLine.text(self) -> Text {
  gap = if @is_spaced { " \t" } else { "" }
  corners = (@first.list() + @more).map(((y, x)) => "{gap}{y}.5 {x}{gap}")
  "{@name.text}{gap}:{corners.join(",")}"
}

test "no region is lost for want of a line end" (
  earlier: List<(RegionLine, Bool)>,
  last: RegionLine,
) with scenarios {
  rows = earlier.map(((line, has_end)) => line.text() + if has_end { "\n" } else { "" })
  with_tool(() => {
    result = run_on(cell_points, two_roads, rows.join("") + last.text())
    if earlier.find_where(((_, has_end)) => not has_end) is some(joined) {
      expect result.exit_code == 1 and result.stdout == ""
      expect result.stderr.starts_with("roadtotals: regions:{joined + 1}: two lines seem")
    } else {
      expect result.exit_code == 0
    }
  })
}

test "each class of road gets its own rows" with scenarios {
  map = """
    <?xml version="1.0" encoding="UTF-8"?>
    <osm version="0.6">
     <bounds minlat="0" minlon="0" maxlat="1" maxlon="3"/>
     <node id="1" lat="0.5" lon="0.7"/>
     <node id="2" lat="0.5" lon="0.9"/>
     <node id="3" lat="0.5" lon="1.2"/>
     <node id="4" lat="0.51" lon="0.7"/>
     <node id="5" lat="0.5" lon="3"/>
     <way id="10">
      <nd ref="1"/>
      <nd ref="2"/>
      <nd ref="3"/>
      <tag k="highway" v="primary"/>
     </way>
     <way id="11"><tag k="highway" v="footway"/><nd ref="1"/><nd ref="4"/></way>
     <way id="12"><nd ref="3"/><nd ref="5"/><tag k="highway" v="track;path"/></way>
    </osm>

    """
  rows = """
    region     class    segments      metres
    West       (all)           2   23350.120
    West       footway         1    1111.951
    West       primary         1   22238.169
    East       (all)           1   33357.254
    East       primary         1   33357.254
    (outside)  (all)           1  200143.523
    (outside)  (other)         1  200143.523
    (total)    (all)           4  256850.897
    (total)    (other)         1  200143.523
    (total)    footway         1    1111.951
    (total)    primary         2   55595.423
    """
  counts = Counts { roads: 3, points: 5 }
  with_tool(() => { expect run_on_osm(map) == report_of(rows, counts) })
}

test "a point with a tag, or in any way or relation, is used" with scenarios {
  map = """
    <osm>
     <node id="1" lat="0.1" lon="0.1"/>
     <node id="2" lat="0.1" lon="0.2"/>
     <node id="3" lat="0.2" lon="0.2"/>
     <node id="4" lat="0.3" lon="0.3"><tag k="highway" v="bus_stop"/></node>
     <node id="5" lat="0.4" lon="0.4"/>
     <node id="6" lat="0.5" lon="0.5"/>
     <way id="10"><nd ref="2"/><nd ref="3"/><nd ref="99"/><tag k="building" v="yes"/></way>
     <relation id="1"><member type="node" ref="5" role="label"/><member type="way" ref="6" role=""/><member type="node" ref="98" role=""/></relation>
     <way id="11"><nd ref="1"/><nd ref="2"/><nd ref="1"/><tag k="highway" v="pedestrian"/><tag k="area" v="yes"/></way>
     <way id="10"><nd ref="1"/><nd ref="2"/><tag k="area" v="no"/><tag k="highway" v="service"/></way>
    </osm>

    """
  rows = """
    unused: point 6
    region     class    segments     metres
    West       (all)           1  11119.491
    West       service         1  11119.491
    East       (all)           0      0.000
    (outside)  (all)           0      0.000
    (total)    (all)           1  11119.491
    (total)    service         1  11119.491
    """
  counts = Counts { roads: 1, points: 6, unused: 1 }
  with_tool(() => { expect run_on_osm(map) == report_of(rows, counts) })
}

test "an OpenStreetMap file's faults are listed, leaving deleted elements aside" with scenarios {
  map = """
    <osm>
     <node id="1" lat="0.1" lon="0.1"/>
     <node id="2" lat="0.1" lon="0.2"/>
     <node id="2"
       lat="0.9" lon="0.2"/>
     <node id="3" visible="false"/>
     <way id="10" action="delete"><nd ref="1"/><nd ref="5"/><tag k="highway" v="path"/></way>
     <node id="-4" action="modify" lat="0.1" lon="1.4"/>
     <node id="5" lat="0.1" lon="1.5"/>
     <way id="10"><nd ref="1"/><nd ref="2"/><nd ref="3"/><nd ref="-4"/><tag k="highway" v="residential"/></way>
     <way id="10"><nd ref="-4"/><nd ref="5"/><tag k="highway" v="motorway"/></way>
     <way id="11"><nd ref="3"/><nd ref="-4"/><tag k="highway" v="track"/></way>
    </osm>

    """
  rows = """
    conflict: point 2 stays at 0.1000000 0.2000000, but line 4 has 0.9000000 0.2000000
    missing: road 10 lacks point 3
    repeat: road 10 is on line 10, so line 11 is skipped
    missing: road 11 lacks point 3
    unused: point 5
    region     class        segments     metres
    West       (all)               1  11119.491
    West       residential         1  11119.491
    East       (all)               0      0.000
    (outside)  (all)               0      0.000
    (total)    (all)               1  11119.491
    (total)    residential         1  11119.491
    """
  counts = Counts {
    roads: 2,
    with_missing_points: 2,
    repeats: 1,
    points: 4,
    unused: 1,
    conflicts: 1,
  }

  with_tool(() => { expect run_on_osm(map) == report_of(rows, counts) })
}

test "a whole map may be on one line" with scenarios {
  map = """
    \u{feff}<?xml version='1.0'?><!-- <node id="9" lat="0" lon="0"/> -->
    <osm><note>Maps &amp; more</note><extra><node id="8" lat="0" lon="0"/></extra>
    <node lon='1.1' uid='7' user='a > "b"' lat = '0.1' id='1'></node>
    <node id="2" lat="0.2" lon="1.1" /><node id="3" lat="0" lon="0"/>
    <way id='5'><nd ref='1'/><tag v='living&#95;street' k='highway'/>
    <!-- <nd ref='3'/> --><nd ref='2'/><tag k='highway' v='path'/>
    <tag k='name' v='Straße &lt;1&gt;'/></way></osm><!-- end -->
    """
  rows = """
    region     class          segments     metres
    West       (all)                 0      0.000
    East       (all)                 1  11119.508
    East       living_street         1  11119.508
    (outside)  (all)                 0      0.000
    (total)    (all)                 1  11119.508
    (total)    living_street         1  11119.508
    """
  counts = Counts { roads: 1, points: 3, unused: 1 }
  with_tool(() => {
    expect run_on_osm(map.replace("\n", ""), flags: "--summary") == report_of(rows, counts)
  })
}

test "a map that's cut short is refused" with scenarios {
  map = """
    <osm>
     <node id="1" lat="0.1" lon="0.1"/>
     <node id="2" lat="0.1" lon="0.2"/>
     <way id="10"><nd ref="1"/><nd ref="2"/><nd ref="3"/><tag k="highway" v="primary"/></way>

    """
  with_tool(() => {
    expect run_on_osm(map) == CommandResult {
      exit_code: 1,
      stdout: "missing: road 10 lacks point 3\n",
      stderr: "roadtotals: map.osm:4: the map is cut short, since the file ends before its root closes\n",
    }
  })
}

test "a map with a remark is refused" with scenarios {
  map = """
    <osm>
     <node id="1" lat="0.1" lon="0.1"/>
     <remark> runtime error: Query timed out </remark>
    </osm>

    """
  with_tool(() => {
    expect run_on_osm(map) == CommandResult {
      exit_code: 1,
      stderr: "roadtotals: map.osm:3: the map may be incomplete, since it has a remark, "
        + "which Overpass adds when it gives up\n",
    }
  })
}

test "a node after a way is refused" with scenarios {
  map = """
    <osm>
     <node id="1" lat="0.1" lon="0.1"/>
     <way id="10"><nd ref="1"/><nd ref="2"/><tag k="barrier" v="fence"/></way>
     <node id="2" lat="0.1" lon="0.2"/>
    </osm>

    """
  with_tool(() => {
    expect run_on_osm(map) == CommandResult {
      exit_code: 1,
      stderr: "roadtotals: map.osm:4: nodes must come first, before any way or relation\n",
    }
  })
}

test "a second root is refused" with scenarios {
  map = """
    <osm>
     <node id="1" lat="0.1" lon="0.1"/>
     <node id="1" lat="0.2" lon="0.1"/>
    </osm>
    <osm>
     <node id="2" lat="0.1" lon="0.2"/>
    </osm>

    """
  with_tool(() => {
    expect run_on_osm(map) == CommandResult {
      exit_code: 1,
      stdout: "conflict: point 1 stays at 0.1000000 0.1000000, but line 3 has 0.2000000 0.1000000\n",
      stderr: "roadtotals: map.osm:5: expected only spacing and comments after the root\n",
    }
  })
}

test "--osm is a flag like any other, and decides how many files are needed" with scenarios {
  with_tool(() => {
    expected = run_on_osm("<osm><node id='1' lat='0' lon='0'/></osm>", flags: "-s")
    expect expected.exit_code == 0
    expect run_command("--osm --summary map.osm regions") == expected
    expect run_command("map.osm regions -s --osm") == expected
    expect run_command("--osm map.osm regions regions").exit_code == 2
    expect run_command("--osm x regions")
      == CommandResult { exit_code: 2, stderr: "roadtotals: \"x\": no such file or folder\n" }
    for args in ["map.osm regions", "-- --osm regions"] {
      expect run_command(args).stderr.contains("too few arguments for POINTS ROADS REGIONS")
    }
  })
}

test "a map that's cut anywhere gives the faults before the cut, and no totals" with scenarios {
  with_tool(() => {
    expect run_on_osm(sample_map).exit_code == 0
    for size in 0..sample_map.size {
      start = sample_map.bytes[..size]
      var stdout = ""
      if start.contains(`lon="1">`) {
        stdout.add(
          "conflict: point 1 stays at 0.0000000 0.0000000, but line 3 has 0.0000000 1.0000000\n"
        )
      }

      if start.contains("</way>") { stdout.add("missing: road 7 lacks point 9\n") }
      stderr = "roadtotals: map.osm:{max(start.lines().size, 1)}: "
        + "the map is cut short, since the file ends before its root closes\n"
      expect run_on_osm(start) == CommandResult { exit_code: 1, stdout, stderr }
    }
  })
}

test "a damaged OpenStreetMap file is either reported on or refused" (position: u16, byte: u8?)
    with scenarios {
  var map = copy sample_map.bytes
  index = Int(position) % map.size
  if byte is some(new) { map[index] = new } else { map.remove(index) }
  with_tool(() => expect_report_or_refusal(run_on_osm(map)))
}

test "--only totals just the listed classes" with scenarios {
  rows = """
    region     class        segments     metres
    West       (all)               1  22238.169
    West       primary             1  22238.169
    East       (all)               2  44476.762
    East       primary             1  33357.254
    East       residential         1  11119.508
    (outside)  (all)               0      0.000
    (total)    (all)               3  66714.931
    (total)    primary             2  55595.423
    (total)    residential         1  11119.508
    """
  counts = Counts { roads: 2, passed_over: 1, points: 4 }
  with_tool(() => {
    expect run_on_osm(three_classes, flags: "--only residential,primary") == report_of(rows, counts)
  })
}

test "classes are matched exactly, and a misspelt one stands out as 0" with scenarios {
  map = """
    <osm>
     <node id="1" lat="0.5" lon="0.7"/>
     <node id="2" lat="0.5" lon="0.9"/>
     <node id="3" lat="0.5" lon="1.2"/>
     <way id="10"><nd ref="1"/><nd ref="2"/><nd ref="3"/><tag k="highway" v="primary"/></way>
     <way id="11"><nd ref="1"/><nd ref="3"/><tag k="highway" v="primary_link"/></way>
     <way id="12"><nd ref="2"/><nd ref="3"/><tag k="highway" v="Primary"/></way>
    </osm>

    """
  rows = """
    region     class       segments     metres
    West       (all)              1  22238.169
    West       primary            1  22238.169
    East       (all)              1  33357.254
    East       primary            1  33357.254
    (outside)  (all)              0      0.000
    (total)    (all)              2  55595.423
    (total)    primary            2  55595.423
    (total)    residental         0      0.000
    """
  counts = Counts { roads: 1, passed_over: 2, points: 3 }
  with_tool(() => {
    expect run_on_osm(map, flags: "--only residental,primary,primary") == report_of(rows, counts)
  })
}

test "(other) can be listed" with scenarios {
  map = """
    <osm>
     <node id="3" lat="0.5" lon="1.2"/>
     <node id="4" lat="0.6" lon="1.2"/>
     <node id="5" lat="0.6" lon="3"/>
     <way id="10"><nd ref="3"/><nd ref="4"/><nd ref="5"/><tag k="highway" v="track;path"/></way>
     <way id="11"><nd ref="3"/><nd ref="5"/><tag k="highway" v="track"/></way>
    </osm>

    """
  rows = """
    region     class    segments      metres
    West       (all)           0       0.000
    East       (all)           1   11119.508
    East       (other)         1   11119.508
    (outside)  (all)           1  200140.169
    (outside)  (other)         1  200140.169
    (total)    (all)           2  211259.677
    (total)    (other)         2  211259.677
    """
  counts = Counts { roads: 1, passed_over: 1, points: 3 }
  with_tool(() => {
    expect run_on_osm(map, flags: "--only (other)") == report_of(rows, counts)
  })
}

const repeats_across_classes = """
  <osm>
   <node id="1" lat="0.5" lon="0.7"/>
   <node id="2" lat="0.5" lon="0.9"/>
   <node id="3" lat="0.5" lon="1.2"/>
   <node id="4" lat="0.6" lon="1.2"/>
   <node id="2" lat="0.9" lon="0.9"/>
   <way id="10"><nd ref="1"/><nd ref="3"/><tag k="highway" v="footway"/></way>
   <way id="10"><nd ref="1"/><nd ref="2"/><tag k="highway" v="primary"/></way>
   <way id="11"><nd ref="1"/><nd ref="2"/><nd ref="99"/><nd ref="3"/><tag k="highway" v="primary"/></way>
   <way id="11"><nd ref="2"/><nd ref="3"/><tag k="highway" v="steps"/></way>
  </osm>

  """

test "with --only, a repeat counts in neither line, whatever its class" with scenarios {
  rows = """
    conflict: point 2 stays at 0.5000000 0.9000000, but line 6 has 0.9000000 0.9000000
    repeat: road 10 is on line 7, so line 8 is skipped
    missing: road 11 lacks point 99
    repeat: road 11 is on line 9, so line 10 is skipped
    unused: point 4
    region     class    segments     metres
    West       (all)           1  22238.169
    West       primary         1  22238.169
    East       (all)           0      0.000
    (outside)  (all)           0      0.000
    (total)    (all)           1  22238.169
    (total)    primary         1  22238.169
    """
  counts = Counts {
    roads: 1,
    passed_over: 1,
    with_missing_points: 1,
    repeats: 2,
    points: 4,
    unused: 1,
    conflicts: 1,
  }

  with_tool(() => {
    expect run_on_osm(repeats_across_classes, flags: "--only primary") == report_of(rows, counts)
  })
}

test "--only works with --summary" with scenarios {
  rows = """
    region     class    segments     metres
    West       (all)           2  77833.592
    West       footway         1  55595.423
    West       primary         1  22238.169
    East       (all)           0      0.000
    (outside)  (all)           0      0.000
    (total)    (all)           2  77833.592
    (total)    footway         1  55595.423
    (total)    primary         1  22238.169
    """
  counts = Counts {
    roads: 2,
    passed_over: 0,
    with_missing_points: 1,
    repeats: 2,
    points: 4,
    unused: 1,
    conflicts: 1,
  }

  with_tool(() => {
    expect run_on_osm(repeats_across_classes, flags: "--summary --only primary,footway")
      == report_of(rows, counts)
  })
}

test "a bad --only is refused by name, even if the number of files is wrong too" with scenarios {
  (args, message) = each(
    ("--osm --only primary,,residential map.osm regions", "--only needs classes with commas"),
    ("--osm --only (all) map.osm regions", "--only needs classes with commas"),
    ("--osm --only= map.osm regions", "--only needs classes with commas"),
    ("--osm --only map.osm regions", "--only needs classes with commas"),
    ("--osm map.osm regions --only", "--only needs a value"),
    ("--only --osm map.osm regions", "--only needs a value"),
    ("--osm --only primary --only primary map.osm regions", "--only was given twice"),
    ("--osm -s -s --only=, map.osm regions --only=primary", "--only was given twice"),
    ("--only primary points roads regions", "--only needs --osm"),
    ("--only primary map.osm regions", "--only needs --osm"),
  )
  with_tool(() => {
    expect run_on("1 0.5 0.7\n2 0.5 0.9\n", "10 1 2\n", two_cells).exit_code == 0
    expect run_on_osm(three_classes, flags: "--osm -s -s --only=primary").exit_code == 0
    result = run_command(args)
    expect result.exit_code == 2 and result.stdout == "" and result.stderr.contains(message)
  })
}

test "a file that's named --only isn't a second --only" with scenarios {
  with_tool(() => {
    expected = run_on_osm(three_classes, flags: "--only primary")
    write_file("--only", three_classes)
    expect expected.exit_code == 0
    expect run_command("--osm --only primary -- --only regions") == expected
  })
}

test "a map that's refused is refused in the same way with --only" with scenarios {
  map = each(sample_map.trim_suffix("</osm>"), sample_map.replace("<nd ", "<other "))
  with_tool(() => {
    result = run_on_osm(map, flags: "--only primary")
    expect result.exit_code == 1 and result == run_on_osm(map)
  })
}

test "an outline that's commented out after an invisible mark takes no roads" with scenarios {
  points = "1 0 0\n\u{feff}# 2 5 5\n\u{200b}\u{a0}\n2 0 1\n2 0 2\n"
  regions = """
    \u{feff}West: -1 -3, -1 -2, 1 -2, 1 -3
    \u{feff}# East: -1 0, -1 2, 1 2, 1 0
     \u{a0}\u{200b}# East: -1 0, -1 2, 1 2, 1 0
    {one_cell}
    """
  rows = """
    conflict: point 2 stays at 0.0000000 1.0000000, but line 5 has 0.0000000 2.0000000
    region     segments      metres
    West              0       0.000
    East              1  111195.080
    (outside)         0       0.000
    (total)           1  111195.080
    """
  counts = Counts { roads: 1, points: 2, conflicts: 1 }
  with_tool(() => {
    expect run_on(points, "\u{a0}# 7 1 9\n7 1 2\n", regions) == report_of(rows, counts)
  })
}

table Unseen      | text: Str {
  space           | " "
  vertical_tab    | "\u{b}"
  carriage_return | "\r"
  no_break_space  | "\u{a0}"
  soft_hyphen     | "\u{ad}"
  zero_width      | "\u{200b}"
  wide_space      | "\u{3000}"
  byte_order_mark | "\u{feff}"
  language_tag    | "\u{e0001}"
}

test "a line that's commented out or can't be seen changes nothing, in any file" (
  marks: List<Unseen>,
  place: u8,
) with scenarios {
  (which, line) = each((0, "9 0 9"), (1, "72 1 2"), (2, "All: -1 0, -1 20, 1 20, 1 0"))
  rest: List<u8> = each([], concat(["#", line]), concat(["# ", [0xff], line]))
  var files = [copy sample_points.bytes, copy sample_roads.bytes, copy sample_regions.bytes]
  var rows = files[which].split('\n').map(row => copy row)
  at = Int(place) % rows.size
  rows.insert(at, [])
  with_tool(() => {
    files[which] = rows.join("\n")
    expected = run_on(files[0], files[1], files[2])
    rows[at] = concat([marks.map(mark => mark.text).join(""), rest])
    files[which] = rows.join("\n")
    expect expected.exit_code == 0 and run_on(files[0], files[1], files[2]) == expected
  })
}

test "a name with a no-break space is refused, and no road is measured" with scenarios {
  (line_number, way) = each(
    (2, "<way id='7'><nd ref='1'/><nd\u{a0} ref='2'/>"),
    (3, "\n<way id='7' \u{a0}action='delete'><nd ref='1'/>"),
  )
  map = """
    <osm><node id="1" lat="0" lon="0"/><node id="3" lat="0" lon="1"/>
    {way}<nd ref="3"/><tag k="highway" v="primary"/></way></osm>

    """
  with_tool(() => {
    expect run_on_osm(map, one_cell) == CommandResult {
      exit_code: 1,
      stderr: "roadtotals: map.osm:{line_number}: the XML markup is broken\n",
    }
  })
}

test "a long coordinate that's just under a half gives no conflict" with scenarios {
  points = """
    1 52.5163 0
    1 52.516300049999998 0
    1 5.2516300049999999999999999e1 -0.00000004999999999999999999
    1 52.51630005 0
    2 52.5263 0
    """
  rows = """
    conflict: point 1 stays at 52.5163000 0.0000000, but line 4 has 52.5163001 0.0000000
    region     segments    metres
    East              0     0.000
    (outside)         1  1111.951
    (total)           1  1111.951
    """
  counts = Counts { roads: 1, points: 2, conflicts: 1 }
  with_tool(() => {
    expect run_on(points, "7 1 2\n", one_cell) == report_of(rows, counts)
  })
}

test "a map may have long coordinates, and names that aren't ASCII" with scenarios {
  map = """
    <osm><straße größe="1"/><node id="1" lat="0" lon="0"/><node id="3" lat="0" lon="1"/>
    <node id="3" lat="0" lon="1.00000004999999999999"/>
    <way id="7" 名="a\u{a0}b"><nd ref="1"/><nd ref="3"/><tag k="highway" v="primary"/></way></osm>
    """
  rows = """
    region     class    segments      metres
    East       (all)           1  111195.080
    East       primary         1  111195.080
    (outside)  (all)           0       0.000
    (total)    (all)           1  111195.080
    (total)    primary         1  111195.080
    """
  counts = Counts { roads: 1, points: 2 }
  with_tool(() => { expect run_on_osm(map, one_cell) == report_of(rows, counts) })
}

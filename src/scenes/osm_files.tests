// What an OpenStreetMap file may have in it, and what's refused.
import server/scenarios { CommandResult }
import ./samples { one_cell }
import ./tool { Counts, report_of, run_on_osm, with_tool }

test "a whole map may be on one line" with scenarios {
  map = """
    \u{feff}<?xml version='1.0'?><!-- <node id="9" lat="0" lon="0"/> -->
    <osm><note>Maps &amp; more</note><extra><node id="8" lat="0" lon="0"/></extra>
    <node lon='1.1' uid='7' user='a > "b"' lat = '0.1' id='1'></node>
    <node id="2" lat="0.2" lon="1.1" /><node id="3" lat="0" lon="0"/>
    <way id='5'><nd ref='1'/><tag v='living&#95;street' k='highway'/>
    <!-- <nd ref='3'/> --><nd ref='2'/><tag k='highway' v='path'/>
    <tag k='name' v='Straße &lt;1&gt;'/></way></osm><!-- end -->
    """
  rows = """
    region     class          segments     metres
    West       (all)                 0      0.000
    East       (all)                 1  11119.508
    East       living_street         1  11119.508
    (outside)  (all)                 0      0.000
    (total)    (all)                 1  11119.508
    (total)    living_street         1  11119.508
    """
  counts = Counts { roads: 1, points: 3, unused: 1 }
  with_tool(() => {
    expect run_on_osm(map.replace("\n", ""), flags: "--summary") == report_of(rows, counts)
  })
}

test "a map may have long coordinates, and names that aren't ASCII" with scenarios {
  map = """
    <osm><straße größe="1"/><node id="1" lat="0" lon="0"/><node id="3" lat="0" lon="1"/>
    <node id="3" lat="0" lon="1.00000004999999999999"/>
    <way id="7" 名="a\u{a0}b"><nd ref="1"/><nd ref="3"/><tag k="highway" v="primary"/></way></osm>
    """
  rows = """
    region     class    segments      metres
    East       (all)           1  111195.080
    East       primary         1  111195.080
    (outside)  (all)           0       0.000
    (total)    (all)           1  111195.080
    (total)    primary         1  111195.080
    """
  counts = Counts { roads: 1, points: 2 }
  with_tool(() => { expect run_on_osm(map, one_cell) == report_of(rows, counts) })
}

test "a name with a no-break space is refused, and no road is measured" with scenarios {
  (line_number, way) = each(
    (2, "<way id='7'><nd ref='1'/><nd\u{a0} ref='2'/>"),
    (3, "\n<way id='7' \u{a0}action='delete'><nd ref='1'/>"),
  )
  map = """
    <osm><node id="1" lat="0" lon="0"/><node id="3" lat="0" lon="1"/>
    {way}<nd ref="3"/><tag k="highway" v="primary"/></way></osm>

    """
  with_tool(() => {
    expect run_on_osm(map, one_cell) == CommandResult {
      exit_code: 1,
      stderr: "roadtotals: map.osm:{line_number}: the XML markup is broken\n",
    }
  })
}

test "a map with a remark is refused" with scenarios {
  map = """
    <osm>
     <node id="1" lat="0.1" lon="0.1"/>
     <remark> runtime error: Query timed out </remark>
    </osm>

    """
  with_tool(() => {
    expect run_on_osm(map) == CommandResult {
      exit_code: 1,
      stderr: "roadtotals: map.osm:3: the map may be incomplete, since it has a remark, "
        + "which Overpass adds when it gives up\n",
    }
  })
}

test "a node after a way is refused" with scenarios {
  map = """
    <osm>
     <node id="1" lat="0.1" lon="0.1"/>
     <way id="10"><nd ref="1"/><nd ref="2"/><tag k="barrier" v="fence"/></way>
     <node id="2" lat="0.1" lon="0.2"/>
    </osm>

    """
  with_tool(() => {
    expect run_on_osm(map) == CommandResult {
      exit_code: 1,
      stderr: "roadtotals: map.osm:4: nodes must come first, before any way or relation\n",
    }
  })
}

test "a second root is refused" with scenarios {
  map = """
    <osm>
     <node id="1" lat="0.1" lon="0.1"/>
     <node id="1" lat="0.2" lon="0.1"/>
    </osm>
    <osm>
     <node id="2" lat="0.1" lon="0.2"/>
    </osm>

    """
  with_tool(() => {
    expect run_on_osm(map) == CommandResult {
      exit_code: 1,
      stdout: "conflict: point 1 stays at 0.1000000 0.1000000, but line 3 has 0.2000000 0.1000000\n",
      stderr: "roadtotals: map.osm:5: expected only spacing and comments after the root\n",
    }
  })
}

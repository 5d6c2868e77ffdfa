// Files that are cut short, or have a byte changed.
import server/scenarios { CommandResult }
import ./samples { sample_map, sample_points, sample_regions, sample_roads }
import ./tool { run_on, run_on_osm, with_tool }

test "a map that's cut short is refused" with scenarios {
  map = """
    <osm>
     <node id="1" lat="0.1" lon="0.1"/>
     <node id="2" lat="0.1" lon="0.2"/>
     <way id="10"><nd ref="1"/><nd ref="2"/><nd ref="3"/><tag k="highway" v="primary"/></way>

    """
  with_tool(() => {
    expect run_on_osm(map) == CommandResult {
      exit_code: 1,
      stdout: "missing: road 10 lacks point 3\n",
      stderr: "roadtotals: map.osm:4: the map is cut short, since the file ends before its root closes\n",
    }
  })
}

test "a map that's cut anywhere gives the faults before the cut, and no totals" with scenarios {
  with_tool(() => {
    expect run_on_osm(sample_map).exit_code == 0
    for size in 0..sample_map.size {
      start = sample_map.bytes[..size]
      var stdout = ""
      if start.contains(`lon="1">`) {
        stdout.add(
          "conflict: point 1 stays at 0.0000000 0.0000000, but line 3 has 0.0000000 1.0000000\n"
        )
      }

      if start.contains("</way>") { stdout.add("missing: road 7 lacks point 9\n") }
      stderr = "roadtotals: map.osm:{max(start.lines().size, 1)}: "
        + "the map is cut short, since the file ends before its root closes\n"
      expect run_on_osm(start) == CommandResult { exit_code: 1, stdout, stderr }
    }
  })
}

fn expect_report_or_refusal(result: CommandResult) {
  expect result.exit_code == if result.stdout.contains("(total)") { 0 } else { 1 }
  expect result.stderr.is_empty() == (result.exit_code == 0)
}

test "damaged input is either reported on or refused" (position: u16, new_byte: u8?)
    with scenarios {
  var files = [copy sample_points.bytes, copy sample_roads.bytes, copy sample_regions.bytes]
  edit file = files[Int(position) % 3]
  index = Int(position) / 3 % file.size
  if new_byte is some(byte) { file[index] = byte } else { file.truncate(index) }
  with_tool(() => expect_report_or_refusal(run_on(files[0], files[1], files[2])))
}

test "a damaged OpenStreetMap file is either reported on or refused" (position: u16, byte: u8?)
    with scenarios {
  var map = copy sample_map.bytes
  index = Int(position) % map.size
  if byte is some(new) { map[index] = new } else { map.remove(index) }
  with_tool(() => expect_report_or_refusal(run_on_osm(map)))
}

// The command line.
import server/scenarios { CommandResult, run_command, write_file }
import ./samples { three_classes, two_cells }
import ./tool { run_on, run_on_osm, with_tool }

test "--osm is a flag like any other, and decides how many files are needed" with scenarios {
  with_tool(() => {
    expected = run_on_osm("<osm><node id='1' lat='0' lon='0'/></osm>", flags: "-s")
    expect expected.exit_code == 0
    expect run_command("--osm --summary map.osm regions") == expected
    expect run_command("map.osm regions -s --osm") == expected
    expect run_command("--osm map.osm regions regions").exit_code == 2
    expect run_command("--osm x regions")
      == CommandResult { exit_code: 2, stderr: "roadtotals: \"x\": no such file or folder\n" }
    for args in ["map.osm regions", "-- --osm regions"] {
      expect run_command(args).stderr.contains("too few arguments for POINTS ROADS REGIONS")
    }
  })
}

test "a bad --only is refused by name, even if the number of files is wrong too" with scenarios {
  (args, message) = each(
    ("--osm --only primary,,residential map.osm regions", "--only needs classes with commas"),
    ("--osm --only (all) map.osm regions", "--only needs classes with commas"),
    ("--osm --only= map.osm regions", "--only needs classes with commas"),
    ("--osm --only map.osm regions", "--only needs classes with commas"),
    ("--osm map.osm regions --only", "--only needs a value"),
    ("--only --osm map.osm regions", "--only needs a value"),
    ("--osm --only primary --only primary map.osm regions", "--only was given twice"),
    ("--osm -s -s --only=, map.osm regions --only=primary", "--only was given twice"),
    ("--only primary points roads regions", "--only needs --osm"),
    ("--only primary map.osm regions", "--only needs --osm"),
  )
  with_tool(() => {
    expect run_on("1 0.5 0.7\n2 0.5 0.9\n", "10 1 2\n", two_cells).exit_code == 0
    expect run_on_osm(three_classes, flags: "--osm -s -s --only=primary").exit_code == 0
    result = run_command(args)
    expect result.exit_code == 2 and result.stdout == "" and result.stderr.contains(message)
  })
}

test "a file that's named --only isn't a second --only" with scenarios {
  with_tool(() => {
    expected = run_on_osm(three_classes, flags: "--only primary")
    write_file("--only", three_classes)
    expect expected.exit_code == 0
    expect run_command("--osm --only primary -- --only regions") == expected
  })
}

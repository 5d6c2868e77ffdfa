// These tests run the real main on a simulated machine.
import server/scenarios { CommandResult, run_command, write_file }

fn with_tool(scene: fn()) { scenarios.run(main, autostart: false, scene) }

fn run_on(points: [u8], roads: [u8] = "", regions: [u8] = "", flags: Str = "") -> CommandResult {
  write_file("points", points)
  write_file("roads", roads)
  write_file("regions", regions)
  run_command("points roads regions {flags}")
}

const sample_points = "# number lat lon\r\n1 0 8\r\n\r\n1 0.0 8.00\r\n1 5 5\n2 0 9\n3 0 10\n4 0 11\n5 0 12\n10 1 1\n6 1 1"

const sample_roads = "70 1 2 3 4\n71 1 9 4 5 8 9\n70 1 2 6\n"
const sample_regions = "West: -1 0, -1 10, 1 10, 1 0\nFar Isle: 50 0, 50 1, 51 1\n"

test "a whole report, with and without its findings" with scenarios {
  findings = """
    conflict: point 1 stays at 0.0000000 8.0000000, but line 5 has 5.0000000 5.0000000
    missing: road 71 lacks points 9 8
    repeat: road 70 is on line 1, so line 3 is skipped
    unused: point 6
    unused: point 10

    """
  summary = """
    region     segments      metres
    West              2  222390.160
    Far Isle          0       0.000
    (outside)         2  222390.160
    (total)           4  444780.320

    roads: 2
    roads with missing points: 1
    repeated roads: 1
    points: 7
    unused points: 2
    conflicting lines: 1
    bytes for road numbers: 32784
    slots for points: 64
    bytes for points: 114704
    bytes per point: 16386.29

    """
  with_tool(() => {
    expect run_on(sample_points, sample_roads, sample_regions)
      == CommandResult { stdout: findings + summary }
    expect run_on(sample_points, sample_roads, sample_regions, flags: "--summary")
      == CommandResult { stdout: summary }
  })
}

test "an empty map has no bytes per point" with scenarios {
  with_tool(() => { expect run_on("").stdout.ends_with("bytes per point: n/a\n") })
}

test "a bad line or a missing file stops the run, with no totals" with scenarios {
  with_tool(() => {
    expect run_on("1 0 0\n\n2 0\n") == CommandResult {
      exit_code: 1,
      stderr: "roadtotals: points:3: expected a point's number, latitude and longitude\n",
    }

    expect run_on("", roads: "7\n") == CommandResult {
      exit_code: 1,
      stderr: "roadtotals: roads:1: expected a road's number, and then the numbers of its points\n",
    }

    expect run_on("", regions: "West\n").stderr
      .starts_with("roadtotals: regions:1: expected a name")
    expect run_command("points roads x")
      == CommandResult { exit_code: 2, stderr: "roadtotals: \"x\": no such file or folder\n" }
  })
}

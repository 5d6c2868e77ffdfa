// These tests run the real main on a simulated machine.
import server/scenarios { CommandResult, run_command, write_file }

fn with_tool(scene: fn()) { scenarios.run(main, autostart: false, scene) }

fn run_on(points: [u8], flags: Str = "") -> CommandResult {
  write_file("points", points)
  run_command("points {flags}")
}

test "a conflict is flagged, and an exact repeat isn't" with scenarios {
  with_tool(() => {
    points = "# number lat lon\r\n1 10 20\r\n\r\n1 10.0 20.00\r\n1 10 21"
    summary = """
      points: 1
      conflicting lines: 1
      slots for points: 64
      bytes for points: 16400
      bytes per point: 16400.00

      """
    conflict = "conflict: point 1 stays at 10.0000000 20.0000000, "
      + "but line 5 has 10.0000000 21.0000000\n"
    expect run_on(points) == CommandResult { stdout: conflict + summary }
    expect run_on(points, flags: "--summary") == CommandResult { stdout: summary }
  })
}

test "an empty map has no bytes per point" with scenarios {
  with_tool(() => { expect run_on("").stdout.ends_with("bytes per point: n/a\n") })
}

test "a bad line or a missing file stops the run, with no totals" with scenarios {
  with_tool(() => {
    expect run_on("1 0 0\n\n2 0\n") == CommandResult {
      exit_code: 1,
      stderr: "roadtotals: points:3: expected a point's number, latitude and longitude\n",
    }

    expect run_command("x")
      == CommandResult { exit_code: 2, stderr: "roadtotals: \"x\": no such file or folder\n" }
  })
}

// The report as a whole. The other tests that run the real main are in scenes/, by subject.
import server/scenarios { CommandResult }
import ./scenes/samples { sample_points, sample_regions, sample_roads }
import ./scenes/tool { run_on, with_tool }

test "a whole report, with and without its findings" with scenarios {
  findings = """
    conflict: point 1 stays at 0.0000000 8.0000000, but line 5 has 5.0000000 5.0000000
    missing: road 71 lacks points 9 8
    repeat: road 70 is on line 1, so line 3 is skipped
    unused: point 6
    unused: point 10

    """
  summary = """
    region     segments      metres
    West              2  222390.160
    Far Isle          0       0.000
    (outside)         2  222390.160
    (total)           4  444780.320

    roads: 2
    roads with missing points: 1
    repeated roads: 1
    points: 7
    unused points: 2
    conflicting lines: 1
    bytes for road numbers: 32784
    slots for points: 64
    bytes for points: 114704
    bytes per point: 16386.29

    """
  with_tool(() => {
    expect run_on(sample_points, sample_roads, sample_regions)
      == CommandResult { stdout: findings + summary }
    expect run_on(sample_points, sample_roads, sample_regions, flags: "--summary")
      == CommandResult { stdout: summary }
  })
}

test "an empty map has no bytes per point" with scenarios {
  with_tool(() => { expect run_on("").stdout.ends_with("bytes per point: n/a\n") })
}

// The report as a whole. The other tests that run the real main are in scenes/, by subject.
import server/scenarios { CommandResult }
import ./scenes/samples { sample_points, sample_regions, sample_roads }
import ./scenes/tool { Counts, report_of, run_on, with_tool }

test "a whole report, with and without its findings" with scenarios {
  findings = """
    conflict: point 1 stays at 0.0000000 8.0000000, but line 5 has 5.0000000 5.0000000
    missing: road 71 lacks points 9 8
    repeat: road 70 is on line 1, so line 3 is skipped
    unused: point 6
    unused: point 10

    """
  summary = """
    region     segments      metres
    West              2  222390.160
    Far Isle          0       0.000
    (outside)         2  222390.160
    (total)           4  444780.320

    roads: 2
    roads with missing points: 1
    repeated roads: 1
    points: 7
    unused points: 2
    conflicting lines: 1
    bytes for road numbers: 32784
    slots for points: 64
    bytes for points: 114704
    bytes per point: 16386.29

    """
  with_tool(() => {
    expect run_on(sample_points, sample_roads, sample_regions)
      == CommandResult { stdout: findings + summary }
    expect run_on(sample_points, sample_roads, sample_regions, flags: "--summary")
      == CommandResult { stdout: summary }
  })
}

test "an empty map has no bytes per point" with scenarios {
  stdout = """
    region     segments  metres
    (outside)         0   0.000
    (total)           0   0.000

    roads: 0
    roads with missing points: 0
    repeated roads: 0
    points: 0
    unused points: 0
    conflicting lines: 0
    bytes for road numbers: 16
    slots for points: 64
    bytes for points: 16
    bytes per point: n/a

    """
  with_tool(() => { expect run_on("") == CommandResult { stdout } })
}

test "regions keep the file's order, but (outside) is last even if it cuts a hole" with scenarios {
  points = "1 0.49 0.5\n2 0.51 0.5\n3 0.2 0.9\n4 0.2 1.1\n5 0.9 1.5\n6 1.1 1.5\n"
    + "7 5.5 5.5\n8 5.53 5.5\n9 0.1 0.1\n10 0.14 0.1\n11 7 7\n"
  roads = "1 1 2\n2 3 4\n3 5 6\n4 7 8 99\n5 9 10\n"
  regions = """
    West: 5 5, 5 6, 6 6, 6 5
    (outside): 0.4 0.4, 0.4 0.6, 0.6 0.6, 0.6 0.4
    West: 0 0, 0 1, 1 1, 1 0
    East: 0 1, 0 2, 1 2, 1 1
    North: 0 0, 0 2, 2 2, 2 0
    """
  rows = """
    region     segments     metres
    West              2   7783.655
    East              1  22238.881
    North             1  22239.016
    (outside)         1   2223.902
    (total)           5  54485.454
    """
  counts = Counts { roads: 5, with_missing_points: 1, points: 11, unused: 1 }
  with_tool(() => {
    expect run_on(points, roads, regions, flags: "-s") == report_of(rows, counts)
  })
}

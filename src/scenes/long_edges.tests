// Outlines near the 180th meridian, and edges that span more than half of the map.
import server/scenarios { CommandResult }
import ./samples { three_roads, two_roads }
import ./tool { Counts, report_of, run_on, with_tool }

// Road 10 is in Fiji, and road 11 in Zimbabwe.
const southern_points = "1 -18 178\n2 -18.01 178\n3 -18 31\n4 -18.02 31\n"

// Road 10 is in Fiji, road 11 in Zimbabwe, and road 12 in Antarctica.
const far_south_points = "1 -18 178\n2 -18.01 178\n3 -18 30\n4 -18.02 30\n5 -80 10\n6 -80.03 10\n"

fn long_edge_refusal(line_number: Int) -> CommandResult {
  CommandResult {
    exit_code: 1,
    stderr: "roadtotals: regions:{line_number}: an edge spans more than 180 degrees of longitude, "
      + "so draw two outlines, one on each side of the 180th meridian, "
      + "or add a corner if the long edge is meant\n",
  }
}

test "an outline across the 180th meridian is refused" with scenarios {
  (line_number, regions) = each(
    (1, "Fiji: -20 177, -20 -178, -15 -178, -15 177\n"),
    (2, "Fiji: -20 177, -20 180, -15 180, -15 177\nFiji: -20 180, -20 -178, -15 -178, -15 180\n"),
    (3, "# Only the closing edge.\nHere: 0 0, 0 1, 1 1\n(outside): 0 -90, 40 0, 0 90.0000001\n"),
  )
  with_tool(() => {
    expect run_on(southern_points, two_roads, regions) == long_edge_refusal(line_number)
  })
}

test "an outline that jumps between 180 and -180 is refused" with scenarios {
  fiji = "Fiji: -19 177, -19 180, -19 -180, -19 -178, -16 -178, -16 -180, -16 180, -16 177"
  (line_number, regions) = each(
    (2, "West: -1 -3, -1 -2, 1 -2, 1 -3\n{fiji}\n"),
    (1, "Antarctica: -60 -180, -60 -90, -60 0, -60 90, -60 180\n"),
  )
  with_tool(() => {
    expect run_on(far_south_points, three_roads, regions) == long_edge_refusal(line_number)
  })
}

// The box reaches from 177 east to -178, and may have corners on the meridian, written either way.
// One from pole to pole is left out, since the rule takes its edges along the poles as meant.
test "a box across the 180th meridian never gets a road on the far side of the globe" (
  south: List<Bool>,
  north: List<Bool>,
) with scenarios {
  (bottom, top) = each((-19, -16), (-90, -16), (-19, 90))
  corners = ["{bottom} 177"]
    + south.map(is_east => "{bottom} {if is_east { 180 } else { -180 }}")
    + ["{bottom} -178", "{top} -178"]
    + north.map(is_east => "{top} {if is_east { 180 } else { -180 }}")
    + ["{top} 177"]
  with_tool(() => {
    result = run_on(far_south_points, "11 3 4\n", "Fiji: {corners.join(", ")}")
    expect result == long_edge_refusal(1) or result.stdout.contains("(outside)         1")
  })
}

test "a region in two outlines gets a road that crosses the 180th meridian" with scenarios {
  points = southern_points + "5 -17 179.99\n6 -17 -179.97\n"
  regions = """
    Fiji: -20 177, -20 180, -15 180, -15 177
    Fiji: -20 -180, -20 -178, -15 -178, -15 -180
    """
  rows = """
    region     segments    metres
    Fiji              2  5365.406
    (outside)         1  2223.902
    (total)           3  7589.308
    """
  with_tool(() => {
    expect run_on(points, three_roads, regions) == report_of(rows, Counts { roads: 3, points: 6 })
  })
}

test "an outline may span half of the map, or all of it" with scenarios {
  regions = """
    Half: -30 -90, -30 90.00000004, 30 90, 30 -90
    World: -90 -180, -90 180, 90 180, 90 -180
    """
  rows = """
    region     segments    metres
    Half              1  2223.902
    World             1  1111.951
    (outside)         0     0.000
    (total)           2  3335.853
    """
  counts = Counts { roads: 2, points: 4 }
  with_tool(() => {
    expect run_on(southern_points, two_roads, regions) == report_of(rows, counts)
  })
}

test "an edge may cross the whole map along a pole, or in a band" with scenarios {
  regions = """
    Antarctica: -70 -180, -65 -60, -68 60, -70 180, -89.99999996 180, -90 -180
    Fiji: -19 177, -19 180, -16 180, -16 177
    Tropics: -23 -180, -23 180, 23 179.99999996, 23 -180
    World: -90 -180, -90 180, 90 180, 90 -180
    """
  rows = """
    region      segments    metres
    Antarctica         1  3335.852
    Fiji               1  1111.951
    Tropics            1  2223.902
    World              0     0.000
    (outside)          0     0.000
    (total)            3  6671.705
    """
  with_tool(() => {
    expect run_on(far_south_points, three_roads, regions)
      == report_of(rows, Counts { roads: 3, points: 6 })
  })
}

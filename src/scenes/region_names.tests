// A region's name: which spellings are one region, and which names are refused.
import server/scenarios { CommandResult }
import ./samples { Degrees, foreign_cells, three_roads, two_roads }
import ./tool { Counts, report_of, run_on, with_tool }

// The second outline holds the only segment.
fn run_with_names(first: Str, second: Str) -> CommandResult {
  run_on("1 0 0\n2 0 1\n", "7 1 2\n", "{first}: 5 5, 5 6, 6 6\n{second}: -1 0, -1 2, 2 0\n")
}

test "a name is one region, however an editor has encoded it" with scenarios {
  name = each("K\u{f6}ln", "(outside)")
  spelling = each(
    name.replace("\u{f6}", "o\u{308}"),
    "{name}\u{a0}",
    "\u{3000}{name}",
    "\u{feff}{name}",
    "{name}\u{200e} ",
  )
  with_tool(() => {
    expect run_with_names(name, spelling) == run_with_names(name, name)
  })
}

test "a region can't pass for the total" with scenarios {
  with_tool(() => {
    expect run_with_names("(total)", "West") == CommandResult {
      exit_code: 1,
      stderr: "roadtotals: regions:1: a region can't be named (total)\n",
    }
  })
}

fn row_names(stdout: Str) -> List<Text> {
  rows = stdout.cut_text("\n\n").0.lines()
  rows[1..].map(row => "{row.cut_text("  ").0}")
}

// The names come from the report itself, so this covers any row that it gains.
test "no two rows have the same name" with scenarios {
  with_tool(() => {
    names = row_names(run_with_names("West", "East").stdout)
    for first in names {
      for second in names {
        result = run_with_names(first, "\u{a0}{second} ")
        if result.exit_code == 1 { continue }
        shown = row_names(result.stdout)
        expect shown == Set.of(shown).keys()
      }
    }
  })
}

// Roads 10 and 11 are in two cells of one degree, side by side.
const cell_points = "1 0.5 0.5\n2 0.51 0.5\n3 0.5 1.5\n4 0.52 1.5\n"

test "names are lined up by their width on a terminal" with scenarios {
  rows = """
    region          segments    metres
    東京都千代田区         1  1111.951
    Köln                   2  5559.754
    (outside)              0     0.000
    (total)                3  6671.705
    """
  with_tool(() => {
    expect run_on(cell_points + "5 0.5 2.5\n6 0.53 2.5\n", three_roads, foreign_cells)
      == report_of(rows, Counts { roads: 3, points: 6 })
  })
}

test "a name may have colons, commas and numbers" with scenarios {
  regions = """
    DE:BY: 0 0, 0 1, 1 1, 1 0
    Ward 3: North, upper: 0 1, 0 2, 1 2, 1 1
    Zone: 1 2: 0 2, 0 3, 1 3, 1 2
    """
  rows = """
    region                segments    metres
    DE:BY                        1  1111.951
    Ward 3: North, upper         1  2223.902
    Zone: 1 2                    1  3335.852
    (outside)                    0     0.000
    (total)                      3  6671.705
    """
  with_tool(() => {
    expect run_on(cell_points + "5 0.5 2.5\n6 0.53 2.5\n", three_roads, regions)
      == report_of(rows, Counts { roads: 3, points: 6 })
  })
}

test "two region lines that are run together are refused" with scenarios {
  (line_number, regions) = each(
    (1, "West: 0 0, 0 1, 1 1, 1 0East: 0 1, 0 2, 1 2, 1 1\n"),
    (2, "North: 1 0, 1 2, 2 1\nDE:BY:0 0,0 1,1 1,1 0DE:BW:0 1,0 2,1 2,1 1\n"),
  )
  with_tool(() => {
    expect run_on(cell_points, two_roads, regions) == CommandResult {
      exit_code: 1,
      stderr: "roadtotals: regions:{line_number}: "
        + "two lines seem to be run together, since the region's name has a corner in it\n",
    }
  })
}

table RegionName | text: Str {
  plain          | "West"
  hole           | "(outside)"
  digits         | "12"
  with_colon     | "DE:BY"
  with_comma     | "Ward 3: North, upper"
  with_numbers   | "Zone: 1 2"
  with_mark      | "\u{feff}Köln"
}

type Corner = (Degrees, Degrees)
data RegionLine { name: RegionName, first: [Corner; 3], more: List<Corner>, is_spaced: Bool }

fn RegionLine.text(self) -> Text {
  gap = if @is_spaced { " \t" } else { "" }
  corners = (@first.list() + @more).map(((y, x)) => "{gap}{y}.5 {x}{gap}")
  "{@name.text}{gap}:{corners.join(",")}"
}

test "no region is lost for want of a line end" (
  earlier: List<(RegionLine, Bool)>,
  last: RegionLine,
) with scenarios {
  rows = earlier.map(((line, has_end)) => line.text() + if has_end { "\n" } else { "" })
  with_tool(() => {
    result = run_on(cell_points, two_roads, rows.join("") + last.text())
    if earlier.find_where(((_, has_end)) => not has_end) is some(joined) {
      expect result.exit_code == 1 and result.stdout == ""
      expect result.stderr.starts_with("roadtotals: regions:{joined + 1}: two lines seem")
    } else {
      expect result.exit_code == 0
    }
  })
}

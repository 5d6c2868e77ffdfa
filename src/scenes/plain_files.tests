// The lines of plain files: bad ones, their ends, and comments.
import server/scenarios { CommandResult, run_command, write_file }
import ./samples { one_cell, sample_points, sample_regions, sample_roads, two_cells }
import ./tool { Counts, report_of, run_on, with_tool }
import ../lines

test "a bad line or a missing file stops the run, with no totals" with scenarios {
  with_tool(() => {
    expect run_on("1 0 0\n\n2 0\n") == CommandResult {
      exit_code: 1,
      stderr: "roadtotals: points:3: expected a point's number, latitude and longitude\n",
    }

    expect run_on("", roads: "7\n") == CommandResult {
      exit_code: 1,
      stderr: "roadtotals: roads:1: expected a road's number, and then the numbers of its points\n",
    }

    expect run_on("", regions: "West\n").stderr
      .starts_with("roadtotals: regions:1: expected a name")
    expect run_command("points roads x")
      == CommandResult { exit_code: 2, stderr: "roadtotals: \"x\": no such file or folder\n" }
  })
}

test "a missing file of roads stops the run, though the points were read" with scenarios {
  with_tool(() => {
    write_file("points", "1 0.5 0.5\n2 0.51 0.5\n")
    write_file("regions", two_cells)
    expect run_command("points absent regions")
      == CommandResult { exit_code: 2, stderr: "roadtotals: \"absent\": no such file or folder\n" }
  })
}

test "the faults before a bad line are listed, but no unused points" with scenarios {
  points = "1 0.5 0.5\n2 0.51 0.5\n1 0.6 0.5\n3 0 0\n"
  stdout = """
    conflict: point 1 stays at 0.5000000 0.5000000, but line 3 has 0.6000000 0.5000000
    missing: road 10 lacks point 99
    repeat: road 10 is on line 1, so line 2 is skipped

    """
  stderr = "roadtotals: roads:3: a number has to be a whole one that fits in 64 bits\n"
  with_tool(() => {
    expect run_on(points, "10 1 2 99\n10 1 2\n11 1 two\n12 2 98\n", two_cells)
      == CommandResult { exit_code: 1, stdout, stderr }
  })
}

test "a carriage return doesn't join two roads into one" with scenarios {
  with_tool(() => {
    expect run_on("1 0 0\n2 0 1\n3 0 50\n4 0 51\n", roads: "1 1 2\r2 3 4\r") == CommandResult {
      exit_code: 1,
      stderr: "roadtotals: roads:1: expected a line feed after the carriage return\n",
    }
  })
}

table LineEnd | text: Str {
  lf          | "\n"
  cr_lf       | "\r\n"
  cr_cr_lf    | "\r\r\n"
  lf_cr       | "\n\r"
  cr          | "\r"
}

test "lines may end in any way that has an LF, and are refused if they don't" (
  ends: (LineEnd, List<LineEnd>),
  has_heading: Bool,
) with scenarios {
  cycle = [ends.0] + ends.1
  var files: List<Text> = [sample_points, sample_roads, sample_regions]
  which = each(0..3)
  var rows: List<Text> = if has_heading { ["# heading"] } else { [] }
  for line in files[which].lines() {
    if not lines.is_blank_or_comment(line) { rows.push(line) }
  }

  with_tool(() => {
    files[which] = rows.join("\n")
    expected = run_on(files[0], files[1], files[2])
    files[which] = List.filled_by(rows.size, i => rows[i] + cycle[i % cycle.size].text).join("")
    result = run_on(files[0], files[1], files[2])
    if cycle.first_items(rows.size - 1).has(:cr) {
      expect result.exit_code == 1 and not result.stdout.contains("(total)")
    } else {
      expect result == expected
    }
  })
}

test "an outline that's commented out after an invisible mark takes no roads" with scenarios {
  points = "1 0 0\n\u{feff}# 2 5 5\n\u{200b}\u{a0}\n2 0 1\n2 0 2\n"
  regions = """
    \u{feff}West: -1 -3, -1 -2, 1 -2, 1 -3
    \u{feff}# East: -1 0, -1 2, 1 2, 1 0
     \u{a0}\u{200b}# East: -1 0, -1 2, 1 2, 1 0
    {one_cell}
    """
  rows = """
    conflict: point 2 stays at 0.0000000 1.0000000, but line 5 has 0.0000000 2.0000000
    region     segments      metres
    West              0       0.000
    East              1  111195.080
    (outside)         0       0.000
    (total)           1  111195.080
    """
  counts = Counts { roads: 1, points: 2, conflicts: 1 }
  with_tool(() => {
    expect run_on(points, "\u{a0}# 7 1 9\n7 1 2\n", regions) == report_of(rows, counts)
  })
}

table Unseen      | text: Str {
  space           | " "
  vertical_tab    | "\u{b}"
  carriage_return | "\r"
  no_break_space  | "\u{a0}"
  soft_hyphen     | "\u{ad}"
  zero_width      | "\u{200b}"
  wide_space      | "\u{3000}"
  byte_order_mark | "\u{feff}"
  language_tag    | "\u{e0001}"
}

test "a line that's commented out or can't be seen changes nothing, in any file" (
  marks: List<Unseen>,
  place: u8,
) with scenarios {
  (which, line) = each((0, "9 0 9"), (1, "72 1 2"), (2, "All: -1 0, -1 20, 1 20, 1 0"))
  rest: List<u8> = each([], concat(["#", line]), concat(["# ", [0xff], line]))
  var files = [copy sample_points.bytes, copy sample_roads.bytes, copy sample_regions.bytes]
  var rows = files[which].split('\n').map(row => copy row)
  at = Int(place) % rows.size
  rows.insert(at, [])
  with_tool(() => {
    files[which] = rows.join("\n")
    expected = run_on(files[0], files[1], files[2])
    rows[at] = concat([marks.map(mark => mark.text).join(""), rest])
    files[which] = rows.join("\n")
    expect expected.exit_code == 0 and run_on(files[0], files[1], files[2]) == expected
  })
}

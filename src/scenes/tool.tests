// Runs the real main on a simulated machine, and says what a run should print.
import server/scenarios { CommandResult, run_command, write_file }
import ../main
import ./samples { two_cells }

pub fn with_tool(scene: fn()) { scenarios.run(main.main, autostart: false, scene) }

pub fn run_on(
  points: [u8],
  roads: [u8] = "",
  regions: [u8] = "",
  flags: Str = "",
) -> CommandResult {
  write_file("points", points)
  write_file("roads", roads)
  write_file("regions", regions)
  run_command("points roads regions {flags}")
}

pub fn run_on_osm(map: [u8], regions: [u8] = two_cells, flags: Str = "") -> CommandResult {
  write_file("map.osm", map)
  write_file("regions", regions)
  run_command("{flags} --osm map.osm regions")
}

// The counts below a report's table.
pub data Counts {
  roads: Int,
  passed_over: Int? = none,  // Only --only gives this line.
  with_missing_points: Int = 0,
  repeats: Int = 0,
  points: Int,
  unused: Int = 0,
  conflicts: Int = 0,
}

// All that a run on a small map gives. `rows` has its findings and its table.
pub fn report_of(rows: Str, counts: Counts) -> CommandResult {
  passed_over = counts.passed_over.map(count => "\nroads passed over: {count}") else ""
  point_bytes = small_table_bytes(counts.points)
  stdout = """
    {rows}

    roads: {counts.roads}{passed_over}
    roads with missing points: {counts.with_missing_points}
    repeated roads: {counts.repeats}
    points: {counts.points}
    unused points: {counts.unused}
    conflicting lines: {counts.conflicts}
    bytes for road numbers: {small_table_bytes(counts.roads + (counts.passed_over else 0))}
    slots for points: 64
    bytes for points: {point_bytes}
    bytes per point: {(F64(point_bytes) / F64(counts.points)).to_fixed(2)}

    """
  CommandResult { stdout }
}

// Until a table first doubles it has one group, whose array takes a page for each length it's had.
fn small_table_bytes(entries: Int) -> Int { 16 + 16_384 * entries }

pub fn unpadded_lines(stdout: Str) -> List<Text> {
  stdout.lines().map(line => line.words().list().join(" "))
}

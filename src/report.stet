// The wording of everything that goes to standard output.
import unicode
import ./shapes { total_name }
import ./survey { Finding, Summary }
import ./totals { Total }

pub fn finding_line(finding: Finding) -> Text {
  match finding {
    :conflict(line_number, point, kept) => {
      "conflict: point {point.number} stays at {kept.degrees()}, "
        + "but line {line_number} has {point.position.degrees()}\n"
    }
    :repeat(line_number, road, first_line_number) => {
      "repeat: road {road} is on line {first_line_number}, so line {line_number} is skipped\n"
    }
    :missing(road, points) => {
      noun = if points.size == 1 { "point" } else { "points" }
      "missing: road {road} lacks {noun} {points.map(number => "{number}").join(" ")}\n"
    }
    :unused(point) => "unused: point {point}\n"
  }
}

pub fn summary_lines(summary: Summary) -> Text {
  """
    {region_table(summary)}
    roads: {summary.counts.roads}
    roads with missing points: {summary.counts.broken_roads}
    repeated roads: {summary.counts.repeated_roads}
    points: {summary.points}
    unused points: {summary.counts.unused_points}
    conflicting lines: {summary.counts.conflicts}
    bytes for road numbers: {summary.road_bytes}
    slots for points: {summary.slots}
    bytes for points: {summary.point_bytes}
    bytes per point: {bytes_per_point(summary)}

    """
}

// The row for (outside), which is the first region, goes below the named ones.
fn region_table(summary: Summary) -> Text {
  var rows: List<List<Text>> = [["region", "segments", "metres"]]
  for (name, total) in summary.by_region { rows.push(row(name, total)) }
  rows[1..].rotate_left(1)
  rows.push(row(total_name, summary.overall))
  unicode.format_table(rows, [:left, :right, :right])
}

fn row(name: Str, total: Total) -> List<Text> {
  [name, "{total.segments}", "{total.mm / 1000}.{Int(total.mm % 1000).zero_pad(3)}"]
}

fn bytes_per_point(summary: Summary) -> Text {
  if summary.points == 0 { return "n/a" }
  (F64(summary.point_bytes) / F64(summary.points)).to_fixed(2)
}

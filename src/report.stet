// The wording of everything that goes to standard output.
import unicode
import ./classes { ClassesByRegion }
import ./shapes { total_name }
import ./survey { Finding, Summary }
import ./totals { Total }

const all_classes = "(all)"

pub fn finding_line(finding: Finding) -> Text {
  match finding {
    :conflict(line_number, point, kept) => {
      "conflict: point {point.number} stays at {kept.degrees()}, "
        + "but line {line_number} has {point.position.degrees()}\n"
    }
    :repeat(line_number, road, first_line_number) => {
      "repeat: road {road} is on line {first_line_number}, so line {line_number} is skipped\n"
    }
    :missing(road, points) => {
      noun = if points.size == 1 { "point" } else { "points" }
      "missing: road {road} lacks {noun} {points.map(number => "{number}").join(" ")}\n"
    }
    :unused(point) => "unused: point {point}\n"
  }
}

pub fn print_summary<E>(summary: Summary, has_classes: Bool, print: fn([u8]) fails E) {
  if has_classes { print_class_table(summary, print) } else { print(region_table(summary)) }
  print(count_lines(summary))
}

fn count_lines(summary: Summary) -> Text {
  var text = "\nroads: {summary.counts.roads}\n"
  if summary.only is not none {
    text.add("roads passed over: {summary.counts.passed_over_roads}\n")
  }

  text + """
    roads with missing points: {summary.counts.broken_roads}
    repeated roads: {summary.counts.repeated_roads}
    points: {summary.points}
    unused points: {summary.counts.unused_points}
    conflicting lines: {summary.counts.conflicts}
    bytes for road numbers: {summary.road_bytes}
    slots for points: {summary.slots}
    bytes for points: {summary.point_bytes}
    bytes per point: {bytes_per_point(summary)}

    """
}

// The row for (outside), which is the first region, goes below the named ones.
fn region_table(summary: Summary) -> Text {
  var rows: List<List<Text>> = [["region", "segments", "metres"]]
  for (name, total) in summary.by_region { rows.push(row(name, total)) }
  rows[1..].rotate_left(1)
  rows.push(row(total_name, summary.overall))
  unicode.format_table(rows, [:left, :right, :right])
}

fn row(name: Str, total: Total) -> List<Text> { [name, "{total.segments}", metres(total)] }

fn metres(total: Total) -> Text { "{total.mm / 1000}.{Int(total.mm % 1000).zero_pad(3)}" }

// This table can have dozens of rows for each region, so each is printed as soon as it's made.
fn print_class_table<E>(summary: Summary, print: fn([u8]) fails E) {
  var widths = [0; 4]
  each_class_row(summary, cells => {
    for i, cell in cells { widths[i] = max(widths[i], unicode.display_width(cell)) }
  })

  each_class_row(summary, cells => {
    print("{unicode.pad_end(cells[0], widths[0])}  {cells[1].pad_end(widths[1])}  ")
    print("{cells[2].pad_start(widths[2])}  {cells[3].pad_start(widths[3])}\n")
  })
}

fn each_class_row<E>(summary: Summary, handle: fn([Text; 4]) fails E) {
  classes = summary.by_class.overall
  by_region = ClassesByRegion.new(summary.by_class, summary.by_region.size)

  handle(["region", "class", "segments", "metres"])
  for place in 1..=summary.by_region.size {
    region = place % summary.by_region.size  // This puts (outside) last.
    name = shown_name(summary.by_region[region].0)
    handle(class_row(name, all_classes, summary.by_region[region].1))
    for (class, total) in by_region.sorted_in(region) { handle(class_row(name, class, total)) }
  }

  handle(class_row(total_name, all_classes, summary.overall))

  // A listed class has a row here even with no segments, so that a misspelt one stands out.
  for class in (summary.only?.keys() else classes.keys()).sorted() {
    handle(class_row(total_name, class, classes.get(class) else Total {}))
  }
}

fn class_row(region: Str, class: Str, total: Total) -> [Text; 4] {
  [region, class, "{total.segments}", metres(total)]
}

// The name as the other table has it, without the characters that could upset a terminal.
fn shown_name(name: Str) -> Text { unicode.format_table([[name]], []).trim_suffix("\n") }

fn bytes_per_point(summary: Summary) -> Text {
  if summary.points == 0 { return "n/a" }
  (F64(summary.point_bytes) / F64(summary.points)).to_fixed(2)
}

// The wording of everything that goes to standard output.
import ./classes { ClassesByRegion }
import ./columns { Columns }
import ./regions { outside }
import ./shapes { total_name }
import ./survey { Finding, Summary }
import ./totals { Total }

const headings: [Str; 4] = ["region", "class", "segments", "metres"]
const all_classes = "(all)"

pub fn finding_line(finding: Finding) -> Text {
  match finding {
    :conflict(line_number, point, kept) => {
      "conflict: point {point.number} stays at {kept.degrees()}, "
        + "but line {line_number} has {point.position.degrees()}\n"
    }
    :repeat(line_number, road, first_line_number) => {
      "repeat: road {road} is on line {first_line_number}, so line {line_number} is skipped\n"
    }
    :missing(road, points) => {
      noun = if points.size == 1 { "point" } else { "points" }
      "missing: road {road} lacks {noun} {points.map(number => "{number}").join(" ")}\n"
    }
    :unused(point) => "unused: point {point}\n"
  }
}

pub fn print_summary<E>(summary: Summary, has_classes: Bool, print: fn([u8]) fails E) {
  print_table(summary, has_classes, print)
  print(count_lines(summary))
}

fn count_lines(summary: Summary) -> Text {
  var text = "\nroads: {summary.counts.roads}\n"
  if summary.only is not none {
    text.add("roads passed over: {summary.counts.passed_over_roads}\n")
  }

  text + """
    roads with missing points: {summary.counts.roads_with_missing_points}
    repeated roads: {summary.counts.repeated_roads}
    points: {summary.points}
    unused points: {summary.counts.unused_points}
    conflicting lines: {summary.counts.conflicts}
    bytes for road numbers: {summary.road_bytes}
    slots for points: {summary.slots}
    bytes for points: {summary.point_bytes}
    bytes per point: {bytes_per_point(summary)}

    """
}

// There can be dozens of rows for each region, so they aren't kept. They're made once to be
// measured, and again to be printed. Plain files have no classes, so they get just the (all) rows.
fn print_table<E>(summary: Summary, has_classes: Bool, print: fn([u8]) fails E) {
  var layout = Columns.new([:left, if has_classes { :left } else { :hidden }, :right, :right])
  layout.widen_for(headings)
  each_row(summary, (region, class, _) => layout.widen_for([region, class]))

  // No figure is wider than the sum of them all.
  layout.widen_for(["", "", "{summary.overall.segments}", metres(summary.overall)])

  print(layout.line(headings))
  each_row(summary, (region, class, total) => {
    print(layout.line([region, class, "{total.segments}", metres(total)]))
  })
}

// Calls `handle` with each row's region, class and total, in the table's order.
fn each_row<E>(summary: Summary, handle: fn(Str, Str, Total) fails E) {
  classes = ClassesByRegion.new(summary.by_class, summary.by_region.size)
  for region in 0..summary.by_region.size {
    if region != outside { each_region_row(summary, classes, region, handle) }
  }

  each_region_row(summary, classes, outside, handle)
  each_total_row(summary, handle)
}

fn each_region_row<E>(
  summary: Summary,
  classes: ClassesByRegion,
  region: Size,
  handle: fn(Str, Str, Total) fails E,
) {
  (given_name, all) = summary.by_region[region]
  name = columns.safe_cell(given_name)
  handle(name, all_classes, all)
  for (class, total) in classes.sorted_in(region) { handle(name, class, total) }
}

fn each_total_row<E>(summary: Summary, handle: fn(Str, Str, Total) fails E) {
  handle(total_name, all_classes, summary.overall)

  // A listed class has a row here even with no segments, so that a misspelt one stands out.
  classes = summary.by_class.overall
  for class in (summary.only?.keys() else classes.keys()).sorted() {
    handle(total_name, class, classes.get(class) else Total {})
  }
}

fn metres(total: Total) -> Text { "{total.mm / 1000}.{Int(total.mm % 1000).zero_pad(3)}" }

fn bytes_per_point(summary: Summary) -> Text {
  if summary.points == 0 { return "n/a" }
  (F64(summary.point_bytes) / F64(summary.points)).to_fixed(2)
}

import ./features { PointOnLine, Road }
import ./lines
import ./regions { Regions }
import ./survey { Survey }

// Point n is on the equator at n degrees east, and region i reaches from 2i to 2i + 2.
fn summary_of(names: [Text], roads: [(Text, List<Int>)], only: Set<Text>? = none) -> Summary {
  outlines = List.filled_by(names.size, i => {
    lines.parse_outline("{names[i]}: -1 {2 * i}, -1 {2 * i + 2}, 1 {2 * i + 2}, 1 {2 * i}")
  })

  var survey = Survey.new(Regions.new(outlines), only)
  batch =
    List.filled_by(10, n => PointOnLine { line_number: n, point: lines.parse_point("{n} 0 {n}") })
  survey.add_points(batch, _ => {})
  for number, (class, points) in roads { _ = survey.add_road(1, Road { number, points, class }) }
  survey.finish(_ => {})
}

fn table_of(summary: Summary, has_classes: Bool) -> Text {
  var printed = List<u8>()
  print_table(summary, has_classes, piece => printed.extend(piece))
  printed.utf8_lossy()
}

test "a region has a row for each class with a segment there, in byte order" {
  roads: List<(Text, List<Int>)> = [
    ("path", [1, 2, 3]),
    ("_", [0, 1]),
    ("Z", [1, 1]),
    ("has_no_segment", [1, 99, 2]),
    ("(other)", [8, 9]),
    ("path", [0, 1]),
  ]
  expect table_of(summary_of(["West", "East", "Empty"], roads), has_classes: true) == """
    region     class    segments      metres
    West       (all)           4  333585.240
    West       Z               1       0.000
    West       _               1  111195.080
    West       path            2  222390.160
    East       (all)           1  111195.080
    East       path            1  111195.080
    Empty      (all)           0       0.000
    (outside)  (all)           1  111195.080
    (outside)  (other)         1  111195.080
    (total)    (all)           6  555975.400
    (total)    (other)         1  111195.080
    (total)    Z               1       0.000
    (total)    _               1  111195.080
    (total)    path            3  333585.240

    """
}

test "every listed class has a row under (total), and elsewhere only if it has a segment" {
  roads: List<(Text, List<Int>)> = [("path", [0, 1]), ("steps", [1, 2]), ("has_no_segment", [1])]
  summary = summary_of(["West"], roads, Set.of<Text>(["path", "has_no_segment", "Z", "(other)"]))
  expect table_of(summary, has_classes: true) == """
    region     class           segments      metres
    West       (all)                  1  111195.080
    West       path                   1  111195.080
    (outside)  (all)                  0       0.000
    (total)    (all)                  1  111195.080
    (total)    (other)                0       0.000
    (total)    Z                      0       0.000
    (total)    has_no_segment         0       0.000
    (total)    path                   1  111195.080

    """
  expect count_lines(summary).starts_with("\nroads: 2\nroads passed over: 1\nroads with missing")
}

test "both tables show and pad a region's name in the same way" {
  name = each("\u{6771}\u{4eac}", "a\u{1b}[2J\tb", "a\u{200e}b\u{202e}c", "\u{1f1eb}\u{1f1ef}")
  summary = summary_of([name, name.repeat(each(2, 5))], [])
  plain = table_of(summary, has_classes: false)
    .lines()[1..]
    .map(line => line.trim_suffix("       0   0.000"))
  expect table_of(summary, has_classes: true).lines()[1..].map(line => line.cut_text("(all)").0)
    == plain
}

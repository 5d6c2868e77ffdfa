// Which outlines are refused. scenes/long_edges.tests has whole runs.
import ./lines { parse_outline }

// Only the edge from `west` to `east` can be too long. It comes at each place, and runs both ways.
fn each_triangle(west: Str, east: Str, latitudes: (Str, Str) = ("0", "0")) -> Text {
  var corners: List<Text> = ["{latitudes.0} {west}", "{latitudes.1} {east}", "40 0"]
  if each(false, true) { corners.reverse() }
  start = each(0..3)
  "a: {(corners[start..] + corners[..start]).join(", ")}"
}

test "an edge may span 180 degrees after rounding" {
  (west, east) = each(("-90", "90"), ("-90", "90.00000004"), ("-180", "0"))
  expect parse_outline(each_triangle(west, east)) succeeds
}

test "an edge may span the whole map if both ends are at the same pole after rounding" {
  (west, east) = each(("-180", "180"), ("-179.99999995", "180.00000004"))
  at_pole = each(("90", "90"), ("-90", "-89.99999995"))
  expect parse_outline(each_triangle(west, east, at_pole)) succeeds
}

test "an edge may not span the whole map anywhere else" {
  (west, east) = each(("-180", "180"), ("-179.99999995", "180.00000004"))
  elsewhere = each(("0", "0"), ("90", "-90"), ("90", "89.99999994"), ("-89.9999999", "-89.9999999"))
  expect parse_outline(each_triangle(west, east, elsewhere)) fails :long_edge
}

test "a band has every corner at -180 or 180" {
  expect parse_outline("a: 0 -180, 5 180, 9 179.99999995") succeeds
  expect parse_outline("a: 0 -180, 5 180, 7 179.9999999, 9 180") fails :long_edge
}

test "an edge may span nothing between half the map and all of it, even at a pole" {
  (west, east) = each(
    ("-90", "90.00000005"),
    ("-180", "0.0000001"),
    ("-180", "179.9999999"),
    ("-179.9999999", "180"),
  )
  expect parse_outline(each_triangle(west, east, each(("0", "0"), ("90", "90")))) fails :long_edge
}

test "a point's line reads back" (point: Point, gap: Bool) {
  space = if gap { " \t " } else { " " }
  expect parse_point("{point.number}{space}{point.position.degrees()}{space}") == point
}

test "a bad point is refused" {
  expect parse_point(each("1", "1 2", "1 2 3 4")) fails :bad_point
  expect parse_point(each("x 2 3", "1.5 2 3", "9223372036854775808 2 3")) fails :bad_number
  expect parse_point(each("1 91 3", "1 2 181", "1 north 3")) fails :bad_position
}

test "blank lines and comments are recognized" {
  expect is_blank_or_comment(each("", " \t", "# 1 2 3", "  #"))
  expect not is_blank_or_comment("1 2 3 # not a comment")
}

test "an outline's line reads back" (first: [Position; 3], more: List<Position>) {
  corners = first.list() + more
  line = " Zone 2: Köln : {corners.map(corner => corner.degrees()).join(", ")}"
  expect parse_outline(line) == Outline { name: "Zone 2: Köln", corners }
}

test "a bad outline is refused" {
  expect parse_outline(
    each("a", ": 0 0, 0 1, 1 1", "a: 0 0, 1 1", "a: 0 0, 0 1, 1", "a: 0 0 0 1 1 1")
  ) fails :bad_outline
  expect parse_outline("a: 0 0, 0 1, 91 1") fails :bad_position
  expect parse_outline(concat([[0xff], ": 0 0, 0 1, 1 1"])) fails :bad_name
}

test "a road's line is read, or refused" {
  expect parse_road(" 900\t17 -18  17 ") == Road { number: 900, points: [17, -18, 17] }
  expect parse_road(each("", "900")) fails :bad_road
  expect parse_road(each("A1 17 18", "900 17,18")) fails :bad_number
}

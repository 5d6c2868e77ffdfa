test "a point's line reads back" (point: Point, gap: Bool) {
  space = if gap { " \t " } else { " " }
  expect parse_point("{point.number}{space}{point.position.degrees()}{space}") == point
}

test "a bad point is refused" {
  expect parse_point(each("1", "1 2", "1 2 3 4")) fails :bad_point
  expect parse_point(each("x 2 3", "1.5 2 3", "9223372036854775808 2 3")) fails :bad_number
  expect parse_point(each("1 91 3", "1 2 181", "1 north 3")) fails :bad_position
}

test "blank lines and comments are recognized" {
  expect is_blank_or_comment(each("", " \t", "# 1 2 3", "  #"))
  expect not is_blank_or_comment("1 2 3 # not a comment")
}

test "an outline's line reads back" (first: [Position; 3], more: List<Position>) {
  corners = first.list() + more
  line = " Zone 2: Köln : {corners.map(corner => corner.degrees()).join(", ")}"
  expect parse_outline(line) == Outline { name: "Zone 2: Köln", corners }
}

test "a bad outline is refused" {
  expect parse_outline(
    each("a", ": 0 0, 0 1, 1 1", "a: 0 0, 1 1", "a: 0 0, 0 1, 1", "a: 0 0 0 1 1 1")
  ) fails :bad_outline
  expect parse_outline("a: 0 0, 0 1, 91 1") fails :bad_position
  expect parse_outline(concat([[0xff], ": 0 0, 0 1, 1 1"])) fails :bad_name
}

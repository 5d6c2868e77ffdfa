test "a point's line reads back" (number: Int, position: Position, gap: Bool) {
  point = Point { number, position }
  space = if gap { " \t " } else { " " }
  expect parse_point("{point.number}{space}{point.position.degrees()}{space}") == point
}

test "a bad point is refused" {
  expect parse_point(each("1", "1 2", "1 2 3 4")) fails :bad_point
  expect parse_point(each("x 2 3", "1.5 2 3", "9223372036854775808 2 3")) fails :bad_number
  expect parse_point(each("1 91 3", "1 2 181", "1 north 3")) fails :bad_position
}

test "blank lines and comments are recognized" {
  expect is_blank_or_comment(each("", " \t", "# 1 2 3", "  #"))
  expect not is_blank_or_comment("1 2 3 # not a comment")
}

test "what doesn't count at a name's start doesn't count before a #, and all else does" {
  for code in 0..=0x10ffff {
    char = Char.of(u32(code)) else continue
    is_trimmed = parse_name("{char}a") == "a"
    expect is_blank_or_comment("{char}# a") == (is_trimmed or char == '#')
  }
}

test "an invisible mark doesn't hide lines that are parted by CR alone" {
  expect check_is_one_line(
    each("\u{feff}# a\r1 0 0", "\u{feff}\ra: 0 0, 0 1, 1 1")
  ) fails :bad_line_end
}

test "an outline's line reads back, unless an edge is too long" (
  first: [Position; 3],
  more: List<Position>,
) {
  // Most drawn outlines have a long edge, but none does at half the width.
  divisor = each(1, 2)
  corners = (first.list() + more).map(at => Position { ..at, longitude: at.longitude / divisor })
  line = " Zone 2: Köln : {corners.map(corner => corner.degrees()).join(", ")}"
  ring = corners + [corners[0]]
  is_band = corners.all(at => at.longitude.abs() == 1_800_000_000)
  fits = List.filled_by(corners.size, i => {
    span = (ring[i + 1].longitude - ring[i].longitude).abs()
    is_at_pole = (ring[i + 1].latitude + ring[i].latitude).abs() == 1_800_000_000
    span <= 1_800_000_000 or (span == 3_600_000_000 and (is_at_pole or is_band))
  })

  if not fits.has(false) {
    expect parse_outline(line) == Outline { name: "Zone 2: Köln", corners }
  } else {
    expect parse_outline(line) fails :long_edge
  }
}

test "a name may have what only looks like a corner" {
  name = each("1 2, a", "a: 1, 2", "a: 1 2 3, b", "a: 91 0, b", "a: b, 1 2, c", "a, b: 1 2")
  expect parse_outline("{name}: 0 0, 0 1, 1 1").name == name
}

test "a corner in a name is found however it's written" {
  name = each(":1 2,", "a: b, c:\t+1e1  -2.5 , d", "a: 90.00000004 -180, b")
  expect parse_outline("{name}: 0 0, 0 1, 1 1") fails :run_together
}

// The plain version tries every colon.
fn plain_has_corner(name: Str) -> Bool {
  for at, byte in name.bytes {
    if byte != ':' { continue }
    (text, some(_)) = name[at + 1..].cut(',') else continue
    [latitude, longitude] = text.words().list() else continue
    if Position.parse(latitude, longitude) is not none { return true }
  }

  false
}

test "every short name is refused just when the plain version finds a corner" {
  var names: List<Text> = ["a"]
  for _ in 0..7 {
    names = names.flat_map(name => [":", ",", " 9", "9"].map(piece => name + piece))
    for name in names {
      line = "{name}: 0 0, 0 1, 1 1"
      if plain_has_corner(name) {
        expect parse_outline(line) fails :run_together
      } else {
        expect parse_outline(line).name == name
      }
    }
  }
}

test "a bad outline is refused" {
  expect parse_outline(
    each("a", ": 0 0, 0 1, 1 1", "a: 0 0, 1 1", "a: 0 0, 0 1, 1", "a: 0 0 0 1 1 1")
  ) fails :bad_outline
  expect parse_outline("a: 0 0, 0 1, 91 1") fails :bad_position
  expect parse_outline(concat([[0xff], ": 0 0, 0 1, 1 1"])) fails :bad_name
}

test "a road's line is read, or refused" {
  expect parse_road(" 900\t17 -18  17 ") == Road { number: 900, points: [17, -18, 17] }
  expect parse_road(each("", "900")) fails :bad_road
  expect parse_road(each("A1 17 18", "900 17,18")) fails :bad_number
}

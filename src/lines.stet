// The lines of the input files. Each is a row of words with spaces or tabs between them.
import unicode
import ./earth { Position }
import ./shapes { Outline, total_name }

pub table Problem | message: LogLine {
  bad_line_end    | "expected a line feed after the carriage return"
  bad_point       | "expected a point's number, latitude and longitude"
  bad_road        | "expected a road's number, and then the numbers of its points"
  bad_outline     | "expected a name, a colon, and three or more corners with commas between them"
  bad_name        | "a region's name has to be UTF-8"
  reserved_name   | "a region can't be named (total)"
  run_together    | "two lines seem to be run together, since the region's name has a corner in it"
  long_edge       | "an edge spans more than 180 degrees of longitude, so draw two outlines, one on each side of the 180th meridian, or add a corner if the long edge is meant"
  bad_number      | "a number has to be a whole one that fits in 64 bits"
  bad_position    | "expected a latitude from -90 to 90, and then a longitude from -180 to 180"
  bad_text        | "expected UTF-8 text, with no control characters"
  cut_short       | "the map is cut short, since the file ends before its root closes"
  bad_markup      | "the XML markup is broken"
  bad_closing_tag | "the closing tag doesn't match the element that's open"
  doctype         | "a DOCTYPE isn't allowed"
  after_root      | "expected only spacing and comments after the root"
  doubled         | "an attribute is given twice"
  bad_root        | "expected the root to be osm"
  remark          | "the map may be incomplete, since it has a remark, which Overpass adds when it gives up"
  late_node       | "nodes must come first, before any way or relation"
  bad_node        | "expected the node to have an id, a lat and a lon"
  bad_way         | "expected the way to have an id"
  bad_nd          | "expected the nd to have a ref"
  bad_tag         | "expected the tag to have a k and a v"
  bad_member      | "expected the member to have a type and a ref"
  empty_road      | "expected the road to have an nd"
}

pub data BadLine { file: Text, line_number: Int, problem: Problem }

// Only an OpenStreetMap file has tags and classes.
pub data Point { number: Int, position: Position, is_tagged: Bool = false }

pub data Road { number: Int, points: List<Int>, class: Text? = none }

// Where CR alone ends the lines, they all come as one, which could pass for a road or a comment.
// Before a comment or in a blank line, a CR is only spacing.
pub fn check_is_one_line(line: [u8]) {
  if not line.trim().has('\r') { return }
  if is_blank_or_comment(line) and not skip_unseen(line).trim().has('\r') { return }
  fail Problem.bad_line_end
}

pub fn is_blank_or_comment(line: [u8]) -> Bool { skip_unseen(line).first() is none | some('#') }

// It takes bytes, since the rest of a comment needn't be UTF-8.
fn skip_unseen(line: [u8]) -> [u8] {
  var at = 0
  while line.decode_char(at) is some((char, size)) and is_unseen(char) { at += size }
  line[at..]
}

fn is_unseen(char: Char) -> Bool { char.is_space() or unicode.is_default_ignorable(char) }

// Reads a line such as "17 52.5163 13.3777".
pub fn parse_point(line: [u8]) -> Point {
  var words = line.words()
  (some(number), some(latitude), some(longitude), none) =
    (words.next(), words.next(), words.next(), words.next()) else fail Problem.bad_point
  Point { number: parse_number(number), position: parse_position(latitude, longitude) }
}

// Reads a line such as "900 17 18 19".
pub fn parse_road(line: [u8]) -> Road {
  var words = line.words()
  number = parse_number(words.next() else fail Problem.bad_road)
  var points = List<Int>()
  while words.next() is some(word) { points.push(parse_number(word)) }
  if points.is_empty() { fail Problem.bad_road }
  Road { number, points }
}

// Reads a line such as "Old Town: 52.5 13.3, 52.5 13.5, 52.6 13.4".
pub fn parse_outline(line: [u8]) -> Outline {
  (label, some(rest)) = line.cut_last(':') else fail Problem.bad_outline
  if has_corner(label) { fail Problem.run_together }
  name = parse_name(label)
  corners = rest.split(',').map(parse_corner)
  if name.is_empty() or corners.size < 3 { fail Problem.bad_outline }
  if name == total_name { fail Problem.reserved_name }
  if has_long_edge(corners) { fail Problem.long_edge }
  Outline { name, corners }
}

fn parse_corner(text: [u8]) -> Position {
  var words = text.words()
  (some(latitude), some(longitude), none) =
    (words.next(), words.next(), words.next()) else fail Problem.bad_outline
  parse_position(latitude, longitude)
}

fn is_corner(text: [u8]) -> Bool {
  _ = parse_corner(text) catch _ { return false }
  true
}

// Whether there's a corner between any colon and the next comma. A corner has no colon in it, so
// only the last colon before each comma is tried, and a name with many of them isn't slow.
fn has_corner(label: [u8]) -> Bool {
  (before_last_comma, some(_)) = label.cut_last(',') else return false
  before_last_comma.split(',').any(piece => piece.cut_last(':').1 is some(text) and is_corner(text))
}

fn has_long_edge(corners: [Position]) -> Bool {
  claim result == not shapes.fits_flat_map(corners)

  is_band = corners.all(corner => corner.is_on_180th_meridian())
  if is_band { return false }
  for i, from in corners {
    to = corners.get(i + 1) else corners[0]
    if earth.crosses_180th_meridian(from, to) and not is_top_or_bottom(from, to) { return true }
  }

  false
}

// Whether the edge is the flat map's whole top or bottom.
fn is_top_or_bottom(from: Position, to: Position) -> Bool {
  earth.are_at_same_pole(from, to) and from.is_on_180th_meridian() and to.is_on_180th_meridian()
}

// Outlines are grouped by name, so what can't be seen mustn't tell two names apart.
fn parse_name(label: [u8]) -> Text {
  typed = label.utf8() else fail Problem.bad_name
  unicode.nfc(unicode.trim_where(typed, is_unseen))
}

fn parse_number(word: [u8]) -> Int { word.to_int() else fail Problem.bad_number }

fn parse_position(latitude: [u8], longitude: [u8]) -> Position {
  Position.parse(latitude, longitude) else fail Problem.bad_position
}

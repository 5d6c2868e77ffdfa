// Parses the lines of the plain files. Each is a row of words with spaces or tabs between them.
import unicode
import ./earth { Position }
import ./features { Point, Road }
import ./long_edges { has_long_edge }
import ./problems { Problem }
import ./shapes { Outline, total_name }

// Where CR alone ends the lines, they all come as one, which could pass for a road or a comment.
// Before a comment or in a blank line, a CR is only spacing.
pub fn check_is_one_line(line: [u8]) {
  if not line.trim().has('\r') { return }
  if is_blank_or_comment(line) and not skip_unseen(line).trim().has('\r') { return }
  fail Problem.bad_line_end
}

pub fn is_blank_or_comment(line: [u8]) -> Bool { skip_unseen(line).first() is none | some('#') }

// It takes bytes, since the rest of a comment needn't be UTF-8.
fn skip_unseen(line: [u8]) -> [u8] {
  var at = 0
  while line.decode_char(at) is some((char, size)) and is_unseen(char) { at += size }
  line[at..]
}

fn is_unseen(char: Char) -> Bool { char.is_space() or unicode.is_default_ignorable(char) }

// Reads a line such as "17 52.5163 13.3777".
pub fn parse_point(line: [u8]) -> Point {
  var words = line.words()
  (some(number), some(latitude), some(longitude), none) =
    (words.next(), words.next(), words.next(), words.next()) else fail Problem.bad_point
  Point { number: parse_number(number), position: parse_position(latitude, longitude) }
}

// Reads a line such as "900 17 18 19".
pub fn parse_road(line: [u8]) -> Road {
  var words = line.words()
  number = parse_number(words.next() else fail Problem.bad_road)
  var points = List<Int>()
  while words.next() is some(word) { points.push(parse_number(word)) }
  if points.is_empty() { fail Problem.bad_road }
  Road { number, points }
}

// Reads a line such as "Old Town: 52.5 13.3, 52.5 13.5, 52.6 13.4".
pub fn parse_outline(line: [u8]) -> Outline {
  (label, some(rest)) = line.cut_last(':') else fail Problem.bad_outline
  if has_corner(label) { fail Problem.run_together }
  name = parse_name(label)
  corners = rest.split(',').map(parse_corner)
  if name.is_empty() or corners.size < 3 { fail Problem.bad_outline }
  if name == total_name { fail Problem.reserved_name }
  if has_long_edge(corners) { fail Problem.long_edge }
  Outline { name, corners }
}

fn parse_corner(text: [u8]) -> Position {
  var words = text.words()
  (some(latitude), some(longitude), none) =
    (words.next(), words.next(), words.next()) else fail Problem.bad_outline
  parse_position(latitude, longitude)
}

fn is_corner(text: [u8]) -> Bool {
  _ = parse_corner(text) catch _ { return false }
  true
}

// Whether there's a corner between any colon and the next comma. A corner has no colon in it, so
// only the last colon before each comma is tried, and a name with many of them isn't slow.
fn has_corner(label: [u8]) -> Bool {
  (before_last_comma, some(_)) = label.cut_last(',') else return false
  before_last_comma.split(',').any(piece => piece.cut_last(':').1 is some(text) and is_corner(text))
}

// Outlines are grouped by name, so what can't be seen mustn't tell two names apart.
fn parse_name(label: [u8]) -> Text {
  typed = label.utf8() else fail Problem.bad_name
  unicode.nfc(unicode.trim_where(typed, is_unseen))
}

fn parse_number(word: [u8]) -> Int { word.to_int() else fail Problem.bad_number }

fn parse_position(latitude: [u8], longitude: [u8]) -> Position {
  Position.parse(latitude, longitude) else fail Problem.bad_position
}

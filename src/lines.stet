// The lines of the input files. Each is a row of words with spaces or tabs between them.
import ./earth { Position }

pub table Problem | message: LogLine {
  bad_point       | "expected a point's number, latitude and longitude"
  bad_number      | "a number has to be a whole one that fits in 64 bits"
  bad_position    | "expected a latitude from -90 to 90, and then a longitude from -180 to 180"
}

pub data Point { number: Int, position: Position }

pub fn is_blank_or_comment(line: [u8]) -> Bool { line.trim_start().first() is none | some('#') }

// Reads a line such as "17 52.5163 13.3777".
pub fn parse_point(line: [u8]) -> Point {
  var words = line.words()
  (some(number), some(latitude), some(longitude), none) =
    (words.next(), words.next(), words.next(), words.next()) else fail Problem.bad_point
  Point { number: parse_number(number), position: parse_position(latitude, longitude) }
}

fn parse_number(word: [u8]) -> Int { word.to_int() else fail Problem.bad_number }

fn parse_position(latitude: [u8], longitude: [u8]) -> Position {
  Position.parse(latitude, longitude) else fail Problem.bad_position
}

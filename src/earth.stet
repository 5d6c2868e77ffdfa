// Positions on the globe, and the length and midpoint of the segment between two of them.
import decimal
import math { pi }

// Angles are whole numbers of ten-millionths of a degree, as in OpenStreetMap's database. That's
// about a centimetre, and fits in 32 bits.
const decimal_places = 7
const units_per_degree = 10_000_000
pub const quarter_turn = 90 * units_per_degree
pub const half_turn = 180 * units_per_degree
const full_turn = 360 * units_per_degree

const mean_radius_mm = 6_371_008_800.0

pub type Latitude = Int where -quarter_turn <= it <= quarter_turn
pub type Longitude = Int where -half_turn <= it <= half_turn
pub data Position { latitude: Latitude, longitude: Longitude }

// A midpoint's angles are kept doubled, so that it's never rounded across a border. The meridian of
// 180 degrees is always written as -180.
pub data Midpoint { twice_latitude: Int, twice_longitude: Int }
  where -half_turn <= twice_latitude <= half_turn and -full_turn <= twice_longitude < full_turn

// Reads a latitude and a longitude in degrees.
pub fn Position.parse(latitude: [u8], longitude: [u8]) -> Position? {
  Position {
    latitude: try Latitude.of(try parse_angle(latitude)),
    longitude: try Longitude.of(try parse_angle(longitude)),
  }
}

pub fn Position.degrees(self) -> Text { "{angle_text(@latitude)} {angle_text(@longitude)}" }

pub fn midpoint(a: Position, b: Position) -> Midpoint {
  // It's as far from one end as from the other, and it lies on the short way between them.
  claim result.twice_latitude - 2 * a.latitude == 2 * b.latitude - result.twice_latitude
  claim twice_gap(result.twice_longitude, 2 * a.longitude)
    == twice_gap(result.twice_longitude, 2 * b.longitude)
  claim 2 * twice_gap(result.twice_longitude, 2 * a.longitude)
    == twice_gap(2 * a.longitude, 2 * b.longitude)

  var twice_longitude = a.longitude + b.longitude
  if crosses_180th_meridian(a, b) { twice_longitude += full_turn }
  if twice_longitude >= full_turn { twice_longitude -= 2 * full_turn }
  Midpoint { twice_latitude: a.latitude + b.latitude, twice_longitude }
}

// The angle between two doubled longitudes, whichever way around is shorter.
spec fn twice_gap(a: Int, b: Int) -> Int { min((a - b).abs(), 2 * full_turn - (a - b).abs()) }

// Whether the short way from one to the other leaves the flat map.
pub fn crosses_180th_meridian(a: Position, b: Position) -> Bool {
  (a.longitude - b.longitude).abs() > half_turn
}

// Returns the great-circle distance, by the haversine formula.
pub fn distance_mm(a: Position, b: Position) -> Size {
  north = (radians(b.latitude - a.latitude) / 2.0).sin()
  east = (radians(b.longitude - a.longitude) / 2.0).sin()
  haversine = north * north + radians(a.latitude).cos() * radians(b.latitude).cos() * east * east

  // Rounding can take it just past 1 for points on opposite sides of the globe.
  angle = 2.0 * min(haversine, 1.0).sqrt().asin()
  (angle * mean_radius_mm).round().to_int(0, 1 << 35) else panic("it's at most half the globe")
}

fn radians(angle: Int) -> F64 { F64(angle) * (pi / F64(half_turn)) }

// Rounds from the digits, with a half going away from zero. Using a float would round twice.
fn parse_angle(degrees: [u8]) -> Int? {
  written = try decimal.split(try degrees.utf8())
  tenths = try tenths_of_units(written)
  units = tenths / 10 + Int(tenths % 10 >= 5)
  if written.is_negative { -units } else { units }
}

// Reads the digits as far as the first place that's dropped, which alone decides the rounding.
// It ignores the sign, and may give up on an angle that's far off the globe.
fn tenths_of_units(written: decimal.Written) -> Int? {
  digits_before_point = written.whole.size + written.exponent
  wanted = max(digits_before_point + decimal_places + 1, 0)
  whole = written.whole.bytes.first_items(wanted)
  fraction = written.fraction.bytes.first_items(wanted - whole.size)

  var number = 0
  for digits in [whole, fraction] {
    for digit in digits {
      number = 10 * number + (digit - '0')
      if number > 10 * full_turn { return none }
    }
  }

  unwritten_zeros = wanted - whole.size - fraction.size
  decimal.from_digits(number, unwritten_zeros, 0)
}

fn angle_text(angle: Longitude) -> Text {
  sign = if angle < 0 { "-" } else { "" }
  "{sign}{angle.abs() / units_per_degree}.{(angle.abs() % units_per_degree).zero_pad(decimal_places)}"
}

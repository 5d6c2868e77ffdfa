fn at(latitude: Str, longitude: Str) -> Position {
  Position.parse(latitude, longitude) else panic("a bad position in a test")
}

test "a position reads back exactly as it's printed" (position: Position) {
  [latitude, longitude] = position.degrees().words().list() else panic("it has two words")
  expect Position.parse(latitude, longitude) == position
}

test "degrees are rounded to seven places" {
  expect at("52.51234564", "-0.00000006").degrees() == "52.5123456 -0.0000001"
  expect at("+90", "-180").degrees() == "90.0000000 -180.0000000"
  expect at("5e-05", "-0").degrees() == "0.0000500 0.0000000"
}

test "a half is rounded away from zero, whatever the digits before it" {
  expect at("52.50000055", "-52.50000065").degrees() == "52.5000006 -52.5000007"
}

test "an eighth decimal place rounds as it's written" (position: Position) {
  (latitude, digit) = (position.latitude, each(0..10))
  rounded = latitude + if digit < 5 { 0 } else if latitude < 0 { -1 } else { 1 }
  expect Position.parse("{angle_text(latitude)}{digit}", "0")?.latitude == Latitude.of(rounded)
}

// Only the eighth place decides, even when a long run of nines or zeros comes next.
test "an angle rounds as it's written, however many digits it has and wherever its point is" (
  position: Position,
  run: u8,
  point: u8,
) {
  (longitude, eighth) = (position.longitude, each(0, 4, 5, 9))
  digits = "{longitude.abs().zero_pad(12)}{eighth}" + each("0", "9").repeat(run) + "1"
  sign = if longitude < 0 { "-" } else { each("", "+") }
  at = each(5, Int(point) % (digits.size + 1))
  written = "{sign}{digits[..at]}.{digits[at..]}" + if at == 5 { "" } else { "e{5 - at}" }
  rounded = longitude + if eighth < 5 { 0 } else if longitude < 0 { -1 } else { 1 }
  expect Position.parse("0", written)?.longitude == Longitude.of(rounded)
}

test "an angle may be written in just the ways that a float may" {
  var texts: List<Text> = [""]
  for _ in 0..6 {
    texts = texts.flat_map(text => ["0", "7", ".", "-", "+", "e", "E", " "].map(c => text + c))
    for text in texts {
      float = text.to_float().map(degrees => (degrees * 1e7).round())
      expected = float?.to_int(-1_800_000_000, 1_800_000_000)
      expect Position.parse("0", text)?.longitude == expected
    }
  }
}

test "an exponent may be as long as it likes" {
  (huge, zeros) = ("9".repeat(30), "0".repeat(2000))
  expect at("0e{huge}", "-1e-{huge}").degrees() == "0.0000000 0.0000000"
  expect at("0.{zeros}15e2002", "15{zeros}e-{zeros}2000").degrees() == "15.0000000 15.0000000"
  expect Position.parse("0", each("1e{huge}", "1{zeros}", huge)) is none
}

test "what isn't on the globe is refused" {
  expect Position.parse(each("90.0000001", "-91", "nan", "inf", "1e300", "", "1,5"), "0") is none
  expect Position.parse("0", each("180.0000001", "-181", "east")) is none
}

test "known distances" {
  // A degree of a great circle is 6,371,008.8 m times pi over 180.
  expect distance_mm(at("0", "0"), at("0", "1")) == 111_195_080
  expect distance_mm(at("50", "7"), at("51", "7")) == 111_195_080
  expect distance_mm(at("0", "179.5"), at("0", "-179.5")) == 111_195_080
  expect distance_mm(at("89.5", "0"), at("89.5", "180")) == 111_195_080
  expect distance_mm(at("60", "0"), at("60", "0.001")) == 55_598
  expect distance_mm(at("0", "0"), at("0.0000001", "0")) == 11
  expect distance_mm(at("90", "0"), at("-90", "0")) == 20_015_114_442
  expect distance_mm(at("10", "180"), at("10", "-180")) == 0
}

fn unit_vector(position: Position) -> (F64, F64, F64) {
  latitude = (F64(position.latitude) / 1e7).to_radians()
  longitude = (F64(position.longitude) / 1e7).to_radians()
  (latitude.cos() * longitude.cos(), latitude.cos() * longitude.sin(), latitude.sin())
}

test "a distance agrees with the angle between two vectors" (a: Position, b: Position) {
  ((x, y, z), (u, v, w)) = (unit_vector(a), unit_vector(b))
  apart = ((x - u).powi(2) + (y - v).powi(2) + (z - w).powi(2)).sqrt()
  together = ((x + u).powi(2) + (y + v).powi(2) + (z + w).powi(2)).sqrt()
  expected = 2.0 * apart.atan2(together) * 6_371_008_800.0

  // The haversine formula loses some precision near the opposite side of the globe.
  tolerance = if expected < 2e10 { 0.51 } else { 500.0 }
  expect (F64(distance_mm(a, b)) - expected).abs() <= tolerance
}

test "a segment has one midpoint, whichever way it's drawn" (a: Position, b: Position) {
  expect midpoint(a, b) == midpoint(b, a)
}

test "a midpoint near the 180th meridian stays near it" {
  expect midpoint(at("1", "179"), at("2", "-177"))
    == Midpoint { twice_latitude: 30_000_000, twice_longitude: -3_580_000_000 }
  expect midpoint(at("0", "177"), at("0", "-179")).twice_longitude == 3_580_000_000
  expect midpoint(at("0", "179"), at("0", "-179")).twice_longitude == -3_600_000_000
}

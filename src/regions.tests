const degree = 10_000_000

// A small grid, so that midpoints often fall on edges and corners.
type Small = Int where -6 <= it <= 6

fn outline(name: Str, corners: [(Int, Int)], scale: Int = 1) -> Outline {
  Outline {
    name,
    corners: corners.map(((y, x)) => Position { latitude: y * scale, longitude: x * scale }),
  }
}

fn name_at(regions: Regions, twice_latitude: Int, twice_longitude: Int) -> Text {
  regions.names[regions.locate(Midpoint { twice_latitude, twice_longitude })]
}

// The plain version casts its ray north, at every edge. It first moves the point a little east and
// far less north, which takes it off any border in the way that NOTES.md gives.
fn plain_holds(corners: [Position], twice_latitude: Int, twice_longitude: Int) -> Bool {
  (y, x) = (F64(twice_latitude) / 2.0 + 1e-7, F64(twice_longitude) / 2.0 + 1e-3)
  var is_inside = false
  for i, a in corners {
    b = corners[(i + 1) % corners.size]
    if (F64(a.longitude) < x) == (F64(b.longitude) < x) { continue }
    slope = F64(b.latitude - a.latitude) / F64(b.longitude - a.longitude)
    if F64(a.latitude) + slope * (x - F64(a.longitude)) > y { is_inside = not is_inside }
  }

  is_inside
}

test "the bands give the plain version's answers" (shapes: List<List<(Small, Small)>>) {
  var outlines = List<Outline>()
  for i, corners in shapes {
    // Stacking the shapes, with overlaps, makes many bands.
    outlines.push(outline("r{i % 3}", corners.map(((y, x)) => (y + 7 * (i % 8), x + 0))))
  }

  regions = Regions.new(outlines)
  for y in -14..124 {
    for x in -13..14 {
      first = outlines.first_where(each => plain_holds(each.corners, y, x))
      expect name_at(regions, y, x) == (first?.name else "(outside)")
    }
  }
}

// A saw's teeth are from a centimetre to a degree tall, and it may be anywhere among the others.
data Saw { south: Small, south_digits: Digits, tooth_digits: Digits, teeth: Teeth }
type Digits = Int where 0 <= it <= 7
type Teeth = Int where 1 <= it <= 60

fn Saw.outline(self) -> Outline {
  (south, tooth) = (@south * 10.pow(@south_digits), 10.pow(@tooth_digits))
  outline("saw", List.filled_by(@teeth + 1, i => (south + i * tooth, i % 2)) + [(south, 5)])
}

fn edges_in_band(band: [Strip]) -> Int { band.sum(strip => strip.edges.size) }

test "a lookup's work depends only on the edges at its own latitude" (saws: List<Saw>) {
  outlines = saws.map(saw => saw.outline())
  edges = outlines.flat_map(each => edges_of(each.corners))
  bands = Regions.new(outlines).bands
  for latitude in edges.flat_map(edge => [Int(edge.south), edge.north - 1, edge.north]) {
    band = bands.strips.get(bands.band_of(latitude)) else continue
    needed = edges.count(edge => edge.south <= latitude < edge.north)
    expect edges_in_band(band) <= 5 * needed + 16
  }

  // That isn't paid for in memory.
  expect bands.strips.sum(edges_in_band) <= 3 * edges.size
  expect bands.strips.size <= 2 * edges.size + 1
}

test "neighbors share out a border, whichever is listed first" {
  var outlines = [
    outline("upper left", [(0, 0), (9, 6), (9, 0)]),
    outline("lower right", [(0, 0), (9, 6), (0, 6)]),
    outline("above", [(9, 0), (9, 6), (12, 6), (12, 0)]),
  ]
  if each(false, true) { outlines.reverse() }
  regions = Regions.new(outlines)
  for y in 0..24 {
    for x in 0..12 {
      expected = if y >= 18 {
        "above"
      } else if 3 * x >= 2 * y {
        "lower right"
      } else {
        "upper left"
      }

      expect name_at(regions, y, x) == expected
    }
  }
}

test "a name can have several outlines, and an earlier outline makes a hole" {
  regions = Regions.new([
    outline("(outside)", [(1, 1), (1, 2), (2, 2), (2, 1)]),
    outline("Isles", [(0, 0), (0, 4), (4, 4), (4, 0)]),
    outline("Isles", [(20, 20), (20, 24), (24, 24), (24, 20), (20, 20)]),
  ])
  expect regions.names == ["(outside)", "Isles"]
  expect [1, 3, 20, 41].map(at => regions.locate(Midpoint {
    twice_latitude: at,
    twice_longitude: at,
  })) == [1, outside, outside, 1]
}

test "an edge across the whole globe is still exact" {
  regions = Regions.new([outline("half", [(-90, -180), (90, 180), (-90, 180)], scale: degree)])
  expect name_at(regions, 178 * degree, 356 * degree) == "half"
  expect name_at(regions, 178 * degree, 356 * degree - 1) == "(outside)"
  expect name_at(regions, -180 * degree, -360 * degree) == "half"
}

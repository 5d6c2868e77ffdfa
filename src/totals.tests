import ./lines

const degree_mm = 111_195_080

// Returns the totals for (outside), West and East, of a road along the equator.
fn measure(longitudes: [Int?]) -> List<Total> {
  regions = Regions.new([
    lines.parse_outline("West: -1 0, -1 10, 1 10, 1 0"),
    lines.parse_outline("East: -1 10, -1 20, 1 20, 1 10"),
  ])
  var totals = Totals.new(regions)
  stops = longitudes.map(stop => stop.map(x => Position { latitude: 0, longitude: x * 10_000_000 }))
  totals.add_road(regions, stops)
  totals.by_region
}

fn degrees(count: Int) -> Total { Total { segments: count, mm: count * degree_mm } }

test "a gap isn't measured, but the rest of the road is" {
  expect measure([1, 2, none, 4, 5]) == [Total {}, degrees(2), Total {}]
  expect measure([none, 1, none, none, 4, none]) == [Total {}, Total {}, Total {}]
}

test "a road of one point or none has no length" {
  expect measure([]) == [Total {}, Total {}, Total {}]
  expect measure([3]) == [Total {}, Total {}, Total {}]
}

test "a segment counts whole toward the region of its midpoint" {
  expect measure([9, 10, 11]) == [Total {}, degrees(1), degrees(1)]
  expect measure([20, 21]) == [degrees(1), Total {}, Total {}]

  // The first has neither end in West, and the second has its midpoint on the border.
  expect measure([-1, 11]).map(total => total.segments) == [0, 1, 0]
  expect measure([9, 11]).map(total => total.segments) == [0, 0, 1]
}

// The terms and lemmas that show why bands and strips can skip the edges that they do.
part of regions

spec fn Bands.region_at(self, midpoint: Midpoint) -> Size? {
  first_region(try @strips.get(@band_at(midpoint.twice_latitude.floor_div(2))), midpoint)
}

spec fn first_region(band: [Strip], midpoint: Midpoint) -> Size? {
  opaque
  first =
    try band.find_where(strip => strip.is_beside(midpoint) and surround(strip.edges, midpoint))
  band[first].region
}

spec fn Bands.band_at(self, latitude: Int) -> Int { @cuts.count(cut => cut <= latitude) }

spec fn Bands.edges_in(self, band: Int, edges: [Edge]) -> [Edge] {
  edges.filter(edge => @band_at(edge.south) <= band <= @band_at(edge.north - 1))
}

spec fn Ends.have_none_left_below(self, latitude: Int) -> Bool {
  @passed >= @latitudes.size or latitude <= @latitudes[@passed]
}

spec fn Strip.is_beside(self, midpoint: Midpoint) -> Bool {
  2 * @west <= midpoint.twice_longitude < 2 * @east
}

spec fn Strip.is_bounded(self) -> Bool {
  every edge in @edges {
    @west <= edge.south_longitude <= @east and @west <= edge.north_longitude <= @east
  }
}

spec fn Edge.spans(self, midpoint: Midpoint) -> Bool {
  2 * @south <= midpoint.twice_latitude < 2 * @north
}

spec fn Edge.meets_ray(self, midpoint: Midpoint) -> Bool {
  opaque
  @spans(midpoint)
    and (midpoint.twice_longitude - 2 * @south_longitude) * (@north - @south)
      < (midpoint.twice_latitude - 2 * @south) * (@north_longitude - @south_longitude)
}

spec fn surround(edges: [Edge], midpoint: Midpoint) -> Bool {
  edges.count(edge => edge.meets_ray(midpoint)) % 2 == 1
}

spec fn region_if_inside(region: Size, edges: [Edge], midpoint: Midpoint) -> Size? {
  if surround(edges, midpoint) { region } else { none }
}

// An outline comes back across each latitude as often as it goes.
spec fn is_closed(edges: [Edge]) -> Bool {
  every midpoint: Midpoint { edges.count(edge => edge.spans(midpoint)) % 2 == 0 }
}

spec fn is_north(corner: Position, midpoint: Midpoint) -> Bool {
  2 * corner.latitude > midpoint.twice_latitude
}

spec fn adds_strip(before: [Strip], after: [Strip], region: Size, edges: [Edge]) -> Bool {
  after.last() is some(strip)
    and after == before + [strip]
    and strip.region == region
    and strip.edges == edges
    and strip.is_bounded()
}

// A new strip only gets the midpoints that no earlier one holds.
proof fn new_strip_comes_last(
  before: [Strip],
  after: [Strip],
  region: Size,
  edges: [Edge],
  midpoint: Midpoint,
) {
  require adds_strip(before, after, region, edges),
    edges.count(edge => edge.spans(midpoint)) % 2 == 0
  claim first_region(after, midpoint)
    == (first_region(before, midpoint) else region_if_inside(region, edges, midpoint))

  bounds_change_nothing(after[before.size], midpoint)
}

// A midpoint's band has every edge that spans its latitude.
proof fn band_is_enough(bands: Bands, edges: [Edge], midpoint: Midpoint) {
  spec band = bands.band_at(midpoint.twice_latitude.floor_div(2))
  spec nearby = bands.edges_in(band, edges)
  claim nearby.count(edge => edge.spans(midpoint)) == edges.count(edge => edge.spans(midpoint))
  claim nearby.count(edge => edge.meets_ray(midpoint))
    == edges.count(edge => edge.meets_ray(midpoint))
}

// From east of a strip, a ray meets none of its edges. From west of it, the ray meets all that span
// its latitude, which is an even number.
proof fn bounds_change_nothing(strip: Strip, midpoint: Midpoint) {
  require strip.is_bounded(), strip.edges.count(edge => edge.spans(midpoint)) % 2 == 0
  claim strip.is_beside(midpoint) or not surround(strip.edges, midpoint)
}

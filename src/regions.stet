// Finds the region that holds a midpoint, as shapes.stet defines it.
//
// A midpoint is inside an outline if a ray going east from it crosses an odd number of its edges.
// The test is exact, so two outlines that share a border never both claim a midpoint, and never
// both miss it. The map is cut into bands of latitude, so that a ray is only tried on nearby edges.
import ./earth { Midpoint, Position }
import ./shapes { Outline, outside_name, region_name }

part proofs/regions

// The region for midpoints that are in no outline.
pub const outside = 0

// A band may have this many edges for each that a lookup in it needs. Fewer would make more bands,
// and so more copies of each tall edge.
const max_edges_per_needed = 5

// Trying this many more costs little, and a band for fewer would mostly be overhead.
const spare_edges = 16

// An edge from its southern end to its northern one. It includes the first, but not the second.
type Edge { south: i32, south_longitude: i32, north: i32, north_longitude: i32 }

// The edges of one outline that reach into one band, and the longitudes that they lie between.
type Strip { region: Size, west: Int, east: Int, edges: List<Edge> }

// Each cut is the latitude at which one band ends and the next begins. Each band's strips are in
// the order of their outlines.
type Bands { cuts: List<i32>, strips: List<List<Strip>> }
  claim @cuts.is_sorted()

pub type Regions {
  pub readonly names: List<Text>,
  bands: Bands,
  pub readonly outlines: ProofOnly<List<Outline>>,
}
  claim @names.all_distinct(name => name)
  claim every midpoint: Midpoint {
    @names.get(@bands.region_at(midpoint) else outside) is some(name)
      and name == region_name(@outlines, midpoint)
  }
  // No total comes from an outline that may have been meant to cross the 180th meridian.
  claim every outline in @outlines { shapes.fits_flat_map(outline.corners) }

pub fn Regions.new(outlines: [Outline]) -> Regions {
  proved require every outline in outlines { shapes.fits_flat_map(outline.corners) }
  claim result.outlines == outlines

  edges = outlines.map(outline => edges_of(outline.corners))
  var bands = Bands.sized_for(edges), numbers = Map<Text, Size>()
  numbers[outside_name] = outside
  for i, outline in outlines {
    invariant numbers.get(outside_name) == outside
    invariant every number, entry in numbers.entry_list() { entry.value == number }
    invariant every midpoint: Midpoint {
      if outlines[..i].find_where(each => shapes.holds(each.corners, midpoint)) is some(first) {
        numbers.has(outlines[first].name)
          and bands.region_at(midpoint) == numbers.get(outlines[first].name)
      } else {
        bands.region_at(midpoint) is none
      }
    }

    next = numbers.size
    bands.add(numbers.get_or_insert(outline.name, next), edges[i])
  }

  Regions { names: numbers.keys(), bands, outlines: proof_only(outlines) }
}

// Returns an index into `names`.
pub fn Regions.locate(self, midpoint: Midpoint) -> Size {
  // It's the region of the first outline that holds the midpoint.
  claim result < @names.size and @names[result] == region_name(@outlines, midpoint)

  @bands.locate(midpoint) else outside
}

fn Bands.locate(self, midpoint: Midpoint) -> Size? {
  claim result == @region_at(midpoint)

  band = try @strips.get(@band_of(midpoint.twice_latitude.floor_div(2)))
  band.first_where(strip => strip.holds(midpoint))?.region
}

// Going north, a band grows until it would be too full, and then a new one begins. So no outline
// slows the lookups at other latitudes, and most edges are stored only once.
fn Bands.sized_for(edges_by_outline: [List<Edge>]) -> Bands {
  claim every band in result.strips { band.is_empty() }

  var souths = Ends.new(edges_by_outline, edge => edge.south)
  var norths = Ends.new(edges_by_outline, edge => edge.north)
  var cuts = List<i32>(), band = GrowingBand { edges: 0, fewest_needed: 0 }
  while norths.peek() is some(north) {
    invariant every cut in cuts {
      souths.have_none_left_below(cut) and norths.have_none_left_below(cut)
    }

    latitude = min(souths.peek() else north, north)
    band.edges += souths.pass(latitude)
    _ = norths.pass(latitude)

    // A lookup here needs the edges that have begun, and haven't ended.
    needed = souths.passed - norths.passed
    band.fewest_needed = min(band.fewest_needed, needed)
    if band.is_too_full() {
      cuts.push(latitude)
      band = GrowingBand { edges: needed, fewest_needed: needed }
    }
  }

  Bands { strips: List.filled_by(cuts.size + 1, _ => List<Strip>()), cuts }
}

// How many edges reach into a band so far, and the fewest that any latitude in it needs.
type GrowingBand { edges: Int, fewest_needed: Int }

fn GrowingBand.is_too_full(self) -> Bool {
  @edges > max_edges_per_needed * @fewest_needed + spare_edges
}

// The latitude of one end of every edge, and how many of those have been passed, going north.
type Ends { latitudes: List<i32>, passed: Size }
  claim @latitudes.is_sorted()

fn Ends.new(edges_by_outline: [List<Edge>], end_of: fn(Edge) -> i32) -> Ends {
  var latitudes = List<i32>()
  latitudes.reserve(edges_by_outline.sum(edges => edges.size))
  for edges in edges_by_outline {
    for edge in edges { latitudes.push(end_of(edge)) }
  }

  latitudes.sort()
  Ends { latitudes, passed: 0 }
}

fn Ends.peek(self) -> i32? { @latitudes.get(@passed) }

// Passes the next ends if they're at this latitude, and returns how many were.
fn Ends.pass(edit self, latitude: i32) -> Int {
  claim not (old self).have_none_left_below(latitude) or @have_none_left_below(latitude)

  before = @passed
  while @peek() == latitude { @passed += 1 }
  @passed - before
}

fn Bands.add(edit self, region: Size, edges: [Edge]) {
  proved require is_closed(edges)
  claim every midpoint: Midpoint {
    @region_at(midpoint)
      == ((old self).region_at(midpoint) else region_if_inside(region, edges, midpoint))
  }

  edges_by_band = @by_band(edges)
  for band, nearby in edges_by_band {
    invariant every other, _ in edges_by_band { _rest.has(other) or 0 <= other < @strips.size }
    invariant every other, strips in @strips {
      if not _rest.has(other) and edges_by_band.get(other) is some(own) {
        adds_strip((old @strips)[other], strips, region, own)
      } else {
        strips == (old @strips)[other]
      }
    }

    @strips[band].push(Strip.new(region, nearby))
  }

  prove every midpoint: Midpoint {
    @region_at(midpoint)
      == ((old self).region_at(midpoint) else region_if_inside(region, edges, midpoint))
  } by {
    band = @band_at(midpoint.twice_latitude.floor_div(2))
    band_is_enough(old self, edges, midpoint)
    prove (edges_by_band.get(band) else []) == (old self).edges_in(band, edges)
    if edges_by_band.get(band) is some(own) {
      new_strip_comes_last((old @strips)[band], @strips[band], region, own, midpoint)
    }
  }
}

fn Bands.by_band(self, edges: [Edge]) -> Map<Int, List<Edge>> {
  claim every band: Int { (result.get(band) else []) == @edges_in(band, edges) }

  var edges_by_band = Map<Int, List<Edge>>()
  for i, edge in edges {
    invariant every other: Int {
      (edges_by_band.get(other) else []) == @edges_in(other, edges[..i])
    }

    first = @band_of(edge.south)
    for band in first..@band_of(edge.north - 1) + 1 {
      invariant every other: Int {
        (edges_by_band.get(other) else [])
          == if first <= other < band {
            @edges_in(other, edges[..i]) + [edge]
          } else {
            @edges_in(other, edges[..i])
          }
      }

      edges_by_band.get_or_insert(band, []).push(edge)
    }
  }

  edges_by_band
}

fn Bands.band_of(self, latitude: Int) -> Int {
  claim result == @band_at(latitude)

  @cuts.partition_point(cut => cut <= latitude)
}

fn Strip.new(region: Size, edges: [Edge]) -> Strip {
  claim result.region == region and result.edges == edges and result.is_bounded()

  var west = Int.max_value(), east = Int.min_value()
  for edge in edges {
    west = min(west, Int(min(edge.south_longitude, edge.north_longitude)))
    east = max(east, Int(max(edge.south_longitude, edge.north_longitude)))
  }

  Strip { region, west, east, edges }
}

fn Strip.holds(self, midpoint: Midpoint) -> Bool {
  claim result == (@is_beside(midpoint) and surround(@edges, midpoint))

  2 * @west <= midpoint.twice_longitude < 2 * @east
    and @edges.count(edge => edge.is_due_east_of(midpoint)) % 2 == 1
}

// An edge that runs east to west is left out, since no ray crosses it.
fn edges_of(corners: [Position]) -> List<Edge> {
  claim is_closed(result)
  claim every midpoint: Midpoint {
    surround(result, midpoint) == shapes.holds(corners, midpoint)
  }

  var edges = List<Edge>()
  for i, from in corners {
    invariant every midpoint: Midpoint {
      edges.count(edge => edge.meets_ray(midpoint)) == shapes.crossings(corners, i, midpoint)
    }

    invariant every midpoint: Midpoint {
      (edges.count(edge => edge.spans(midpoint)) % 2 == 0)
        == (i == corners.size or is_north(corners[i], midpoint) == is_north(corners[0], midpoint))
    }

    to = corners[(i + 1) % corners.size]
    prove to == (corners.get(i + 1) else corners[0])
    if from.latitude < to.latitude { edges.push(Edge.new(from, to)) }
    if from.latitude > to.latitude { edges.push(Edge.new(to, from)) }
  }

  edges
}

fn Edge.new(south: Position, north: Position) -> Edge {
  require south.latitude < north.latitude
  claim every midpoint: Midpoint {
    result.meets_ray(midpoint) == shapes.crosses(south, north, midpoint)
      and result.meets_ray(midpoint) == shapes.crosses(north, south, midpoint)
  }

  Edge {
    south: i32(south.latitude),
    south_longitude: i32(south.longitude),
    north: i32(north.latitude),
    north_longitude: i32(north.longitude),
  }
}

// An edge that passes through the midpoint isn't east of it.
fn Edge.is_due_east_of(self, midpoint: Midpoint) -> Bool {
  claim result == @meets_ray(midpoint)

  height = Int(@north) - @south
  twice_rise = midpoint.twice_latitude - 2 * Int(@south)
  if not (0 <= twice_rise < 2 * height) { return false }

  width = Int(@north_longitude) - @south_longitude
  twice_run = midpoint.twice_longitude - 2 * Int(@south_longitude)
  i128(twice_run) * height < i128(twice_rise) * width
}

// Finds the region that holds a midpoint.
//
// A midpoint is inside an outline if a ray going east from it crosses an odd number of its edges.
// The test is exact, so two outlines that share a border never both claim a midpoint, and never
// both miss it. The map is cut into bands of latitude, so that a ray is only tried on nearby edges.
import ./earth { Midpoint, Position }
import ./shapes { Outline, outside_name }

// The region for midpoints that are in no outline.
pub const outside = 0

// An edge from its southern end to its northern one. It includes the first, but not the second.
type Edge { south: i32, south_longitude: i32, north: i32, north_longitude: i32 }

// The edges of one outline that reach into one band, and the longitudes that they lie between.
type Strip { region: Size, west: Int, east: Int, edges: List<Edge> }

// Each band's strips are in the order of their outlines.
pub type Regions {
  pub readonly names: List<Text>,
  south: Int,
  band_height: Int,
  bands: List<List<Strip>>,
} where band_height > 0

pub fn Regions.new(outlines: [Outline]) -> Regions {
  edges = outlines.map(outline => edges_of(outline.corners))
  var regions = Regions.with_bands_for(edges), numbers = Map<Text, Size>()
  numbers[outside_name] = outside
  for i, outline in outlines {
    next = numbers.size
    regions.add(numbers.get_or_insert(outline.name, next), edges[i])
  }

  regions.names = numbers.keys()
  regions
}

// Returns the region of the first outline that holds the midpoint, as an index into `names`.
pub fn Regions.locate(self, midpoint: Midpoint) -> Size {
  band = @bands.get(@band_of(midpoint.twice_latitude.floor_div(2))) else return outside
  for strip in band {
    if 2 * strip.west <= midpoint.twice_longitude < 2 * strip.east
        and strip.edges.count(edge => edge.is_due_east_of(midpoint)) % 2 == 1 {
      return strip.region
    }
  }

  outside
}

// A band is at least four times as tall as the average edge, so most edges are stored only once,
// and there are no more bands than edges.
fn Regions.with_bands_for(outlines: [List<Edge>]) -> Regions {
  var count = 0, total_height = 0, south = Int.max_value(), north = Int.min_value()
  for edges in outlines {
    for edge in edges {
      count += 1
      total_height += Int(edge.north) - edge.south
      (south, north) = (min(south, Int(edge.south)), max(north, Int(edge.north)))
    }
  }

  if count == 0 {
    return Regions { names: [], south: 0, band_height: 1, bands: [] }
  }

  band_height = max(4 * total_height, north - south).ceil_div(count)
  bands = List.filled_by((north - south).ceil_div(band_height), _ => List<Strip>())
  Regions { names: [], south, band_height, bands }
}

fn Regions.add(edit self, region: Size, edges: [Edge]) {
  var edges_by_band = Map<Int, List<Edge>>()
  for edge in edges {
    for band in @band_of(edge.south)..=@band_of(edge.north - 1) {
      edges_by_band.get_or_insert(band, []).push(edge)
    }
  }

  for band, nearby in edges_by_band { @bands[band].push(Strip.new(region, nearby)) }
}

fn Regions.band_of(self, latitude: Int) -> Int { (latitude - @south).floor_div(@band_height) }

fn Strip.new(region: Size, edges: [Edge]) -> Strip {
  var west = Int.max_value(), east = Int.min_value()
  for edge in edges {
    west = min(west, Int(min(edge.south_longitude, edge.north_longitude)))
    east = max(east, Int(max(edge.south_longitude, edge.north_longitude)))
  }

  Strip { region, west, east, edges }
}

// An edge that runs east to west is left out, since no ray crosses it.
fn edges_of(corners: [Position]) -> List<Edge> {
  var edges = List<Edge>()
  for i, from in corners {
    to = corners[(i + 1) % corners.size]
    if from.latitude < to.latitude { edges.push(Edge.new(from, to)) }
    if from.latitude > to.latitude { edges.push(Edge.new(to, from)) }
  }

  edges
}

fn Edge.new(south: Position, north: Position) -> Edge {
  Edge {
    south: i32(south.latitude),
    south_longitude: i32(south.longitude),
    north: i32(north.latitude),
    north_longitude: i32(north.longitude),
  }
}

// An edge that passes through the midpoint isn't east of it.
fn Edge.is_due_east_of(self, midpoint: Midpoint) -> Bool {
  height = Int(@north) - @south
  twice_rise = midpoint.twice_latitude - 2 * Int(@south)
  if not (0 <= twice_rise < 2 * height) { return false }

  width = Int(@north_longitude) - @south_longitude
  twice_run = midpoint.twice_longitude - 2 * Int(@south_longitude)
  i128(twice_run) * height < i128(twice_rise) * width
}

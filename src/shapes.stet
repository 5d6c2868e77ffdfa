// What it means for an outline to hold a midpoint. The lookup in regions.stet is proved against
// these definitions, so they mustn't share code with it.
import ./earth { Midpoint, Position }

// The name of the region for midpoints that are in no outline.
pub const outside_name = "(outside)"

// The name of the report's row for all of the regions together, which no outline may have.
pub const total_name = "(total)"

// The last corner joins the first. Outlines with the same name are parts of one region.
pub data Outline { name: Text, corners: List<Position> }

// Sides are straight on the flat map, so one that spans over 180 degrees of longitude goes the long
// way around the globe. Only one between -180 and 180 is taken to mean that, and only along a pole
// or in a band around the world.
pub spec fn fits_flat_map(corners: [Position]) -> Bool {
  (every corner in corners { corner.longitude is -1_800_000_000 | 1_800_000_000 })
    or every i, from in corners { side_fits(from, corners.get(i + 1) else corners[0]) }
}

spec fn side_fits(a: Position, b: Position) -> Bool {
  (west, east) = (min(a.longitude, b.longitude), max(a.longitude, b.longitude))
  is_along_pole = a.latitude == b.latitude and a.latitude is -900_000_000 | 900_000_000
  east - west <= 1_800_000_000
    or (west == -1_800_000_000 and east == 1_800_000_000 and is_along_pole)
}

// The first outline that holds a midpoint names its region.
pub spec fn region_name(outlines: [Outline], midpoint: Midpoint) -> [u8] {
  first = outlines.find_where(outline => holds(outline.corners, midpoint)) else return outside_name
  outlines[first].name
}

// A midpoint is inside if a ray going east from it crosses an odd number of sides.
pub spec fn holds(corners: [Position], midpoint: Midpoint) -> Bool {
  opaque
  crossings(corners, corners.size, midpoint) % 2 == 1
}

// How many of the outline's first `sides` sides the ray crosses.
pub spec fn crossings(corners: [Position], sides: Int, midpoint: Midpoint) -> Int {
  require 0 <= sides <= corners.size

  if sides == 0 { return 0 }
  crossings(corners, sides - 1, midpoint)
    + Int(crosses(corners[sides - 1], corners.get(sides) else corners[0], midpoint))
}

// One end of the side is north of the midpoint and the other isn't, and as seen from the midpoint,
// the side turns anticlockwise toward its northern end.
pub spec fn crosses(a: Position, b: Position, midpoint: Midpoint) -> Bool {
  opaque
  (x, y) = (midpoint.twice_longitude, midpoint.twice_latitude)
  (a_east, a_north) = (2 * a.longitude - x, 2 * a.latitude - y)
  (b_east, b_north) = (2 * b.longitude - x, 2 * b.latitude - y)
  turn = a_east * b_north - b_east * a_north
  (a_north <= 0 < b_north and turn > 0) or (b_north <= 0 < a_north and turn < 0)
}

// A rectangle holds just what's between its sides, with its southern and western borders but not
// the other two. So in a grid, no midpoint is in two cells or falls between them.
pub proof fn rectangle_holds_its_inside(
  south_west: Position,
  north_east: Position,
  midpoint: Midpoint,
) {
  require south_west.latitude <= north_east.latitude, south_west.longitude <= north_east.longitude

  spec south_east = Position { ..south_west, longitude: north_east.longitude }
  spec north_west = Position { ..north_east, longitude: south_west.longitude }
  claim holds([south_west, south_east, north_east, north_west], midpoint)
    == (2 * south_west.latitude <= midpoint.twice_latitude < 2 * north_east.latitude
      and 2 * south_west.longitude <= midpoint.twice_longitude < 2 * north_east.longitude)
}

// A slanting border loses nothing and doubles nothing either. If four corners are cut along a
// diagonal, each midpoint that they held is in exactly one of the halves.
pub proof fn halves_share_a_border(
  a: Position,
  b: Position,
  c: Position,
  d: Position,
  midpoint: Midpoint,
) {
  claim holds([a, b, c, d], midpoint) == (holds([a, b, c], midpoint) != holds([a, c, d], midpoint))
}

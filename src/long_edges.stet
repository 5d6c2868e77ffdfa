// Finds an edge that the flat map would draw the long way around the globe, when it was probably
// meant to cross the 180th meridian. shapes.fits_flat_map has the rule.
import ./earth { Position, half_turn, quarter_turn }
import ./shapes

pub fn has_long_edge(corners: [Position]) -> Bool {
  claim result == not shapes.fits_flat_map(corners)

  is_band = corners.all(is_on_180th_meridian)
  if is_band { return false }
  for i, from in corners {
    to = corners.get(i + 1) else corners[0]
    if earth.crosses_180th_meridian(from, to) and not is_top_or_bottom(from, to) { return true }
  }

  false
}

// Whether the edge is the flat map's whole top or bottom.
fn is_top_or_bottom(from: Position, to: Position) -> Bool {
  is_along_pole = from.latitude == to.latitude and from.latitude.abs() == quarter_turn
  is_along_pole and is_on_180th_meridian(from) and is_on_180th_meridian(to)
}

fn is_on_180th_meridian(corner: Position) -> Bool { corner.longitude.abs() == half_turn }

// Why an input file can be refused, and the words for each reason.

pub data BadLine { file: Text, line_number: Int, problem: Problem }

pub table Problem | message: LogLine {
  // In any file.
  bad_number      | "a number has to be a whole one that fits in 64 bits"
  bad_position    | "expected a latitude from -90 to 90, and then a longitude from -180 to 180"

  // In a plain file of points, roads or regions.
  bad_line_end    | "expected a line feed after the carriage return"
  bad_point       | "expected a point's number, latitude and longitude"
  bad_road        | "expected a road's number, and then the numbers of its points"
  bad_outline     | "expected a name, a colon, and three or more corners with commas between them"
  bad_name        | "a region's name has to be UTF-8"
  reserved_name   | "a region can't be named (total)"
  run_together    | "two lines seem to be run together, since the region's name has a corner in it"
  long_edge       | "an edge spans more than 180 degrees of longitude, so draw two outlines, one on each side of the 180th meridian, or add a corner if the long edge is meant"

  // In XML's own text and markup.
  bad_text        | "expected UTF-8 text, with no control characters"
  cut_short       | "the map is cut short, since the file ends before its root closes"
  bad_markup      | "the XML markup is broken"
  bad_closing_tag | "the closing tag doesn't match the element that's open"
  doctype         | "a DOCTYPE isn't allowed"
  after_root      | "expected only spacing and comments after the root"
  doubled         | "an attribute is given twice"

  // In OpenStreetMap's elements.
  bad_root        | "expected the root to be osm"
  remark          | "the map may be incomplete, since it has a remark, which Overpass adds when it gives up"
  late_node       | "nodes must come first, before any way or relation"
  bad_node        | "expected the node to have an id, a lat and a lon"
  bad_way         | "expected the way to have an id"
  bad_nd          | "expected the nd to have a ref"
  bad_tag         | "expected the tag to have a k and a v"
  bad_member      | "expected the member to have a type and a ref"
  empty_road      | "expected the road to have an nd"
}

// The input that tests of more than one subject use.

pub type Degrees = Int where -20 <= it <= 20

// Plain files with each kind of line, and each kind of fault.
pub const sample_points = "# number lat lon\r\n1 0 8\r\n\r\n1 0.0 8.00\r\n1 5 5\n2 0 9\n3 0 10\n4 0 11\n5 0 12\n10 1 1\n6 1 1"

pub const sample_roads = "70 1 2 3 4\n71 1 9 4 5 8 9\n70 1 2 6\n"
pub const sample_regions = "West: -1 0, -1 10, 1 10, 1 0\nFar Isle: 50 0, 50 1, 51 1\n"

// A map with each kind of element, a conflict and a missing point.
pub const sample_map = """
  \u{feff}<?xml version="1.0"?><osm><!-- </osm> -->
  <node id="1" lat="0" lon="0"/><node id="2" lat="0" lon="0"/><osm></osm>
  <node id="1" lat="0" lon="1"><tag k="\u{20ac}" v="&amp;"/></node>
  <way id="7"><nd ref="1"/><nd ref="9"/><tag k="highway" v="path"/></way>
  <relation><member type="node" ref="1"/></relation>
  </osm>
  """

// A map with no faults, and one road of each class.
pub const three_classes = """
  <osm>
   <node id="1" lat="0.5" lon="0.7"/>
   <node id="2" lat="0.5" lon="0.9"/>
   <node id="3" lat="0.5" lon="1.2"/>
   <node id="4" lat="0.6" lon="1.2"/>
   <way id="10"><nd ref="1"/><nd ref="2"/><nd ref="3"/><tag k="highway" v="primary"/></way>
   <way id="11"><nd ref="1"/><nd ref="4"/><tag k="highway" v="footway"/></way>
   <way id="12"><nd ref="3"/><nd ref="4"/><tag k="highway" v="residential"/></way>
  </osm>

  """

// Roads of one segment each, for points that are numbered from 1.
pub const two_roads = "10 1 2\n11 3 4\n"
pub const three_roads = "10 1 2\n11 3 4\n12 5 6\n"

// Regions that are one degree wide.
pub const one_cell = "East: -1 0, -1 1, 1 1, 1 0\n"
pub const two_cells = "West: 0 0, 0 1, 1 1, 1 0\nEast: 0 1, 0 2, 1 2, 1 1\n"

// Three such regions, with a wide name and two spellings of another.
pub const foreign_cells = """
  東京都千代田区: 0 0, 0 1, 1 1, 1 0
  Ko\u{308}ln: 0 1, 0 2, 1 2, 1 1
  K\u{f6}ln\u{a0}: 0 2, 0 3, 1 3, 1 2

  """

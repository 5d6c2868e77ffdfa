import system { FakeDisk }
import ./helpers { refused, scanner_of }
import ./lines

with Fs, Disk, FileInfo, FileControl = FakeDisk.new()

fn read_map(elements: Str) -> (List<Point>, List<Item>) {
  var reader = Reader.open(scanner_of("<osm>{elements}</osm>"))
  var points = List<Point>(), items = List<Item>()
  while reader.next_points(2) is some(batch) { points += batch.map(each => each.point) }
  while reader.next_item() is some(item) { items.push(item) }
  (points, items)
}

fn refusal_of(elements: Str) -> BadLine? {
  _ = read_map(elements) catch BadLine(bad) { return bad }
  none
}

// Takes tags such as "highway=path,area=no", and returns none if they don't make a road.
fn class_with(tags: Str) -> Text? {
  elements = tags.split(',').map(tag => "<tag k='{tag.replace("=", "' v='")}'/>").join("")
  [:road(_, road)] = read_map("<way id='1'>{elements}<nd ref='2'/></way>").1 else return none
  road.class
}

test class_with {
  "highway=Living_street2"        => "Living_street2"
  "h&#105;ghway=a&#x5f;b"         => "a_b"
  "highway="                      => "(other)"
  "highway=track;path"            => "(other)"
  "highway= path"                 => "(other)"
  "highway=Stra\u{df}e"           => "(other)"
  "highway=(all)"                 => "(other)"
  "highway=,highway=path"         => "(other)"
  "highway=path,highway=track"    => "path"
  "area=no,area=yes,highway=path" => "path"
  "area=Yes,highway=path"         => "path"
  "area=yes,area=no,highway=path" => none
  "highway=path,area=yes"         => none
  "Highway=path,name=highway"     => none
}

fn classes_in(list: Str) -> List<Text>? { parse_classes(list)?.keys() }

test classes_in {
  "primary"            => ["primary"]
  "b,(other),B,_,9,b"  => ["b", "(other)", "B", "_", "9"]
  ""                   => none
  ","                  => none
  "primary,"           => none
  ",primary"           => none
  "primary, secondary" => none
  "track;path"         => none
  "primary-link"       => none
  "Stra\u{df}e"        => none
  "(Other)"            => none
  "(other)s"           => none
  "primary,(all)"      => none
}

test "a skipped or unknown element is ignored with all that it holds" {
  inside = "<node id='5' lat='0' lon='0'/><nd/><tag/><member/><remark/>"
  name = each("node", "way", "relation")
  ignored = each(
    "<{name} id='x' id='' action='delete'>{inside}</{name}>",
    "<{name} visible='false' action='modify'>{inside}</{name}>",
    "<extra action='' action=''>{inside}</extra>",
  )
  elements: List<Text> = [
    "",
    "<node id='1' lat='0' lon='0' visible='true'>",
    "</node>",
    "<way id='2'>",
    "</way>",
    "<relation>",
    "</relation>",
    "",
  ]
  expect read_map(elements.join(ignored)) == ([lines.parse_point("1 0 0")], [:uses([])])
}

test "a relation names just its members that are nodes" {
  members = "<member type='way' ref='1'><nd ref='2'/></member><nd ref='3'/><remark/>"
    + "<member ref='-4' type='node'/><member type='relation' ref='5'/><member type='node' ref='6'/>"
  expect read_map("<relation id='1'>{members}</relation>").1 == [:uses([-4]), :uses([6])]
}

test refusal_of {
  "\n<node\nlat='0' lon='0'/>"                      => refused(2, :bad_node)
  "\n<node id='1' lon='0'/>"                        => refused(2, :bad_node)
  "\n<node id='1' lat='0'/>"                        => refused(2, :bad_node)
  "\n<node id='1' lat='91' lon='0'/>"               => refused(2, :bad_position)
  "\n<node id='1' lat='0' lon='NaN'/>"              => refused(2, :bad_position)
  "\n<node id='9223372036854775808' lat='0' lon='0'/>" => refused(2, :bad_number)
  "\n<node id='1' lat='0' lon='0' lat='0'/>"        => refused(2, :doubled)
  "\n<node action='delete' visible='' visible=''/>" => refused(2, :doubled)
  "\n<way/>"                                        => refused(2, :bad_way)
  "<way id='1'>\n<nd/></way>"                       => refused(2, :bad_nd)
  "<way id='1'>\n<nd ref=''/></way>"                => refused(2, :bad_number)
  "<way id='1'>\n<tag v='path'/></way>"             => refused(2, :bad_tag)
  "<way id='1'>\n<tag k='highway'/></way>"          => refused(2, :bad_tag)
  "<way id='1'>\n<tag k='name' k='highway' v='a'/></way>" => refused(2, :doubled)
  "<way id='1'>\n<tag v='no' k='area' v='yes'/></way>" => refused(2, :doubled)
  "<way id='1'>\n<tag k='name'/></way>"             => none
  "\n<way id='1'>\n<tag v='path' k='highway'/>\n</way>" => refused(2, :empty_road)
  "<relation>\n<member ref='1'/></relation>"        => refused(2, :bad_member)
  "<relation>\n<member type='node'/></relation>"    => refused(2, :bad_member)
  "<relation>\n<member type='node' ref='1.0'/></relation>" => refused(2, :bad_number)
  "<relation/><bounds/>\n<node id='1' lat='0' lon='0'/>" => refused(2, :late_node)
  "<way id='1'/>\n<remark action='delete'/>"        => refused(2, :remark)
}

test "another root is refused" {
  expect Reader.open(scanner_of(each("\n<osmChange/>", "\n<html><osm/>"))) fails BadLine {
    line_number: 2,
    problem: :bad_root,
    ..,
  }
}

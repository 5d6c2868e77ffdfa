// Reads an OpenStreetMap file: first its nodes, and then its ways and relations.
import ./earth { Position }
import ./features { Point, PointOnLine, Road }
import ./problems { BadLine, Problem }
import ./scanner { Scanner }
import ./xml

const other_class = "(other)"

// The innermost open element, the end of the root, or a fault that's yet to be reported.
type Place = root | node | way | relation | end | fault(BadLine)

// `uses` has points that a relation names, or a way that isn't a road.
pub type Item = road(line_number: Int, road: Road) | uses(points: List<Int>)

pub type Reader { markup: xml.Reader, place: Place }

pub fn Reader.open(take scanner: Scanner) -> Reader {
  var markup = xml.Reader.open(scanner)
  if markup.name() != "osm" { fail markup.refusal(:bad_root) }
  place = next_element(edit markup)
  Reader { markup, place }
}

// Returns the points of up to `count` more nodes. The points before a fault may have conflicts,
// so they're returned, and it's left to `next_item` to fail.
pub fn Reader.next_points(edit self, count: Size) -> List<PointOnLine>? {
  if @place is not :node { return none }
  var batch = List<PointOnLine>()
  while batch.size < count and @place is :node {
    @place = {
      read_node(edit @markup, edit batch)
      next_element(edit @markup)
    } catch BadLine(bad) {
      :fault(bad)
    }
  }

  batch
}

// Call this once there are no more points. It only returns none if the whole file was sound.
pub fn Reader.next_item(edit self) -> Item? {
  claim if succeeds and result is some(:road(_, road)) { road.class is not none }

  loop {
    match @place {
      :node => fail @markup.refusal(:late_node)
      :way => {
        @place = :root
        return read_way(edit @markup)
      }
      :relation => if next_member(edit @markup) is some(point) { return :uses([point]) }
      :fault(bad) => fail bad
      :root => {}
      :end => {
        @markup.finish()
        return none
      }
    }

    @place = next_element(edit @markup)
  }
}

// Opens the root's next child that isn't unknown or skipped.
fn next_element(edit markup: xml.Reader) -> Place {
  while markup.next_child((name, _) => name is "id" | "lat" | "lon" | "action" | "visible") {
    element: Place? = match markup.name() {
      "node" => :node
      "way" => :way
      "relation" => :relation
      "remark" => fail markup.refusal(:remark)
      else => none
    }

    if element is some(known) and not is_skipped(markup) { return known }
    markup.close()
  }

  :end
}

fn is_skipped(markup: xml.Reader) -> Bool {
  (action, visible) = (markup.attribute("action"), markup.attribute("visible"))
  action is some("delete") or visible is some("false")
}

// The point goes in the batch before the node's children are read, so that a fault among them
// doesn't hide its conflict.
fn read_node(edit markup: xml.Reader, edit batch: List<PointOnLine>) {
  batch.push(PointOnLine { line_number: markup.line_number(), point: point_of(markup) })
  edit added = batch[batch.size - 1]
  added.point.is_tagged = read_has_tag(edit markup)
}

fn point_of(markup: xml.Reader) -> Point {
  number = number_in(markup, "id", :bad_node)
  latitude = required(markup, "lat", :bad_node)
  longitude = required(markup, "lon", :bad_node)
  position = Position.parse(latitude, longitude) else fail markup.refusal(:bad_position)
  Point { number, position }
}

fn read_has_tag(edit markup: xml.Reader) -> Bool {
  var has_tag = false
  while markup.next_child((_, _) => false) {
    if markup.name() == "tag" { has_tag = true }
    markup.close()
  }

  has_tag
}

fn read_way(edit markup: xml.Reader) -> Item {
  claim if succeeds and result is :road(_, road) { road.class is not none }

  line_number = markup.line_number()
  number = number_in(markup, "id", :bad_way)
  var points = List<Int>(), class: Text? = none, is_area: Bool? = none
  while markup.next_child(is_wanted_in_way) {
    if markup.name() == "nd" {
      points.push(number_in(markup, "ref", :bad_nd))
    } else if markup.name() == "tag" {
      key = required(markup, "k", :bad_tag)
      if key == "highway" and class is none { class = class_of(required(markup, "v", :bad_tag)) }
      if key == "area" and is_area is none { is_area = required(markup, "v", :bad_tag) == "yes" }
    }

    markup.close()
  }

  if class is none or is_area == true { return :uses(points) }
  if points.is_empty() { fail BadLine { ..markup.refusal(:empty_road), line_number } }
  :road(line_number, Road { number, points, class })
}

// A tag's value isn't even held, if its key comes first and shows that it doesn't matter.
fn is_wanted_in_way(name: [u8], earlier: xml.Attributes) -> Bool {
  name is "ref" | "k"
    or (name == "v" and earlier.first_value("k") is none | some("highway" | "area"))
}

fn class_of(value: [u8]) -> Text {
  is_plain = not value.is_empty() and value.all(c => c.is_letter() or c.is_digit() or c == '_')
  if is_plain { value.utf8_lossy() } else { other_class }
}

// Reads a list such as "primary,(other)". Returns none if a name in it couldn't be a road's class.
pub fn parse_classes(list: Str) -> Set<Text>? {
  var classes = Set<Text>()
  for name in list.split(',') {
    if class_of(name) != name { return none }
    classes.add(name)
  }

  classes
}

// Returns the relation's next member that's a node.
fn next_member(edit markup: xml.Reader) -> Int? {
  while markup.next_child((name, _) => name is "type" | "ref") {
    is_node = markup.name() == "member" and required(markup, "type", :bad_member) == "node"
    point = if is_node { number_in(markup, "ref", :bad_member) } else { none }
    markup.close()
    if is_node { return point }
  }

  none
}

fn required(markup: xml.Reader, name: [u8], if_missing: Problem) -> [u8] {
  from markup

  markup.attribute(name) else fail markup.refusal(if_missing)
}

fn number_in(markup: xml.Reader, name: [u8], if_missing: Problem) -> Int {
  required(markup, name, if_missing).to_int() else fail markup.refusal(:bad_number)
}

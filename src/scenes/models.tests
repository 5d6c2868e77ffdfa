// Whole reports on generated maps, against slow models that share no code with the program.
import server/scenarios { CommandResult }
import ./samples { Degrees }
import ./tool { run_on, run_on_osm, unpadded_lines, with_tool }

// There are few numbers, so that they often repeat or are missing. The points lie on the equator,
// where a segment's length and midpoint can be worked out by hand.
type Number = Int where -2 <= it <= 9

const model_regions = "A: -1 0, -1 10, 1 10, 1 0\nB: -1 5, -1 15, 1 15, 1 5\n"

// The models leave out the lines about memory, and don't line up their columns.
fn expect_as_modeled(result: CommandResult, expected: [Text]) {
  expect result.exit_code == 0 and result.stderr == ""
  expect unpadded_lines(result.stdout.cut_text("bytes for road numbers").0) == expected
}

// Returns the report's lines up to those about memory, with single spaces between their words.
fn model_report(points: [(Number, Degrees)], roads: [(Number, List<Number>)]) -> List<Text> {
  var out = List<Text>(), first = Map<Int, Int>(), used = Set<Int>()
  for i, (number, x) in points {
    kept = first.get_or_insert(number, x)
    if kept == x { continue }
    out.push(
      "conflict: point {number} stays at 0.0000000 {kept}.0000000, "
        + "but line {i + 1} has 0.0000000 {x}.0000000"
    )
  }

  var segments = List<(Text, Int)>()
  for i, (road, numbers) in roads {
    if roads[..i].find_where(earlier => earlier.0 == road) is some(earlier) {
      out.push("repeat: road {road} is on line {earlier + 1}, so line {i + 1} is skipped")
      continue
    }

    var lacks = List<Text>()
    for at, number in numbers {
      used.add(number)
      if not first.has(number) { lacks.push_unique("{number}") }
      if at > 0 and first.get(numbers[at - 1]) is some(a) and first.get(number) is some(b) {
        name = if 0 <= a + b < 20 { "A" } else if 10 <= a + b < 30 { "B" } else { "(outside)" }
        mm = (F64((a - b).abs()) * 111_195_080.233533).round().to_int() else panic("it's small")
        segments.push((name, mm))
      }
    }

    noun = if lacks.size == 1 { "point" } else { "points" }
    if lacks.size > 0 {
      out.push("missing: road {road} lacks {noun} {lacks.join(" ")}")
    }
  }

  for number in first.keys().sorted() {
    if not used.has(number) { out.push("unused: point {number}") }
  }

  kinds = out.map(line => line.cut(':').0)
  counts = [
    "",
    "roads: {Set.of(roads.map(road => road.0)).size}",
    "roads with missing points: {kinds.count(kind => kind == "missing")}",
    "repeated roads: {kinds.count(kind => kind == "repeat")}",
    "points: {first.size}",
    "unused points: {kinds.count(kind => kind == "unused")}",
    "conflicting lines: {kinds.count(kind => kind == "conflict")}",
  ]
  out.push("region segments metres")
  for name in ["A", "B", "(outside)", "(total)"] {
    own = segments.filter(segment => segment.0 == name or name == "(total)")
    mm = own.sum(segment => segment.1)
    out.push("{name} {own.size} {mm / 1000}.{(mm % 1000).zero_pad(3)}")
  }

  out + counts
}

test "the report matches a plain model" (
  points: List<(Number, Degrees)>,
  starts: List<(Number, Number, List<Number>)>,
) with scenarios {
  roads = starts.map(((road, first, rest)) => (road, [first] + rest))
  point_lines = points.map(((number, x)) => "{number} 0 {x}")
  road_lines = roads.map(((road, numbers)) => "{road} {numbers.map(n => "{n}").join(" ")}")
  with_tool(() => {
    result = run_on(point_lines.join("\n"), road_lines.join("\n"), model_regions)
    expect_as_modeled(result, model_report(points, roads))
  })
}

// Each is a way's tags, and the class that they give it if it's a road.
table Tagging | tags: Str                     | class: Str? {
  path        | "<tag k='highway' v='path'/>" | "path"
  trunk       | "<tag v='Trunk' k='highway'/><tag k='highway' v='path'/>" | "Trunk"
  mixed       | "<tag k='area' v='no'/><tag k='highway' v='path;track'/>" | "(other)"
  square      | "<tag k='highway' v='path'/><tag k='area' v='yes'/>" | none
  building    | "<tag k='building' v='yes'/>" | none
}

table State | attribute: Str    | is_skipped: Bool {
  plain     | ""                | false
  modified  | "action='modify'" | false
  visible   | "visible='true'"  | false
  deleted   | "action='delete'" | true
  hidden    | "visible='false'" | true
}

data Node { state: State, number: Number, x: Degrees, is_tagged: Bool }
data Way { number: Number, first: Number, tagging: Tagging, rest: List<Number> }
type Later = way(Way) | relation(members: List<(Bool, Number)>)

fn Node.text(self) -> Text {
  rest = if @is_tagged { "><tag k='a' v='b'/></node>" } else { "/>" }
  "<node lon='{@x}' id='{@number}' {@state.attribute} lat='0'{rest}"
}

fn Later.text(self, state: State) -> Text {
  match self {
    :way(way) => {
      "<way id='{way.number}' {state.attribute}><nd ref='{way.first}'/>{way.tagging.tags}"
        + "{way.rest.map(number => "<nd ref='{number}'/>").join("")}</way>"
    }
    :relation(members) => {
      inside = members.map(((is_node, number)) => {
        "<member type='{if is_node { "node" } else { "way" }}' ref='{number}'/>"
      })

      "<relation {state.attribute}>{inside.join("")}</relation>"
    }
  }
}

// The plain model gives the report, and a class's rows are those of its roads by themselves.
// Every element is on line 1.
fn model_osm_report(nodes: [Node], later: [Later]) -> List<Text> {
  var used = nodes.filter(node => node.is_tagged).map(node => node.number)
  var roads = List<(Number, List<Number>)>(), by_class = Map<Text, List<(Number, List<Number>)>>()
  for element in later {
    match element {
      :relation(members) => used += members.filter(member => member.0).map(member => member.1)
      :way(way) => {
        road = (way.number, [way.first] + way.rest)
        if way.tagging.class is some(class) {
          if roads.all(earlier => earlier.0 != road.0) {
            by_class.get_or_insert(class, []).push(road)
          }

          roads.push(road)
        } else {
          used += road.1
        }
      }
    }
  }

  points = nodes.map(node => (node.number, node.x))
  var out = List<Text>()
  for line in model_report(points, roads) {
    words = line.words().list()
    match words {
      ["unused:", _, number] => if used.all(other => "{other}" != number) { out.push(line) }
      ["unused", ..] => out.push("unused points: {out.count(each => each.starts_with("unused:"))}")
      ["region", ..] => out.push("region class segments metres")
      ["A" | "B" | "(outside)" | "(total)", ..] => {
        out.push(line.replace_first(" ", " (all) "))
        for class in by_class.keys().sorted() {
          for row in model_report(points, by_class[class]) {
            if row.starts_with(words[0]) and not row.contains(" 0 ") {
              out.push(row.replace_first(" ", " {class} "))
            }
          }
        }
      }
      ["conflict:", ..] => out.push("{line.cut(',').0}, but line 1 {words.last_items(3).join(" ")}")
      ["repeat:", _, road, ..] => out.push("repeat: road {road} is on line 1, so line 1 is skipped")
      else => out.push(line)
    }
  }

  out
}

test "an OpenStreetMap file's report matches a plain model" (
  nodes: List<Node>,
  later: List<(State, Later)>,
) with scenarios {
  elements = nodes.map(node => node.text()) + later.map(((state, each)) => each.text(state))
  expected = model_osm_report(
    nodes.filter(node => not node.state.is_skipped),
    later.filter(each => not each.0.is_skipped).map(each => each.1),
  )
  with_tool(() => {
    result = run_on_osm("<osm>{elements.join("")}</osm>", model_regions)
    expect_as_modeled(result, expected)
  })
}

// The last two are classes that no road has.
table Listed | class: Str {
  path       | "path"
  trunk      | "Trunk"
  other      | "(other)"
  lower_case | "trunk"
  prefix     | "pat"
}

// Does what the council did by hand: it keeps the listed rows of the full report, and adds them up.
fn model_only_report(nodes: [Node], later: [Later], listed: [Text]) -> List<Text> {
  var class_by_road = Map<Int, Text>()
  for element in later {
    if element is :way(way) and way.tagging.class is some(class) {
      _ = class_by_road.get_or_insert(way.number, class)
    }
  }

  full = model_osm_report(nodes, later)
  var out = List<Text>()
  for line in full {
    match line.words().list() {
      [region, "(all)", ..] => {
        var rows = List<Text>(), segments = 0, mm = 0
        for class in Set.of(listed).keys().sorted() {
          if full.first_where(each => each.starts_with("{region} {class} ")) is some(row) {
            rows.push(row)
            segments += number_in_row(row, 2)
            mm += number_in_row(row, 3)
          } else if region == "(total)" {
            rows.push("(total) {class} 0 0.000")
          }
        }

        out.push("{region} (all) {segments} {mm / 1000}.{(mm % 1000).zero_pad(3)}")
        out += rows
      }
      ["A" | "B" | "(outside)" | "(total)", ..] => {}
      ["roads:", _] => {
        out.push("roads: {class_by_road.count((_, class) => listed.has(class))}")
        out.push("roads passed over: {class_by_road.count((_, class) => not listed.has(class))}")
      }
      else => out.push(line)
    }
  }

  out
}

fn number_in_row(row: Str, column: Int) -> Int {
  row.words().list()[column].replace(".", "").to_int() else panic("the column has a number")
}

test "with --only, the report is the full one's listed rows and their sums" (
  nodes: List<Node>,
  later: List<Later>,
  first: Listed,
  rest: List<Listed>,
) with scenarios {
  listed: List<Text> = ([first] + rest.first_items(3)).map(each => "{each.class}")
  elements = nodes.map(node => node.text()) + later.map(each => each.text(:plain))
  expected = model_only_report(nodes.filter(node => not node.state.is_skipped), later, listed)
  with_tool(() => {
    result =
      run_on_osm("<osm>{elements.join("")}</osm>", model_regions, "--only {listed.join(",")}")
    expect_as_modeled(result, expected)
  })
}

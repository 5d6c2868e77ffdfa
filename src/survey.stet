// One run's work: it takes all of the points and then the roads, and passes on each fault it finds.
import ./classes { ClassTotals }
import ./earth { Position }
import ./features { Point, PointOnLine, Road, points_in }
import ./points { Points }
import ./regions { Regions }
import ./sparse
import ./totals { Total, Totals, road_mm_in, road_segments_in }

const road_entry_bytes = 16

// A fault in the map. Each is passed on as soon as it's found, so that none has to be kept.
pub type Finding =
  | conflict(line_number: Int, point: Point, kept: Position)
  | repeat(line_number: Int, road: Int, first_line_number: Int)
  | missing(road: Int, points: List<Int>)
  | unused(point: Int)

pub data Counts {
  roads: Int = 0,
  passed_over_roads: Int = 0,
  roads_with_missing_points: Int = 0,
  repeated_roads: Int = 0,
  unused_points: Int = 0,
  conflicts: Int = 0,
}

pub data Summary {
  by_region: List<(Text, Total)>,
  overall: Total,
  by_class: ClassTotals,
  only: Set<Text>?,
  counts: Counts,
  points: Size,
  slots: Int,
  point_bytes: Int,
  road_bytes: Int,
}

// `given` is every point so far, even a repeated one. `roads` is every road that wasn't a repeat,
// even one that was passed over. `named` is every number that something other than a road has
// named.
pub type Survey {
  regions: Regions,
  pub readonly only: Set<Text>?,  // The classes to measure, or none for every road.
  points: Points,
  road_lines: sparse.Table<Int>,  // The line on which each road's number first came.
  totals: Totals,
  counts: Counts,
  pub readonly given: ProofOnly<List<Point>> = proof_only([]),
  pub readonly roads: ProofOnly<List<Road>> = proof_only([]),
  pub readonly named: ProofOnly<List<Int>> = proof_only([]),
}
  // No point is lost or made up, and each has the first position that it was given.
  claim every number: Int {
    @points.position_of(number) == first_position(@given, number)
  }
  claim every number: Int {
    @points.is_unused(number) == is_unused(@given, @roads, @named, number)
  }
  claim every number: Int {
    @road_lines.contents.has(number) == @roads.any(road => road.number == number)
  }
  claim @points.count() == distinct_numbers(@given)
  // The totals are those of the roads' own points.
  claim @totals.by_region.size == @regions.names.size
  claim every region, total in @totals.by_region {
    is_total(total, @regions, region, @given, listed_roads(@roads, @only))
  }
  claim @totals.by_region.sum(total => total.segments)
    == whole_segments(@given, listed_roads(@roads, @only))
  claim every region, total in @totals.by_region {
    are_classes(@totals.by_class, @regions, region, @given, @roads, @only)
      and classes_add_up(@totals.by_class, region, total, @roads)
  }
  claim every method {
    identical(@regions, old @regions) and identical(@only, old @only)
  }

spec fn first_position(given: [Point], number: Int) -> Position? {
  given[try given.find_where(point => point.number == number)].position
}

spec fn is_given(given: [Point], number: Int) -> Bool {
  claim result == (first_position(given, number) is not none)

  given.any(point => point.number == number)
}

spec fn is_unused(given: [Point], roads: [Road], named: [Int], number: Int) -> Bool {
  is_given(given, number)
    and not given.any(point => point.number == number and point.is_tagged)
    and not roads.any(road => road.points.has(number))
    and not named.has(number)
}

spec fn distinct_numbers(given: [Point]) -> Int {
  last = given.last() else return 0
  earlier = given[..given.size - 1]
  distinct_numbers(earlier) + Int(not is_given(earlier, last.number))
}

spec fn is_listed(class: Text?, only: Set<Text>?) -> Bool {
  match (class, only) {
    (_, none) => true
    (none, some(_)) => false
    (some(name), some(listed)) => listed.has(name)
  }
}

spec fn listed_roads(roads: [Road], only: Set<Text>?) -> [Road] {
  roads.filter(road => is_listed(road.class, only))
}

spec fn stops_of(given: [Point], road: Road) -> [Position?] {
  opaque
  road.points.map(number => first_position(given, number))
}

spec fn is_total(
  total: Total,
  regions: Regions,
  region: Int,
  given: [Point],
  roads: [Road],
) -> Bool {
  total.segments == roads.sum(road => road_segments_in(regions, region, stops_of(given, road)))
    and total.mm == roads.sum(road => road_mm_in(regions, region, stops_of(given, road)))
}

// A listed class's total in this region is that of all the roads which have the class, whatever
// else is listed. Any other class has nothing.
spec fn are_classes(
  by_class: ClassTotals,
  regions: Regions,
  region: Int,
  given: [Point],
  roads: [Road],
  only: Set<Text>?,
) -> Bool {
  every class: Text {
    total = by_class.total_of(region, class)
    if is_listed(class, only) {
      is_total(total, regions, region, given, roads.filter(road => road.class == class))
    } else {
      total == Total {}
    }
  }
}

// Plain files have no classes to add up.
spec fn classes_add_up(by_class: ClassTotals, region: Int, total: Total, roads: [Road]) -> Bool {
  roads.any(road => road.class is none)
    or (by_class.segments_of_region(region) == total.segments
      and by_class.mm_of_region(region) == total.mm)
}

// How often a road has two numbers side by side that were both given.
spec fn whole_segments(given: [Point], roads: [Road]) -> Int {
  roads.sum(road => totals.whole_segments(stops_of(given, road)))
}

pub spec fn Survey.has_only_points(self) -> Bool { @roads.is_empty() and @named.is_empty() }

pub fn Survey.new(take regions: Regions, take only: Set<Text>? = none) -> Survey {
  claim result.given == [] and result.has_only_points() and result.counts == Counts {}
  claim result.regions.outlines == regions.outlines and identical(result.only, only)

  Survey {
    totals: Totals.new(regions),
    regions,
    only,
    points: Points.new(),
    road_lines: sparse.Table.new<Int>(),
    counts: Counts {},
  }
}

// A batch of `sparse.prefetch_batch` is fastest.
pub fn Survey.add_points<E>(edit self, batch: [PointOnLine], flag: fn(Finding) fails E) {
  proved require @has_only_points()
  claim @has_only_points()
  claim if succeeds { @given == old @given + points_in(batch) }

  @points.prefetch(batch.map(each => each.point.number))
  for i, next in batch {
    invariant @has_only_points() and @given == old @given + points_in(batch[..i])

    if @add_point(next.line_number, next.point) is some(conflict) { flag(conflict) }
  }
}

fn Survey.add_point(edit self, line_number: Int, point: Point) -> Finding? {
  proved require @has_only_points()
  claim @has_only_points() and @given == old @given + [point]

  // A line is flagged exactly when it disagrees with the first line that has its number.
  claim if first_position(old @given, point.number) is some(first) and first != point.position {
    result == :conflict(line_number, point, first)
  } else {
    result is none
  }

  claim @counts == Counts { ..old @counts, conflicts: @counts.conflicts }
  claim @counts.conflicts == old @counts.conflicts + Int(result is not none)

  @given = proof_only(@given + [point])

  conflict = @points.add(point.number, point.position)
  if point.is_tagged { _ = @points.visit_one(point.number) }
  kept = try conflict
  @counts.conflicts += 1
  :conflict(line_number, point, kept)
}

pub fn Survey.add_road(edit self, line_number: Int, road: Road) -> Finding? {
  spec is_repeat = (old @roads).any(earlier => earlier.number == road.number)
  claim (result is some(:repeat(_, _, _))) == is_repeat
  claim if result is some(:repeat(_, reported, _)) { reported == road.number }
  claim @given == old @given and @roads == if is_repeat { old @roads } else { old @roads + [road] }
  claim @named == old @named

  // Any other road is reported exactly when it lacks a point, along with all that it lacks.
  claim if not is_repeat {
    if road.points.all(number => is_given(@given, number)) {
      result is none
    } else {
      result is some(:missing(reported, lacks)) and reported == road.number and every number: Int {
        lacks.has(number) == (road.points.has(number) and not is_given(@given, number))
      }
    }
  }

  spec is_wanted = is_listed(road.class, old @only)
  claim @counts.roads == old @counts.roads + Int(not is_repeat and is_wanted)
    and @counts.passed_over_roads
      == old @counts.passed_over_roads + Int(not is_repeat and not is_wanted)
    and @counts.repeated_roads == old @counts.repeated_roads + Int(is_repeat)
    and @counts.roads_with_missing_points
      == old @counts.roads_with_missing_points + Int(result is some(:missing(_, _)))
    and @counts.conflicts == old @counts.conflicts
    and @counts.unused_points == old @counts.unused_points

  if @road_lines.add(road.number, line_number) is some(first_line_number) {
    @counts.repeated_roads += 1
    return :repeat(line_number, road.number, first_line_number)
  }

  @roads = proof_only(@roads + [road])
  stops = @points.visit(road.points)
  prove stops == stops_of(@given, road)
  if is_measured(road, @only) {
    @counts.roads += 1
    @totals.add_road(@regions, stops, road.class)
  } else {
    @counts.passed_over_roads += 1
  }

  if stops.all(stop => stop is not none) { return none }
  @counts.roads_with_missing_points += 1
  :missing(road.number, missing_points(road, stops))
}

fn is_measured(road: Road, only: Set<Text>?) -> Bool {
  listed = only else return true
  road.class is some(class) and listed.has(class)
}

// Takes the points that a relation names, or a way that isn't a road. They needn't have been given.
pub fn Survey.mark_used(edit self, numbers: [Int]) {
  claim @named == old @named + numbers
  claim @given == old @given and @roads == old @roads and @counts == old @counts

  @named = proof_only(@named + numbers)
  _ = @points.visit(numbers)
}

pub fn Survey.finish<E>(take self, flag: fn(Finding) fails E) -> Summary {
  // Each point that has no tag, and that nothing names, is flagged once, and no other is.
  claim if succeeds {
    every number: Int {
      flag_unused(number).calls.size == Int(is_unused(@given, @roads, @named, number))
    }
  }

  claim if succeeds {
    result.counts.unused_points == @counts.unused_points + flag_unused.calls.size
      and result.counts == Counts { ..@counts, unused_points: result.counts.unused_points }
  }

  // Each region's row has the segments whose midpoints it holds, and every whole segment of a
  // listed road is in one.
  claim if succeeds {
    result.by_region.size == @regions.names.size and every region, row in result.by_region {
      row.0 == @regions.names[region]
        and is_total(row.1, @regions, region, @given, listed_roads(@roads, @only))
    }
  }

  claim if succeeds {
    result.overall.segments == whole_segments(@given, listed_roads(@roads, @only))
      and result.overall.mm == result.by_region.sum(row => row.1.mm)
  }

  claim if succeeds {
    every region, row in result.by_region {
      are_classes(result.by_class, @regions, region, @given, @roads, @only)
        and classes_add_up(result.by_class, region, row.1, @roads)
    }
  }

  claim if succeeds { identical(result.only, @only) }
  claim if succeeds { result.points == distinct_numbers(@given) }

  // The bytes are those of the points, and of no other table.
  claim if succeeds {
    result.point_bytes >= 16 * result.points + result.slots / 4
      and 4 * (result.point_bytes - (1 << 20) - 16) <= 71 * result.points
      and 4 * result.points <= 3 * result.slots
  }

  var summary = Summary {
    by_region: List.filled_by(@regions.names.size, i => (@regions.names[i], @totals.by_region[i])),
    overall: @totals.overall(),
    by_class: (take @totals).into_classes(),
    only: @only,
    counts: @counts,
    points: @points.count(),
    slots: @points.slot_count(),
    point_bytes: @points.bytes_spent(),
    road_bytes: @road_lines.bytes_spent(road_entry_bytes),
  }

  var unused = (take @points).into_unused()
  spec all_unused = unused
  while unused.next() is some(number) {
    invariant every other: Int {
      flag_unused(other).calls.size + unused.count_of(other) == all_unused.count_of(other)
    }

    summary.counts.unused_points += 1
    flag_unused(number, flag)
  }

  summary
}

// A claim can count the calls of a function, but not those of a parameter.
fn flag_unused<E>(number: Int, flag: fn(Finding) fails E) { flag(:unused(number)) }

// Lists each missing point once, in the road's order.
fn missing_points(road: Road, stops: [Position?]) -> List<Int> {
  proved require stops.size == road.points.size
  claim every number: Int {
    result.has(number) == any i, stop in stops { stop is none and road.points[i] == number }
  }

  var missing = Set<Int>()
  for i, stop in stops {
    invariant every number: Int {
      missing.has(number) == any j in 0..i { stops[j] is none and road.points[j] == number }
    }

    if stop is none { missing.add(road.points[i]) }
  }

  missing.keys()
}

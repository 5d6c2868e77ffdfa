// One run's work: it takes all of the points and then the roads, and passes on each fault it finds.
import ./earth { Position }
import ./lines { Point, Road }
import ./points { Points }
import ./regions { Regions }
import ./sparse
import ./totals { Total, Totals }

const road_entry_bytes = 16

// A fault in the map. Each is passed on as soon as it's found, so that none has to be kept.
pub type Finding =
  | conflict(line_number: Int, point: Point, kept: Position)
  | repeat(line_number: Int, road: Int, first_line_number: Int)
  | missing(road: Int, points: List<Int>)
  | unused(point: Int)

pub data Counts {
  roads: Int = 0,
  broken_roads: Int = 0,
  repeated_roads: Int = 0,
  unused_points: Int = 0,
  conflicts: Int = 0,
}

pub data Summary {
  by_region: List<(Text, Total)>,
  overall: Total,
  counts: Counts,
  points: Size,
  slots: Int,
  point_bytes: Int,
  road_bytes: Int,
}

pub type Survey {
  regions: Regions,
  points: Points,
  road_lines: sparse.Table<Int>,  // The line on which each road's number first came.
  totals: Totals,
  counts: Counts,
}

pub fn Survey.new(take regions: Regions) -> Survey {
  totals = Totals.new(regions)
  Survey {
    regions,
    points: Points.new(),
    road_lines: sparse.Table.new<Int>(),
    totals,
    counts: Counts {},
  }
}

// Each point comes with its line's number. A batch of `sparse.prefetch_batch` is fastest.
pub fn Survey.add_points<E>(edit self, batch: [(Int, Point)], flag: fn(Finding) fails E) {
  @points.prefetch(batch.map(((_, point)) => point.number))
  for (line_number, point) in batch {
    if @points.add(point.number, point.position) is some(kept) {
      @counts.conflicts += 1
      flag(:conflict(line_number, point, kept))
    }
  }
}

pub fn Survey.add_road<E>(edit self, line_number: Int, road: Road, flag: fn(Finding) fails E) {
  if @road_lines.add(road.number, line_number) is some(first_line_number) {
    @counts.repeated_roads += 1
    flag(:repeat(line_number, road.number, first_line_number))
    return
  }

  @counts.roads += 1
  stops = @points.visit(road.points)
  @totals.add_road(@regions, stops)
  if stops.any(stop => stop is none) {
    @counts.broken_roads += 1
    flag(:missing(road.number, missing_points(road, stops)))
  }
}

pub fn Survey.finish<E>(take self, flag: fn(Finding) fails E) -> Summary {
  var summary = Summary {
    by_region: List.filled_by(@regions.names.size, i => (@regions.names[i], @totals.by_region[i])),
    overall: @totals.overall(),
    counts: @counts,
    points: @points.count(),
    slots: @points.slot_count(),
    point_bytes: @points.bytes_spent(),
    road_bytes: @road_lines.bytes_spent(road_entry_bytes),
  }

  var unused = (take @points).into_unused()
  while unused.next() is some(number) {
    summary.counts.unused_points += 1
    flag(:unused(number))
  }

  summary
}

// Lists each missing point once, in the road's order.
fn missing_points(road: Road, stops: [Position?]) -> List<Int> {
  var missing = Set<Int>()
  for i, stop in stops {
    if stop is none { missing.add(road.points[i]) }
  }

  missing.keys()
}

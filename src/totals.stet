// The length of road in each region.
import ./classes { ClassTotals }
import ./earth { Position }
import ./regions { Regions }
import ./shapes

// Lengths are whole millimetres, so that sums are exact in any order. An Int could overflow on a
// gigabyte of very long segments.
pub data Total { segments: Int = 0, mm: i128 = 0 }

pub fn Total.add_segment(edit self, mm: Size) {
  @segments += 1
  @mm += mm
}

// `by_region` has an item for each of the regions' names.
pub type Totals { pub readonly by_region: List<Total>, pub readonly by_class: ClassTotals }

pub fn Totals.new(regions: Regions) -> Totals {
  Totals { by_region: List.filled(regions.names.size, Total {}), by_class: ClassTotals.new() }
}

// `stops` has the position of each of the road's points in order, or none where it's missing.
pub fn Totals.add_road(edit self, regions: Regions, stops: [Position?], class: Text? = none) {
  // A region gains just the segments whose ends are both present and whose midpoint it holds.
  claim @by_region.size == old @by_region.size
  claim every region in 0..@by_region.size {
    @by_region[region].segments
        == (old @by_region)[region].segments + road_segments_in(regions, region, stops)
      and @by_region[region].mm == (old @by_region)[region].mm + road_mm_in(regions, region, stops)
  }

  // No segment is dropped or counted twice, and none bridges a gap, wherever the regions are.
  claim @by_region.sum(total => total.segments)
    == (old @by_region).sum(total => total.segments) + whole_segments(stops)

  // The road's class gains what each region does, and no other class gains anything.
  claim @is_gain_in_class(old self, class)

  if stops.is_empty() { return }
  for i in 1..stops.size {
    invariant every region in 0..@by_region.size {
      @by_region[region].segments
          == (old @by_region)[region].segments + road_segments_in(regions, region, stops[..i])
        and @by_region[region].mm
          == (old @by_region)[region].mm + road_mm_in(regions, region, stops[..i])
    }

    invariant @by_region.sum(total => total.segments)
      == (old @by_region).sum(total => total.segments) + whole_segments(stops[..i])

    invariant @is_gain_in_class(old self, class)

    if (stops[i - 1], stops[i]) is (some(from), some(to)) {
      region = regions.locate(earth.midpoint(from, to))
      mm = earth.distance_mm(from, to)
      @by_region[region].add_segment(mm)
      if class is some(name) { @by_class.add_segment(region, name, mm) }
    }
  }
}

pub fn Totals.overall(self) -> Total {
  Total { segments: @by_region.sum(total => total.segments), mm: @by_region.sum(total => total.mm) }
}

pub fn Totals.into_classes(take self) -> ClassTotals { take @by_class }

pub spec fn Totals.is_gain_in_class(self, before: Totals, class: Text?) -> Bool {
  @by_region.size == before.by_region.size and every region in 0..@by_region.size {
    segments = @by_region[region].segments - before.by_region[region].segments
    mm = @by_region[region].mm - before.by_region[region].mm
    (class is none
        or (@by_class.segments_of_region(region)
            == before.by_class.segments_of_region(region) + segments
          and @by_class.mm_of_region(region) == before.by_class.mm_of_region(region) + mm))
      and every name: Text {
        (was, now) = (before.by_class.total_of(region, name), @by_class.total_of(region, name))
        if class == name {
          now.segments == was.segments + segments and now.mm == was.mm + mm
        } else {
          now == was
        }
      }
  }
}

pub spec fn whole_segments(stops: [Position?]) -> Int {
  if stops.size < 2 { return 0 }
  whole_segments(stops[..stops.size - 1])
    + Int(stops[stops.size - 2] is not none and stops[stops.size - 1] is not none)
}

// These two measure the part of one road that counts toward a region.
pub spec fn road_segments_in(regions: Regions, region: Int, stops: [Position?]) -> Int {
  if stops.size < 2 { return 0 }
  road_segments_in(regions, region, stops[..stops.size - 1])
    + Int(last_segment_in(regions, region, stops) is not none)
}

pub spec fn road_mm_in(regions: Regions, region: Int, stops: [Position?]) -> Int {
  if stops.size < 2 { return 0 }
  road_mm_in(regions, region, stops[..stops.size - 1])
    + (last_segment_in(regions, region, stops) else 0)
}

// The length of the road's last segment, if it has both ends and its midpoint is in this region.
spec fn last_segment_in(regions: Regions, region: Int, stops: [Position?]) -> Int? {
  from = try (try stops.get(stops.size - 2))
  to = try (try stops.get(stops.size - 1))
  (midpoint, mm) = try midpoint_and_length(from, to)
  name = try regions.names.get(region)
  if name == shapes.region_name(regions.outlines, midpoint) { mm } else { none }
}

// Only the claims call this. It's optional so that a proof can read a call that panics as none.
fn midpoint_and_length(from: Position, to: Position) -> (earth.Midpoint, Int)? {
  (earth.midpoint(from, to), earth.distance_mm(from, to))
}

// The length of road in each region.
import ./earth { Position }
import ./regions { Regions }

// Lengths are whole millimetres, so that sums are exact in any order. An Int could overflow on a
// gigabyte of very long segments.
pub data Total { segments: Int = 0, mm: i128 = 0 }

// It has an item for each of the regions' names.
pub type Totals { pub readonly by_region: List<Total> }

pub fn Totals.new(regions: Regions) -> Totals {
  Totals { by_region: List.filled(regions.names.size, Total {}) }
}

// `stops` has the position of each of the road's points in order, or none where it's missing.
pub fn Totals.add_road(edit self, regions: Regions, stops: [Position?]) {
  for i in 1..stops.size {
    if (stops[i - 1], stops[i]) is (some(from), some(to)) {
      edit total = @by_region[regions.locate(earth.midpoint(from, to))]
      total.segments += 1
      total.mm += earth.distance_mm(from, to)
    }
  }
}

pub fn Totals.overall(self) -> Total {
  Total { segments: @by_region.sum(total => total.segments), mm: @by_region.sum(total => total.mm) }
}

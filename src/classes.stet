// The length of each class of road, in each region and over all of them.
import ./totals { Total }

// A region's index, and a class's position in `overall`.
data Cell { region: u32, class: u32 }

// It only has the classes and cells that have a segment, since most regions lack most classes.
pub type ClassTotals { pub readonly overall: Map<Text, Total>, cells: Map<Cell, Total> }
  claim every cell, total in @cells { cell.class < @overall.size and total.segments > 0 }
  claim every _, total in @overall { total.segments > 0 }
  // A class's regions add up to its total.
  claim every class, row in @overall.entry_list() {
    row.value.segments == @segments_of_class(class) and row.value.mm == @mm_of_class(class)
  }

pub spec fn ClassTotals.total_of(self, region: Int, class: Text) -> Total {
  position = @overall.position(class) else return Total {}
  (some(row), some(column)) = (u32.of(region), u32.of(position)) else return Total {}
  @cells.get(Cell { region: row, class: column }) else Total {}
}

spec fn ClassTotals.segments_of_class(self, class: Int) -> Int {
  @cells.entry_list().sum(cell => if cell.key.class == class { cell.value.segments } else { 0 })
}

spec fn ClassTotals.mm_of_class(self, class: Int) -> Int {
  @cells.entry_list().sum(cell => if cell.key.class == class { cell.value.mm } else { 0 })
}

// These two add up a region's classes.
pub spec fn ClassTotals.segments_of_region(self, region: Int) -> Int {
  @cells.entry_list().sum(cell => if cell.key.region == region { cell.value.segments } else { 0 })
}

pub spec fn ClassTotals.mm_of_region(self, region: Int) -> Int {
  @cells.entry_list().sum(cell => if cell.key.region == region { cell.value.mm } else { 0 })
}

pub fn ClassTotals.new() -> ClassTotals { ClassTotals { overall: Map(), cells: Map() } }

pub fn ClassTotals.add_segment(edit self, region: Size, class: Text, mm: Size) {
  // The segment counts toward this class in this region, and toward no other.
  claim @total_of(region, class).segments == (old self).total_of(region, class).segments + 1
    and @total_of(region, class).mm == (old self).total_of(region, class).mm + mm
  claim every other: Int, name: Text {
    (other == region and name == class)
      or @total_of(other, name) == (old self).total_of(other, name)
  }

  claim every other: Int {
    @segments_of_region(other) == (old self).segments_of_region(other) + Int(other == region)
      and @mm_of_region(other)
        == (old self).mm_of_region(other) + (if other == region { mm } else { 0 })
  }

  position = @overall.position_or_insert(class, Total {})
  @overall.value_at(position).add_segment(mm)
  @cells.get_or_insert(Cell { region: u32(region), class: u32(position) }, Total {}).add_segment(mm)
}

// The cells' positions, by region. It's far smaller than a copy of each region's rows would be.
pub type ClassesByRegion { totals: read ClassTotals, positions: List<List<u32>> }

pub fn ClassesByRegion.new(totals: ClassTotals, region_count: Size) -> ClassesByRegion {
  var positions = List.filled_by(region_count, _ => List<u32>())
  for at in 0..totals.cells.size { positions[totals.cells.key_at(at).region].push(u32(at)) }
  ClassesByRegion { totals, positions }
}

// Returns each class that has a segment in the region, in byte order.
pub fn ClassesByRegion.sorted_in(self, region: Size) -> List<(Text, Total)> {
  var classes = @positions[region].map(at => @totals.class_and_total_at(at))
  classes.sort_by(((class, _)) => class[..])
  classes
}

fn ClassTotals.class_and_total_at(self, position: Size) -> (Text, Total) {
  (@overall.key_at(@cells.key_at(position).class), @cells.value_at(position))
}

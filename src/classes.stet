// The length of each class of road, in each region and over all of them.
import ./totals { Total }

// A region's index, and a class's position in `overall`.
pub data Cell { region: u32, class: u32 }

// It only has the classes and cells that have a segment, since most regions lack most classes.
pub type ClassTotals {
  pub readonly overall: Map<Text, Total>,
  pub readonly cells: Map<Cell, Total>,
}

pub fn ClassTotals.new() -> ClassTotals { ClassTotals { overall: Map(), cells: Map() } }

pub fn ClassTotals.add_segment(edit self, region: Size, class: Text, mm: Size) {
  position = @overall.position_or_insert(class, Total {})
  @overall.value_at(position).add_segment(mm)
  @cells.get_or_insert(Cell { region: u32(region), class: u32(position) }, Total {}).add_segment(mm)
}

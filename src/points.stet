// The numbered points, at 16 bytes each in a sparse table.
import ./earth { Position }
import ./sparse

const entry_bytes = 16

type Stored { latitude: i32, longitude: i32 }

pub type Points { by_number: sparse.Table<Stored> }

pub fn Points.new() -> Points { Points { by_number: sparse.Table.new<Stored>() } }

// A number keeps its first position. If this one conflicts with it, the first is returned.
pub fn Points.add(edit self, number: Int, position: Position) -> Position? {
  kept = (try @by_number.add(number, Stored.of(position))).position()
  if kept == position { none } else { kept }
}

// Returns the position of each of a road's points, or none for one that's missing.
pub fn Points.visit(edit self, numbers: [Int]) -> List<Position?> {
  numbers.map(number => @by_number.get(number)?.position())
}

pub fn Points.count(self) -> Size { @by_number.size }

pub fn Points.slot_count(self) -> Int { @by_number.slot_count() }

pub fn Points.bytes_spent(self) -> Int { @by_number.bytes_spent(entry_bytes) }

fn Stored.of(position: Position) -> Stored {
  claim result.position() == position

  Stored { latitude: i32(position.latitude), longitude: i32(position.longitude) }
}

fn Stored.position(self) -> Position { Position { latitude: @latitude, longitude: @longitude } }

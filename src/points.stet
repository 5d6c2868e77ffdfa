// The numbered points, at 16 bytes each in a sparse table.
import ./earth { Latitude, Longitude, Position }
import ./merge { SortedKeys }
import ./sparse

const entry_bytes = 16

// A latitude only needs 31 bits, which leaves the lowest one to mark a point that's used.
pub type Stored { latitude_and_mark: i32, longitude: i32 }
  where Latitude.of(latitude_and_mark >> 1) is not none and Longitude.of(longitude) is not none

pub type Points { by_number: sparse.Table<Stored> }
  claim @by_number.is_well_sized()

pub spec fn Points.position_of(self, number: Int) -> Position? {
  @by_number.contents.get(number)?.position()
}

pub spec fn Points.is_unused(self, number: Int) -> Bool {
  @by_number.contents.get(number) is some(stored) and not stored.is_used()
}

pub fn Points.new() -> Points {
  claim result.count() == 0
  claim every number: Int {
    result.position_of(number) is none and not result.is_unused(number)
  }

  Points { by_number: sparse.Table.new<Stored>() }
}

// A number keeps its first position. If this one conflicts with it, the first is returned.
pub fn Points.add(edit self, number: Int, position: Position) -> Position? {
  spec first = (old self).position_of(number)
  claim @position_of(number) == (first else position)
  claim if first is none or first == position { result is none } else { result == first }
  claim @is_unused(number) == (first is none or (old self).is_unused(number))
  claim @count() == (old self).count() + Int(first is none)
  claim every other: Int {
    other == number
      or (@position_of(other) == (old self).position_of(other)
        and @is_unused(other) == (old self).is_unused(other))
  }

  kept = (try @by_number.add(number, Stored.of(position))).position()
  if kept == position { none } else { kept }
}

// Makes it faster to add these numbers next.
pub fn Points.prefetch(self, numbers: [Int]) { @by_number.prefetch_for_add(numbers) }

// Marks the points that a road, another way or a relation names as used. Returns the position of
// each, or none for one that's missing.
pub fn Points.visit(edit self, numbers: [Int]) -> List<Position?> {
  claim result == numbers.map(number => (old self).position_of(number))
  claim @has_visited(old self, numbers)

  var stops = List<Position?>()
  stops.reserve(numbers.size)
  for i, number in numbers {
    invariant @has_visited(old self, numbers[..i])

    if i % sparse.prefetch_batch == 0 {
      @by_number.prefetch_for_update(numbers[i..].first_items(sparse.prefetch_batch))
    }

    stops.push(@visit_one(number))
  }

  stops
}

// These numbers are now marked as used, and nothing else has changed.
pub spec fn Points.has_visited(self, before: Points, numbers: [Int]) -> Bool {
  @count() == before.count() and every number: Int {
    @position_of(number) == before.position_of(number)
      and @is_unused(number) == (before.is_unused(number) and not numbers.has(number))
  }
}

pub fn Points.visit_one(edit self, number: Int) -> Position? {
  claim result == (old self).position_of(number) and @has_visited(old self, [number])

  @by_number.update(number, stored => stored.marked_used())?.position()
}

// Returns the number of each point that was never visited, in rising order.
pub fn Points.into_unused(take self) -> SortedKeys<Stored> {
  claim every number: Int { result.count_of(number) == Int(@is_unused(number)) }

  (take @by_number).into_keys(stored => not stored.is_used())
}

pub fn Points.count(self) -> Size { @by_number.size }

pub fn Points.slot_count(self) -> Int {
  claim 4 * @count() <= 3 * result

  @by_number.slot_count()
}

pub fn Points.bytes_spent(self) -> Int {
  // It counts at least 16 bytes for each point, and two bits for each slot.
  claim result >= 16 * @count() + @slot_count() / 4

  // Whatever the numbers are, it's at most 17.75 bytes a point, and a fixed 1 MB.
  claim 4 * (result - (1 << 20) - 16) <= 71 * @count()

  @by_number.bytes_spent(entry_bytes)
}

fn Stored.of(position: Position) -> Stored {
  claim result.position() == position and not result.is_used()

  Stored { latitude_and_mark: i32(2 * position.latitude), longitude: i32(position.longitude) }
}

fn Stored.marked_used(self) -> Stored {
  claim result.is_used() and result.position() == @position()

  Stored { ..self, latitude_and_mark: @latitude_and_mark | 1 }
}

fn Stored.is_used(self) -> Bool { @latitude_and_mark & 1 == 1 }

fn Stored.position(self) -> Position {
  Position { latitude: @latitude_and_mark >> 1, longitude: @longitude }
}

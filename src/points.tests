import ./helpers { item_bytes, key_list }
import ./slots

test "a number keeps its first position" (number: Int, first: Position, second: Position) {
  var points = Points.new()
  expect points.add(number, first) is none
  for _ in 0..2 {
    expect points.add(number, second) == if second == first { none } else { first }
    expect points.add(number, first) is none
  }

  expect points.count() == 1
}

test "an entry is as large as the report assumes" {
  stored = Stored.of(Position { latitude: 0, longitude: 0 })
  expect item_bytes(slots.Entry { key: 0, value: stored }) == entry_bytes
}

test "visiting a point marks it as used, and doesn't move it" (
  position: Position,
  other: Position,
) {
  var points = Points.new()
  for number in [5, -1, 3] { expect points.add(number, position) is none }
  expect points.visit([3, 4, 3]) == [position, none, position]
  expect points.add(3, other) == if other == position { none } else { position }
  expect key_list(points.into_unused()) == [-1, 5]
}

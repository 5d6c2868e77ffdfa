import ./helpers { item_bytes }

test "a number keeps its first position" (number: Int, first: Position, second: Position) {
  var points = Points.new()
  expect points.add(number, first) is none
  for _ in 0..2 {
    expect points.add(number, second) == if second == first { none } else { first }
    expect points.add(number, first) is none
  }

  expect points.count() == 1
}

test "an entry is as large as the report assumes" {
  stored = Stored.of(Position { latitude: 0, longitude: 0 })
  expect item_bytes(sparse.Entry { key: 0, value: stored }) == entry_bytes
}

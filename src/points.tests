import bytes
import sim
import ./helpers { item_bytes, key_list }
import ./slots

const origin = Position { latitude: 0, longitude: 0 }

test "a number keeps its first position" (number: Int, first: Position, second: Position) {
  var points = Points.new()
  expect points.add(number, first) is none
  for _ in 0..2 {
    expect points.add(number, second) == if second == first { none } else { first }
    expect points.add(number, first) is none
  }

  expect points.count() == 1
}

test "an entry is as large as the report assumes" {
  stored = Stored.of(origin)
  expect item_bytes(slots.Entry { key: 0, value: stored }) == entry_bytes
}

test "visiting a point marks it as used, and doesn't move it" (
  position: Position,
  other: Position,
) {
  var points = Points.new()
  for number in [5, -1, 3] { expect points.add(number, position) is none }
  expect points.visit([3, 4, 3]) == [position, none, position]
  expect points.add(3, other) == if other == position { none } else { position }
  expect key_list(points.into_unused()) == [-1, 5]
}

test "the reported bytes grow by what the heap is asked for" {
  // Until the table first doubles, it frees nothing. Each point starts a pool's list of pages.
  var points = Points.new()
  for number in 0..48 {
    before = points.bytes_spent()
    asked = sim.bytes_allocated(() => { _ = points.add(number, origin) })

    expect 0 <= asked - (points.bytes_spent() - before) <= 4 * 24
  }
}

// memory_size walks every field, so it would see one that the report knows nothing of. It leaves
// out the room that's left in the pages, which is why the report is larger.
test "the points hold no more than they report, just before and after a doubling" {
  var points = Points.new()
  for number in 0..each(196_608, 196_609) { _ = points.add(number, origin) }

  held = bytes.memory_size(points) else panic("plain values can be measured")
  expect held <= points.bytes_spent() <= held + (1 << 20)
}

test "listing the unused points makes no copy of the table" {
  var points = Points.new()
  numbers = List.filled_by(20_000, number => number)
  for number in numbers { _ = points.add(number, origin) }
  _ = points.visit(numbers[1..])
  var owner: List<Points> = [points], unused = List<Int>()
  asked = sim.bytes_allocated(() => { unused = key_list(owner.remove(0).into_unused()) })
  expect unused == [0]
  expect asked < numbers.size
}

import bytes
import ./merge { SortedKeys }

// Returns what one more item adds to a list. A value's own memory_size includes a fixed overhead.
pub fn item_bytes<T: Plain>(item: T) -> Int {
  small = bytes.memory_size(List.filled(1024, item)) else panic("plain values can be measured")
  large = bytes.memory_size(List.filled(2048, item)) else panic("plain values can be measured")
  (large - small) / 1024
}

pub fn key_list<V: Plain + Equal>(take sorted: SortedKeys<V>) -> List<Int> {
  var keys = List<Int>()
  while sorted.next() is some(key) { keys.push(key) }
  keys
}

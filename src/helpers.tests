import bytes
import io
import ./merge { SortedKeys }
import ./problems { BadLine, Problem }
import ./scanner { PieceBytes, Scanner }

// Returns what one more item adds to a list. A value's own memory_size includes a fixed overhead.
pub fn item_bytes<T: Plain>(item: T) -> Int {
  small = bytes.memory_size(List.filled(1024, item)) else panic("plain values can be measured")
  large = bytes.memory_size(List.filled(2048, item)) else panic("plain values can be measured")
  (large - small) / 1024
}

pub fn key_list<V: Plain + Equal>(take sorted: SortedKeys<V>) -> List<Int> {
  var keys = List<Int>()
  while sorted.next() is some(key) { keys.push(key) }
  keys
}

// The test has to have a fake disk.
pub fn scanner_of(text: [u8], piece_bytes: PieceBytes = 4) -> Scanner {
  io.save("map", text)
  Scanner.new("map", io.reader("map"), piece_bytes)
}

pub fn refused(line_number: Int, problem: Problem) -> BadLine {
  BadLine { file: "map", line_number, problem }
}

// Lays out a table as `unicode.format_table` does, but a row at a time, so that it's never held
// whole. Give the widest cells to `widen_for`, and then each row to `line`.
import unicode

const gap = "  "

pub type Placing = left | right | hidden

type Column { placing: Placing, width: Int = 0 }
pub type Columns { each: List<Column> }

pub fn Columns.new(placings: [Placing]) -> Columns {
  Columns { each: placings.map(placing => Column { placing }) }
}

// The row may leave out its last cells.
pub fn Columns.widen_for(edit self, row: [Str]) {
  for i, cell in row { @each[i].width = max(@each[i].width, width_of(cell)) }
}

pub fn Columns.line(self, row: [Str]) -> List<u8> {
  var line = List<u8>()
  line.reserve(@each.sum(column => column.width + gap.size))
  for i, column in @each {
    if column.placing is :hidden { continue }
    if i > 0 { line.extend(gap) }
    padding = column.width - width_of(row[i])
    if column.placing is :right { line.grow_by(padding, ' ') }
    line.extend(row[i])
    if column.placing is :left { line.grow_by(padding, ' ') }
  }

  line.push('\n')
  line
}

// A cell has no control characters, so one that's ASCII takes a column for each byte.
fn width_of(cell: Str) -> Int {
  if cell.is_ascii() { cell.size } else { unicode.display_width(cell) }
}

// Makes a cell of text from a file, which could otherwise upset the table or a terminal. The marks
// that are common in Hebrew and Arabic are dropped, and any other unsafe character is replaced.
pub fn safe_cell(text: Str) -> Text {
  if text.bytes.all(byte => byte is ' '..='~') { return text }
  var cell = ""
  for char in text.chars {
    if char is '\u{61c}' | '\u{200e}' | '\u{200f}' { continue }
    cell.push_char(if char.is_unsafe_to_print() { '\u{fffd}' } else { char })
  }

  cell
}

// Lays out a table as `unicode.format_table` does, but a row at a time, so that it's never held
// whole. Give every row to `widen_for`, and then each one again to `line`.
import unicode

pub type Placing = left | right | hidden

type Column { placing: Placing, width: Int = 0 }
pub type Columns { each: List<Column> }

pub fn Columns.new(placings: [Placing]) -> Columns {
  Columns { each: placings.map(placing => Column { placing }) }
}

pub fn Columns.widen_for(edit self, row: [Text]) {
  for i, cell in row {
    @each[i].width = max(@each[i].width, unicode.display_width(cell))
  }
}

pub fn Columns.line(self, row: [Text]) -> Text {
  var line = ""
  for i, column in @each {
    gap = if i == 0 { "" } else { "  " }
    match column.placing {
      :left => line.add("{gap}{unicode.pad_end(row[i], column.width)}")
      :right => line.add("{gap}{unicode.pad_start(row[i], column.width)}")
      :hidden => {}
    }
  }

  line + "\n"
}

// Makes a cell of text from a file, which could otherwise upset the table or a terminal. The marks
// that are common in Hebrew and Arabic are dropped, and any other unsafe character is replaced.
pub fn safe_cell(text: Str) -> Text {
  var cell = ""
  for char in text.chars {
    if char is '\u{61c}' | '\u{200e}' | '\u{200f}' { continue }
    cell.push_char(if char.is_unsafe_to_print() { '\u{fffd}' } else { char })
  }

  cell
}

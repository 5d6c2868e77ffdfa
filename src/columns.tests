fn laid_out(rows: [List<Text>], placings: [Placing]) -> Text {
  var columns = Columns.new(placings)
  for row in rows { columns.widen_for(row) }
  rows.map(row => columns.line(row)).join("")
}

test "the lines are those of unicode.format_table, without the hidden column" (
  drawn: List<(Text, Text, Int)>,
) {
  rows: List<List<Text>> =
    drawn.map(((name, hidden, number)) => [safe_cell(name), hidden, "{number}"])
  shown: List<List<Text>> = drawn.map(((name, _, number)) => [name, "{number}"])
  expect laid_out(rows, [:left, :hidden, :right]) == unicode.format_table(shown, [:left, :right])
}

test "every character is made safe just as unicode.format_table does it" {
  var text = ""
  for code in 0..=0x10ffff {
    if Char.of(u32(code)) is some(char) { text.push_char(char) }
  }

  expect safe_cell(text) + "\n" == unicode.format_table([[text]], [])
}

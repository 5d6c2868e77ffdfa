fn laid_out(rows: [[Text; 3]], placings: [Placing]) -> Text {
  var columns = Columns.new(placings)
  for [a, b, c] in rows { columns.widen_for([a, b, c]) }
  rows.flat_map(([a, b, c]) => columns.line([a, b, c])).utf8_lossy()
}

test "the lines are those of unicode.format_table, without the hidden column" (
  drawn: List<(Text, Text, Int)>,
) {
  rows: List<[Text; 3]> =
    drawn.map(((name, hidden, number)) => [safe_cell(name), hidden, "{number}"])
  shown: List<List<Text>> = drawn.map(((name, _, number)) => [name, "{number}"])
  expect laid_out(rows, [:left, :hidden, :right]) == unicode.format_table(shown, [:left, :right])
}

test "every character is made safe just as unicode.format_table does it" {
  var text = ""
  for code in 0..=0x10ffff {
    if Char.of(u32(code)) is some(char) { text.push_char(char) }
  }

  expect safe_cell(text) + "\n" == unicode.format_table([[text]], [])
}

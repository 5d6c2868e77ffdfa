import system { FakeDisk }
import ./helpers { refused, scanner_of }

with Fs, Disk, FileInfo, FileControl = FakeDisk.new()

test "text comes whole, wherever the pieces end" {
  text = "a\u{df}\n\u{20ac}\r\n\u{1f6b2}\u{1f6b2}\r\tb"
  var scanner = scanner_of("{text}<!--", each(4..24)), seen = List<u8>()
  scanner.read_until("<", piece => seen.extend(piece))
  scanner.mark()
  expect seen == text.bytes and scanner.marked_line == 3
  expect not scanner.accept("<![CDATA[") and not scanner.is_at_end()
  expect scanner.accept("<!--") and scanner.is_at_end()
}

fn refusal_before_tag(text: [u8]) -> BadLine? {
  var scanner = scanner_of(text, each(4, 5, 100))
  scanner.skip_until("<") catch BadLine(bad) { return bad }
  none
}

test "a file is cut short at its last line" {
  (text, last) = each(("", 1), ("\n", 1), ("a\nb", 2), ("abc\nd\n", 2), ("a\r\n\r\n\r\n", 3))
  expect refusal_before_tag(text) == refused(last, :cut_short)
}

test "a file that ends inside a character is cut short" {
  expect refusal_before_tag("\n\u{1f6b2}".bytes[..each(2..5)]) == refused(2, :cut_short)
}

test "a byte that isn't allowed is refused at its line, once it's reached" {
  byte: u8 = each(0, 0x0c, 0x80, 0xe9, 0xff)
  expect refusal_before_tag(concat(["a\nb", [byte], "c\n<"])) == refused(2, :bad_text)
  expect refusal_before_tag(concat(["a\n<", [byte], "c\n"])) is none
}

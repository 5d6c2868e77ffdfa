import system { FakeDisk }
import ./helpers { refused, scanner_of }

with Fs, Disk, FileInfo, FileControl = FakeDisk.new()

// Returns the line, the name and the attribute `a` of each of the root's children.
fn children(text: [u8]) -> List<Text> {
  var reader = Reader.open(scanner_of(text, each(4, 7, 1000))), found = List<Text>()
  while reader.next_child((name, _) => name == "a") {
    value = (reader.attribute("a") else "-").utf8_lossy()
    found.push("{reader.line_number()} {reader.name().utf8_lossy()} {value}")
    reader.close()
  }

  reader.finish()
  found
}

fn refusal_of(text: [u8]) -> BadLine? {
  _ = children(text) catch BadLine(bad) { return bad }
  none
}

const every_kind = """
  \u{feff}<?xml version='1.0' encoding="UTF-8"?>
  <!-- <no/> - --><?style a?b ?><?end?>
  <root a="1" a="2">text &amp; ]] > \u{1f6b2}\r
  <one\tb='"&#62;' a = "'>/&lt;&gt;&amp;&quot;&apos;" b=""/><![CDATA[ <no/> & ]]]>
  <two
    a='&#0000000095;&#xdF;&#x1f6b2;\u{20ac}&amp;lt;'
  ><two a="1"><two/></two><?pi </two> ?></two
  ><x:\u{e9}-1.b_ /><!----><four a=""></four>
  </root >
  """

test "each kind of markup is read" {
  expect children(every_kind + each("", " \r\n\t<!-- a --><!-- b -->\n"))
    == ["4 one '>/<>&\"'", "5 two _\u{df}\u{1f6b2}\u{20ac}&lt;", "8 x:\u{e9}-1.b_ -", "8 four "]
  expect children(each("<root/>", "\n <?xml version='1.0'?><root></root>")) == []
}

test "a file that ends anywhere before its root closes is cut short, at its last line" {
  start = every_kind.bytes[..each(0..every_kind.size)]
  expect refusal_of(start) == refused(max(start.lines().size, 1), :cut_short)
}

test "broken markup is refused at the line where it starts, even in an element that's skipped" {
  broken = each(
    "<>",
    "< b/>",
    "<1/>",
    "<b/ >",
    "<b\n<c/>",
    "<b a/>",
    "<b\na=1/>",
    "<b c='1'\nd='2'e='3'/>",
    "<b c='<'/>",
    "<b c='1\"/>\n<d/>",
    "<b c='&'/>",
    "<b a='&amp'/>",
    "<b></b c='1'>",
    "</ b>",
    "&nbsp;",
    "&#;",
    "&#x;",
    "&#X41;",
    "&#-1;",
    "&#0;",
    "&#xd800;",
    "&#xffff;",
    "&#x110000;",
    "&#99999999999999999999;",
    "]]>",
    "<!- a -->",
    "<!--\n a -- b -->",
    "<![cdata[]]>",
    "<? ?>",
    "<?xml version='1.0'?>",
  )
  text = each("<root>\n{broken}\n</root>", "<root><skipped>\n{broken}\n</skipped></root>")
  expect refusal_of(text) == refused(2, :bad_markup)
}

// The productions NameStartChar and NameChar, from section 2.3 of XML 1.0 (fifth edition).
const name_start_chars = "3A 41-5A 5F 61-7A C0-D6 D8-F6 F8-2FF 370-37D 37F-1FFF 200C-200D "
  + "2070-218F 2C00-2FEF 3001-D7FF F900-FDCF FDF0-FFFD 10000-EFFFF"

const name_chars = name_start_chars + " 2D 2E 30-39 B7 0300-036F 203F-2040"

fn ranges_in(production: Str) -> List<(Int, Int)> {
  production.words().map(range => {
    ends = range.split('-').map(hex => hex.parse_digits(16) else panic("it's hexadecimal"))
    (ends[0], ends[ends.size - 1])
  })
}

// Tries the character at the start, middle and end of each kind of name, all of them ignored.
fn check_in_names(code: Int) {
  char = Char.of(u32(code)) else return
  (name, production) =
    each(("{char}a", name_start_chars), ("aaaa{char}a", name_chars), ("\u{df}{char}", name_chars))
  markup = each("<{name}/>", "<{name}></{name}>", "<b\n{name}=''/>", "<?{name} ?>")
  is_allowed = ranges_in(production).any(((first, last)) => first <= code <= last)
  problem: Problem = if markup.starts_with("</a>") { :bad_closing_tag } else { :bad_markup }
  expect refusal_of("<root><skipped>\n{markup}</skipped></root>")
    == if is_allowed { none } else { refused(2, problem) }
}

test "a name is refused just when XML doesn't allow it, at the ends of each range" {
  (first, last) = each(ranges_in(name_chars))
  check_in_names(each(first - 1, first, last, last + 1))
}

type NotAscii = Int where 0x80 <= it <= 0x10ffff

test "a name is refused just when XML doesn't allow it, for any character" (code: NotAscii) {
  set_time_limit(120s)
  check_in_names(code)
}

test "a bad name is reported ahead of a later fault in it" {
  expect refusal_of(each("<root>\n<b\u{a0}", "<root>\n<b\u{a0}\u{1}/></root>"))
    == refused(2, :bad_markup)
}

test refusal_of {
  "1 52.5 13.3\n"                          => refused(1, :bad_markup)
  "\n<![CDATA[]]><root/>"                  => refused(2, :bad_markup)
  "\n</root>"                              => refused(2, :bad_markup)
  "<!-- -->\n<?xml version='1.0'?><root/>" => refused(2, :bad_markup)
  "\n<!DOCTYPE root>\n<root/>"             => refused(2, :doctype)
  "<root>\n<!DOCTYPE root></root>"         => refused(2, :doctype)
  "<root><b>\n</root\n>"                   => refused(2, :bad_closing_tag)
  "<root><ab>\n</b></root>"                => refused(2, :bad_closing_tag)
  "<root>\n</Root>"                        => refused(2, :bad_closing_tag)
  "<root>\n<b a='1'\na='1'/></root>"       => refused(2, :doubled)
}

test "only spacing and comments may come after the root" {
  rest =
    each("<root/>", "</root>", "x", "&#32;", "<", "<?pi?>", "\u{feff}", "<!--\n", "<!-- -- -->")
  expect refusal_of("<root/><!-- -->\n{rest}") == refused(2, :after_root)
}

test "a part of a character after the root doesn't make the map cut short" {
  expect refusal_of("<root/>\n\u{20ac}".bytes[..10]) == refused(2, :after_root)
}

// Reads XML an element at a time. It keeps only the names of the elements that are open, and the
// wanted attributes of the latest tag. Text, comments and the rest are checked as they go by.
import ./problems { BadLine, Problem }
import ./scanner { Scanner }

const spacing = ascii_set(" \t\r\n")

const bad_name_starts = ascii_set_where(c => not may_start_name(Char(c)))
const name_stops = ascii_set_where(c => not may_be_in_name(Char(c)))
const text_stops = ascii_set("<&]")
const value_stops = ascii_set("<&\"'")
const last_code_point = 0x10ffff

table Entity | stands_for: Char {
  amp        | '&'
  lt         | '<'
  gt         | '>'
  quot       | '"'
  apos       | '\''
}

// An attribute's name and its first value are side by side in the text of its `Attributes`.
type Attribute { name_at: Size, value_at: Size, end: Size, is_doubled: Bool = false }
pub type Attributes { text: List<u8> = [], each: List<Attribute> = [] }

pub fn Attributes.first_value(self, name: [u8]) -> [u8]? {
  from self

  attribute = @each[try @find(name)]
  @text[attribute.value_at..attribute.end]
}

fn Attributes.find(self, name: [u8]) -> Int? {
  @each.find_where(attribute => @text[attribute.name_at..attribute.value_at] == name)
}

pub type Reader {
  scanner: Scanner,
  open_names: List<u8> = [],
  name_starts: List<Size> = [],
  closes_itself: Bool = false,  // Whether the innermost element's tag ended with "/>".
  attributes: Attributes = Attributes {},
}

// Reads as far as the root's opening tag.
pub fn Reader.open(take scanner: Scanner) -> Reader {
  _ = scanner.accept("\u{feff}")
  var is_first = true
  loop {
    _ = skip_spacing(edit scanner)
    scanner.mark()
    if scanner.accept("<?") {
      skip_instruction(edit scanner, may_be_declaration: is_first)
    } else if scanner.accept("<!--") {
      skip_comment(edit scanner)
    } else {
      break
    }

    is_first = false
  }

  demand(edit scanner, "<")
  var reader = Reader { scanner }
  reader.read_opening_tag((_, _) => false)
  reader
}

// Opens the next child of the innermost open element. If it has no more, closes it and returns
// false. `is_wanted` gets each attribute's name, and the tag's attributes that were kept so far.
pub fn Reader.next_child(edit self, is_wanted: fn([u8], Attributes) -> Bool) -> Bool {
  if not replace(edit @closes_itself, false) {
    skip_to_tag(edit @scanner)
    if not @scanner.accept("/") {
      @read_opening_tag(is_wanted)
      return true
    }

    @read_closing_tag()
  }

  @open_names.truncate(@name_starts.pop() else panic("the root was closed already"))
  false
}

// Skips all that's left of the innermost open element.
pub fn Reader.close(edit self) {
  depth = @name_starts.size
  while @name_starts.size >= depth { _ = @next_child((_, _) => false) }
}

// Reads what's after the root.
pub fn Reader.finish(edit self) {
  while not @scanner.is_at_end() {
    @scanner.mark()
    line_number = @line_number()

    // The map itself is whole, so it isn't called cut short, however the file ends.
    skip_space_or_comment(edit @scanner) catch BadLine { problem: :bad_markup | :cut_short, .. } {
      fail BadLine { ..@refusal(:after_root), line_number }
    }
  }
}

// The name of the innermost open element.
pub fn Reader.name(self) -> [u8] { @open_names[@name_starts[@name_starts.size - 1]..] }

// These three are about the latest tag.
pub fn Reader.line_number(self) -> Int { @scanner.marked_line }

pub fn Reader.refusal(self, problem: Problem) -> BadLine { @scanner.refusal(problem) }

pub fn Reader.attribute(self, name: [u8]) -> [u8]? {
  from self

  if @attributes.each[try @attributes.find(name)].is_doubled { fail @refusal(:doubled) }
  @attributes.first_value(name)
}

// Starts after the `<`.
fn Reader.read_opening_tag(edit self, is_wanted: fn([u8], Attributes) -> Bool) {
  if @scanner.accept("!DOCTYPE") { fail @refusal(:doctype) }
  @name_starts.push(@open_names.size)
  read_name(edit @scanner, edit @open_names)
  @attributes.text.clear()
  @attributes.each.clear()
  while skip_spacing(edit @scanner) and @scanner.peek() is not '/' | '>' {
    @attributes.read_one(edit @scanner, is_wanted)
  }

  @closes_itself = @scanner.accept("/")
  demand(edit @scanner, ">")
}

fn Reader.read_closing_tag(edit self) {
  end = @open_names.size
  read_name(edit @scanner, edit @open_names)
  _ = skip_spacing(edit @scanner)
  demand(edit @scanner, ">")
  opened = @open_names[@name_starts[@name_starts.size - 1]..end]
  if @open_names[end..] != opened { fail @refusal(:bad_closing_tag) }
}

fn Attributes.read_one(edit self, edit scanner: Scanner, is_wanted: fn([u8], Attributes) -> Bool) {
  name_at = @text.size
  read_name(edit scanner, edit @text)
  _ = skip_spacing(edit scanner)
  demand(edit scanner, "=")
  _ = skip_spacing(edit scanner)
  if @find(@text[name_at..]) is some(earlier) {
    @each[earlier].is_doubled = true
  } else if is_wanted(@text[name_at..], self) {
    value_at = @text.size
    read_value(edit scanner, piece => @text.extend(piece))
    @each.push(Attribute { name_at, value_at, end: @text.size })
    return
  }

  @text.truncate(name_at)
  read_value(edit scanner, _ => {})
}

// Adds the name to `names`. Nearly every name is ASCII, and for speed that's checked without
// decoding it, by two sets that are made from XML's rules. The sets let any other byte through, so
// a piece that has one is then decoded, and checked against the same rules.
fn read_name(edit scanner: Scanner, edit names: List<u8>) {
  if bad_name_starts.has(scanner.peek()) { fail scanner.refusal(:bad_markup) }
  start = names.size
  scanner.read_until(name_stops, piece => {
    if not piece.is_ascii() { check_decoded_name(piece, is_start: names.size == start) }
    names.extend(piece)
  }) catch Problem(problem) {
    fail scanner.refusal(problem)
  }
}

// The scanner's pieces never cut a character in two.
fn check_decoded_name(piece: [u8], is_start: Bool) {
  var at = 0
  while piece.decode_char(at) is some((char, size)) {
    is_allowed = if is_start and at == 0 { may_start_name(char) } else { may_be_in_name(char) }
    if not is_allowed { fail Problem.bad_markup }
    at += size
  }
}

// These two are NameStartChar and NameChar in XML 1.0 (fifth edition).
fn may_start_name(char: Char) -> Bool {
  char is ':' | 'A'..='Z' | '_' | 'a'..='z'
    or Int(char) is 0xc0..=0xd6 | 0xd8..=0xf6 | 0xf8..=0x2ff | 0x370..=0x37d | 0x37f..=0x1fff
    or Int(char) is 0x200c..=0x200d | 0x2070..=0x218f | 0x2c00..=0x2fef | 0x3001..=0xd7ff
    or Int(char) is 0xf900..=0xfdcf | 0xfdf0..=0xfffd | 0x10000..=0xeffff
}

fn may_be_in_name(char: Char) -> Bool {
  may_start_name(char)
    or char is '-' | '.' | '0'..='9'
    or Int(char) is 0xb7 | 0x300..=0x36f | 0x203f..=0x2040
}

fn read_value(edit scanner: Scanner, add: fn([u8])) {
  quote = scanner.next()
  if quote is not '"' | '\'' { fail scanner.refusal(:bad_markup) }
  loop {
    scanner.read_until(value_stops, add)
    stop = scanner.next()
    if stop == quote { return }
    match stop {
      '<' => fail scanner.refusal(:bad_markup)
      '&' => add("{read_reference(edit scanner)}")
      else => add([stop])
    }
  }
}

// Starts after the `&`.
fn read_reference(edit scanner: Scanner) -> Char {
  char = if scanner.accept("#") { read_code_point(edit scanner) } else { read_entity(edit scanner) }
  if char is some(known) and scanner.accept(";") { return known }
  fail scanner.refusal(:bad_markup)
}

fn read_entity(edit scanner: Scanner) -> Char? {
  for entity in Entity.all {
    if scanner.accept(entity.name) { return entity.stands_for }
  }

  none
}

fn read_code_point(edit scanner: Scanner) -> Char? {
  radix = if scanner.accept("x") { 16 } else { 10 }
  var code = 0
  while code <= last_code_point and scanner.peek().to_digit(radix) is some(digit) {
    code = code * radix + digit
    _ = scanner.next()
  }

  // These are the characters that XML allows.
  if code is not 9 | 10 | 13 | 0x20..=0xfffd | 0x10000..=0x10ffff { return none }
  Char.of(u32(code))
}

// Stops after the `<` of the next opening or closing tag.
fn skip_to_tag(edit scanner: Scanner) {
  loop {
    scanner.skip_until(text_stops)
    scanner.mark()
    match scanner.next() {
      '&' => _ = read_reference(edit scanner)
      ']' => if scanner.accept("]>") { fail scanner.refusal(:bad_markup) }
      else => if scanner.accept("!--") {
        skip_comment(edit scanner)
      } else if scanner.accept("![CDATA[") {
        skip_past(edit scanner, "]]>")
      } else if scanner.accept("?") {
        skip_instruction(edit scanner, may_be_declaration: false)
      } else {
        return
      }
    }
  }
}

fn skip_space_or_comment(edit scanner: Scanner) {
  if scanner.accept("<!--") {
    skip_comment(edit scanner)
  } else if not spacing.has(scanner.next()) {
    fail scanner.refusal(:bad_markup)
  }
}

// Starts after the `<!--`.
fn skip_comment(edit scanner: Scanner) {
  skip_past(edit scanner, "--")
  demand(edit scanner, ">")
}

// Starts after the `<?`.
fn skip_instruction(edit scanner: Scanner, may_be_declaration: Bool) {
  var target = List<u8>()
  read_name(edit scanner, edit target)
  if target.equals_no_case_ascii("xml") and not may_be_declaration {
    fail scanner.refusal(:bad_markup)
  }

  if skip_spacing(edit scanner) {
    skip_past(edit scanner, "?>")
  } else {
    demand(edit scanner, "?>")
  }
}

inline fn skip_past(edit scanner: Scanner, end: [u8]) {
  while not scanner.accept(end) { _ = scanner.next() }
}

// Returns whether there was any.
inline fn skip_spacing(edit scanner: Scanner) -> Bool {
  is_spaced = spacing.has(scanner.peek())
  while spacing.has(scanner.peek()) { _ = scanner.next() }
  is_spaced
}

inline fn demand(edit scanner: Scanner, expected: [u8]) {
  if not scanner.accept(expected) { fail scanner.refusal(:bad_markup) }
}

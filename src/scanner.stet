// Steps through a file's text and counts its lines. It holds just one piece of the file at a time,
// however long the lines are. Asking for a byte that the file doesn't have fails with `cut_short`.
import io
import ./problems { BadLine, Problem }

const longest_char_bytes = 4
const controls = ascii_set_where(c => c < ' ' and c is not '\t' | '\n' | '\r')

pub type PieceBytes = Int where it >= longest_char_bytes

pub type Scanner {
  file: Text,
  input: io.Reader,
  piece_bytes: PieceBytes,
  text: List<u8> = [],
  at: Size = 0,
  counted: Size = 0,  // `line_feeds` covers the file up to this place in `text`.
  line_feeds: Int = 0,
  ends_in_line_feed: Bool = false,
  pub readonly marked_line: Int = 1,
}

pub fn Scanner.new(file: Str, take input: io.Reader, piece_bytes: PieceBytes = 1 << 16) -> Scanner {
  Scanner { file, input, piece_bytes }
}

// From now on, refusals are at the line of the next byte.
pub fn Scanner.mark(edit self) {
  @count_lines()
  @marked_line = @line_feeds + 1
}

pub fn Scanner.refusal(self, problem: Problem) -> BadLine {
  BadLine { file: @file, line_number: @marked_line, problem }
}

pub fn Scanner.is_at_end(edit self) -> Bool { @at == @text.size and @input.fill(1) == 0 }

pub inline fn Scanner.peek(edit self, ahead: Size = 0) -> u8 {
  while @at + ahead >= @text.size { @read_piece() }
  @text[@at + ahead]
}

pub inline fn Scanner.next(edit self) -> u8 {
  byte = @peek()
  @at += 1
  byte
}

// Steps over these bytes if they come next. It looks no further than the first that differs.
pub inline fn Scanner.accept(edit self, expected: [u8]) -> Bool {
  for ahead, byte in expected {
    if @peek(ahead) != byte { return false }
  }

  @at += expected.size
  true
}

// Steps up to the next of the `stops`, and passes what it steps over to `add`, in pieces.
pub inline fn Scanner.read_until<E>(edit self, stops: AsciiSet, add: fn([u8]) fails E) {
  loop {
    size = @text[@at..].find_in_or_end(stops)
    add(@text[@at..@at + size])
    @at += size
    if @at < @text.size { return }
    @read_piece()
  }
}

pub inline fn Scanner.skip_until(edit self, stops: AsciiSet) {
  @read_until(stops, _ => {})
}

// A piece stops before a byte that isn't allowed, so that all that's before it is read first.
fn Scanner.read_piece(edit self) {
  _ = @input.fill(longest_char_bytes)
  piece = @input.buffered().first_items(@piece_bytes).trim_partial_char()
  if piece.is_empty() {
    @mark_last_line()
    fail @refusal(:cut_short)
  }

  size = min(piece.find_invalid_utf8() else piece.size, piece.find_in_or_end(controls))
  if size == 0 {
    @mark()
    fail @refusal(:bad_text)
  }

  @ends_in_line_feed = piece[size - 1] == '\n'
  @text.extend(piece[..size])
  @input.skip(size)
  @count_lines()
  @text.remove_range(0, @at)
  (@at, @counted) = (0, 0)
}

// A line feed only begins a line if something follows it, if only a part of a character.
fn Scanner.mark_last_line(edit self) {
  @at = @text.size
  @mark()
  if @ends_in_line_feed and @input.buffered().is_empty() { @marked_line -= 1 }
}

fn Scanner.count_lines(edit self) {
  @line_feeds += @text[@counted..@at].count(byte => byte == '\n')
  @counted = @at
}

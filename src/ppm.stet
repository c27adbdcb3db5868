// Reads the header of a binary PPM file, to tell an old image from anything else.

// `size` counts the header's own bytes.
pub data Header { size: Size, width: Positive, height: Positive, max_level: MaxLevel }

type Positive = Int where it > 0
type MaxLevel = Int where 1 <= it <= 65_535

// More bytes may mend a header that's `cut`.
pub type BadHeader = cut | malformed

const white_space = ascii_set(" \t\n\u{b}\u{c}\r")
const line_ends = ascii_set("\n\r")
const digits = ascii_set("0123456789")

// `start` has the file's first bytes.
pub fn parse_header(start: [u8]) -> Header {
  if start.size < 2 { fail BadHeader.cut }
  if not start.starts_with("P6") { fail BadHeader.malformed }

  var at = 2
  width = read_number(start, edit at)
  height = read_number(start, edit at)
  max_level = MaxLevel.of(read_number(start, edit at)) else fail BadHeader.malformed

  // One byte of white space ends the header. As the format has it, a comment's newline won't do.
  while byte_at(start, at) == '#' { skip_comment(start, edit at) }
  if not white_space.has(start[at]) { fail BadHeader.malformed }
  Header { size: at + 1, width, height, max_level }
}

// Reads some white space or comments, and the number after them.
fn read_number(start: [u8], edit at: Int) -> Positive {
  gap = at
  while byte_at(start, at) == '#' or white_space.has(start[at]) {
    if start[at] == '#' { skip_comment(start, edit at) } else { at += 1 }
  }

  if at == gap { fail BadHeader.malformed }

  first = at
  at = start.skip(first, digits)
  if at == start.size { fail BadHeader.cut }
  number = start[first..at].parse_digits(10) else fail BadHeader.malformed
  Positive.of(number) else fail BadHeader.malformed
}

fn skip_comment(start: [u8], edit at: Int) {
  length = start[at..].find_in(line_ends) else fail BadHeader.cut
  at += length + 1
}

fn byte_at(start: [u8], at: Int) -> u8 { start.get(at) else fail BadHeader.cut }

// Whether a file of this size holds the header and its pixels, and nothing more.
pub fn Header.calls_for(self, file_size: Size) -> Bool {
  pixels = Int(@width).checked_mul(@height) else return false
  pixels.checked_mul(if @max_level < 256 { 3 } else { 6 }) == file_size - @size
}

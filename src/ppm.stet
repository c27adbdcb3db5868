// The binary PPM format: writes an image, and tells an old image from anything else.
import io
import parallel
import shading { Rgb }
import ./image { Image, to_color }

// Returns the whole file, in sRGB.
pub fn encode(source: Image) -> List<u8> {
  var file = copy "P6\n{source.width()} {source.height()}\n255\n".bytes
  for bytes in parallel.map(source.rows, row => encode_row(row)) { file.extend(bytes) }
  file
}

fn encode_row(row: [Rgb]) -> List<u8> {
  var bytes = List<u8>()
  for light in row {
    color = to_color(light)
    bytes.extend([color.red(), color.green(), color.blue()])
  }

  bytes
}

pub type Contents = empty | whole_image | other

// What a regular file of this size holds. Its pixels are counted, and not read.
pub fn contents_of(file: Path, size: Size) -> Contents {
  if is_empty(file) { return :empty }
  if read_header(file) is some(header) and header.calls_for(size) { :whole_image } else { :other }
}

// This reads the file, since one in /proc has a size of 0 whatever it holds.
fn is_empty(file: Path) -> Bool { first_bytes(file, 1).is_empty() }

// The file may be huge, and so may its comments, so this reads more only while the header goes on.
fn read_header(file: Path) -> Header? {
  var count: Size = 256
  loop {
    start = first_bytes(file, count)
    return parse_header(start) catch e {
      if e == :malformed or start.size < count { return none }
      count *= 2
      continue
    }
  }
}

fn first_bytes(file: Path, count: Size) -> List<u8> {
  var bytes = List<u8>()
  io.open(file).read_with(max_bytes: count, chunk => bytes.extend(chunk))
  bytes
}

// `size` counts the header's own bytes.
pub data Header { size: Size, width: Positive, height: Positive, max_level: MaxLevel }

type Positive = Int where it > 0
type MaxLevel = Int where 1 <= it <= 65_535

// More bytes may mend a header that's `cut`.
type BadHeader = cut | malformed

const white_space = ascii_set(" \t\n\u{b}\u{c}\r")
const line_ends = ascii_set("\n\r")
const digits = ascii_set("0123456789")

// `start` has the file's first bytes.
fn parse_header(start: [u8]) -> Header {
  if start.size < 2 { fail BadHeader.cut }
  if not start.starts_with("P6") { fail BadHeader.malformed }

  var at = 2
  width = read_number(start, edit at)
  height = read_number(start, edit at)
  max_level = MaxLevel.of(read_number(start, edit at)) else fail BadHeader.malformed

  // One byte of white space ends the header. As the format has it, a comment's newline won't do.
  while byte_at(start, at) == '#' { skip_comment(start, edit at) }
  if not white_space.has(start[at]) { fail BadHeader.malformed }
  Header { size: at + 1, width, height, max_level }
}

// Reads some white space or comments, and the number after them.
fn read_number(start: [u8], edit at: Int) -> Positive {
  gap = at
  while byte_at(start, at) == '#' or white_space.has(start[at]) {
    if start[at] == '#' { skip_comment(start, edit at) } else { at += 1 }
  }

  if at == gap { fail BadHeader.malformed }

  first = at
  at = start.skip(first, digits)
  if at == start.size { fail BadHeader.cut }
  number = start[first..at].parse_digits(10) else fail BadHeader.malformed
  Positive.of(number) else fail BadHeader.malformed
}

fn skip_comment(start: [u8], edit at: Int) {
  length = start[at..].find_in(line_ends) else fail BadHeader.cut
  at += length + 1
}

fn byte_at(start: [u8], at: Int) -> u8 { start.get(at) else fail BadHeader.cut }

// Whether a file of this size holds the header and its pixels, and nothing more.
fn Header.calls_for(self, file_size: Size) -> Bool {
  pixels = Int(@width).checked_mul(@height) else return false
  pixels.checked_mul(if @max_level < 256 { 3 } else { 6 }) == file_size - @size
}

// After its header, the file has just a red, a green and a blue level for each pixel. The claim on
// `output.check_contents` holds `calls_for` to this, so neither may call the other.
pub spec fn is_whole_image(header: Header, file_size: Int) -> Bool {
  bytes_per_level = if header.max_level <= 255 { 1 } else { 2 }
  file_size == header.size + header.width * header.height * 3 * bytes_per_level
}

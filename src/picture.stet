// The picture as it was typed: a grid of letters, each of which stands for a color.
import colors { Color }

pub data Pixel { letter: Char, color: Color }

// A pixel's place, counted from 0 at the top left.
pub data Cell { column: Int, row: Int }

pub data Picture { rows: List<List<Pixel>> }
  where rows.size > 0 and rows[0].size > 0 and every row in rows { row.size == rows[0].size }

pub fn Picture.width(self) -> Size { @rows[0].size }
pub fn Picture.height(self) -> Size { @rows.size }
pub fn Picture.at(self, cell: Cell) -> Pixel { @rows[cell.row][cell.column] }

pub type Palette = Map<Char, Color>

// The letters that a plan may use without giving them a color.
pub const standard_palette: Palette = Map.of_pairs([
  ('.', colors.rgb(0, 0, 0)),
  ('K', colors.rgb(0, 0, 0)),
  ('W', colors.rgb(255, 255, 255)),
  ('R', colors.rgb(255, 0, 0)),
  ('G', colors.rgb(0, 255, 0)),
  ('B', colors.rgb(0, 0, 255)),
  ('C', colors.rgb(0, 255, 255)),
  ('M', colors.rgb(255, 0, 255)),
  ('Y', colors.rgb(255, 255, 0)),
])

// `row` counts from 0.
pub data BadRow { row: Int, message: Text }

// The rows may be indented, if they all are alike.
pub fn parse(lines: [Str], palette: Palette = standard_palette) -> Picture {
  require lines.size > 0 and not lines[0].is_blank()

  var rows = List<List<Pixel>>()
  for row, line in lines {
    letters = line.trim_start()
    if letters.char_list().any(letter => letter.is_space()) {
      fail BadRow { row, message: "a row can't hold a space (a blank line ends the picture)" }
    }

    if indentation(line) != indentation(lines[0]) {
      fail BadRow { row, message: "this row isn't indented like the first (a space isn't a pixel)" }
    }

    var pixels = List<Pixel>()
    for letter in letters.chars {
      color = palette.get(letter) else fail BadRow { row, message: no_color_message(letter) }
      pixels.push(Pixel { letter, color })
    }

    if row > 0 and pixels.size != rows[0].size {
      fail BadRow {
        row,
        message: "this row is {pixels.size} wide, but the first is {rows[0].size}",
      }
    }

    rows.push(pixels)
  }

  Picture { rows }
}

pub fn no_color_message(letter: Char) -> Text {
  "{letter} has no color: add a line like `color {letter} tan`"
}

fn indentation(line: Str) -> Str { line[..line.size - line.trim_start().size] }

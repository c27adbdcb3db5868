// Writes a set's title in capitals, on a strip of masking tape.
import shading { gray, srgb, vec2 }
import ./canvas { Canvas }
import ./geometry { Rect }
import ./image { Image }

// A glyph's rows, with # for ink.
type Glyph = List<Text>

const glyph_width = 5
const glyph_height = 7
const padding = 2

const font_sheet: Str = embed "font.txt"
const font: Map<Char, Glyph> = read_font(font_sheet)

// Each block of the sheet has a line of characters, their glyphs below it, and a blank line.
fn read_font(sheet: Str) -> Map<Char, Glyph> {
  var glyphs = Map<Char, Glyph>()
  for block in sheet.lines().chunks(glyph_height + 2) {
    for at, name in block[0].words().list() {
      glyphs[name.char_list()[0]] =
        block[1..glyph_height + 1].map(line => copy line.words().list()[at])
    }
  }

  glyphs
}

fn has_ink(letters: [Char], x: Int, y: Int) -> Bool {
  letter = letters.get(x.floor_div(glyph_width + 1)) else return false
  column = x.floor_mod(glyph_width + 1)
  if letter == ' ' or column == glyph_width or not (0 <= y < glyph_height) { return false }
  glyph = font.get(letter) else font['?']
  glyph[y][column] == '#'
}

fn tape(title: Str) -> Image {
  letters = title.upper_ascii().char_list()
  width = letters.size * (glyph_width + 1) - 1
  Image.filled_by(width + 2 * padding, glyph_height + 2 * padding, (x, y) => {
    if has_ink(letters, x - padding, y - padding) { gray(0.003) } else { srgb(0xa09678) }
  })
}

// The tape starts at the area's left, and shrinks if the title is too long for it.
pub fn draw(edit target: Canvas, area: Rect, title: Str) {
  strip = tape(title)
  scale = min(area.size.x / strip.size().x, area.size.y / strip.size().y)
  size = strip.size() * scale
  stuck = Rect { center: vec2(area.top_left().x + size.x / 2, area.center.y), size }
  footprint = vec2(1, 1) * target.pixel_size / scale
  target.fill_with(stuck, 0, (place, _) => {
    strip.mean_over(Rect { center: (place - stuck.top_left()) / scale, size: footprint })
  })
}

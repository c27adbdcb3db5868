// Helpers that draw one screen by itself, with no cabinet or room around it.
import colors { Color }
import shading { vec2 }
import ./canvas { Canvas }
import ./face { Face }
import ./geometry { Rect }
import ./glass { Glass }
import ./picture
import ./television { Percent, Television }
import ./tube

pub const screen = Rect { center: vec2(100, 50), size: vec2(160, 120) }
pub const crisp = Television { name: "A", sharpness: 100, dot_groups: 20, beam_width: 100, glow: 0 }

// What matters is how many pixels a group of dots gets, so a few dots on a small image will do.
pub type FewPixels = Int where 20 <= it <= 400

pub fn drawn(face: Face, curve: Percent, pixels: Int) -> Canvas {
  var target = Canvas(screen, pixels)
  Glass { area: screen, curve }.draw(edit target, face)
  target
}

// A face that shows a 4:3 picture of one color.
pub fn plain_face(color: Color, rows: Int, set: Television) -> Face {
  palette = Map.of_pairs([('o', color)])
  tube.show(picture.parse(List.filled(rows, "o".repeat(rows * 4 / 3)[..]), palette), set).face
}

pub fn gray_face(level: u8, rows: Int, set: Television) -> Face {
  plain_face(colors.rgb(level, level, level), rows, set)
}

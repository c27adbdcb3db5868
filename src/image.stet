// A rectangle of light, in linear amounts, where 1 is the brightest that a file can show.
import colors
import parallel
import shading { Rgb, Vec2 }
import ./geometry { Rect, overlap, point, round_down, round_up }

pub data Image { rows: List<List<Rgb>> } where rows.size > 0

pub fn Image.filled_by(width: Int, height: Int, light: pure fn(Int, Int) -> Rgb) -> Image {
  Image { rows: parallel.filled_by(height, y => List.filled_by(width, x => light(x, y))) }
}

pub fn Image.width(self) -> Size { @rows[0].size }
pub fn Image.height(self) -> Size { @rows.size }
pub fn Image.size(self) -> Vec2 { point(@width(), @height()) }

pub fn Image.mean(self) -> Rgb { @mean_over(Rect { center: @size() / 2, size: @size() }) }

// Each pixel counts by how much of it is inside the area. There's no light beyond the edges.
pub fn Image.mean_over(self, area: Rect) -> Rgb {
  (from, to) = (area.top_left(), area.bottom_right())
  var total = shading.black
  for y in max(round_down(from.y), 0)..min(round_up(to.y), @height()) {
    row = @rows[y]

    // Each row is added up apart, since one F32 total would lose count over millions of pixels.
    var row_total = shading.black
    for x in max(round_down(from.x), 0)..min(round_up(to.x), row.size) {
      row_total += row[x] * overlap(x, from.x, to.x)
    }

    total += row_total * overlap(y, from.y, to.y)
  }

  total / (area.size.x * area.size.y)
}

// Any light above 1 is cut off.
pub fn to_color(light: Rgb) -> colors.Color {
  [red, green, blue, _] = light.opaque().to_packed().le_bytes()
  colors.rgb(red, green, blue)
}

// The most that a light has of any one primary.
pub fn strongest(light: Rgb) -> F32 { max(light.r, max(light.g, light.b)) }

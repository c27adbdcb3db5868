import shading { vec2 }
import ./samples { is_same_light }
import ./television { Pattern }

fn add_glow(edit dots: Image, glow: Percent) {
  if scatter(dots, glow) is some(scattered) { scattered.add_to(edit dots) }
}

fn red_square(glow: Percent, shift: Int = 0) -> Image {
  var face = Image.filled_by(480, 360, (x, y) => {
    if 228 <= x - shift < 252 and 168 <= y < 192 { rgb(1, 0, 0) } else { shading.black }
  })

  add_glow(edit face, glow)
  face
}

test "no glow leaves the dots as they were" {
  expect red_square(0).rows.all(row => row.all(light => light.r == 0 or light.r == 1))
}

test "glow spreads evenly in all directions, and fades with distance" {
  // Along a row, glow spreads from where the dots are. This square isn't made of dots, so it's
  // tried at each place in a group.
  faces = List.filled_by(group_width, shift => red_square(100, shift))
  rows = Image.filled_by(300, 200, (x, y) => {
    var total = shading.black
    for shift, face in faces { total += face.rows[y][x + shift] }
    total / F32(faces.size)
  }).rows

  expect rows[180][256].r > rows[180][270].r > rows[180][282].r > 0
  for light in [rows[180][223], rows[196][240], rows[163][240]] {
    expect light.r.is_near(rows[180][256].r, 0.0001)
  }
}

test "glow moves light, and makes none" {
  face = red_square(each(30, 100))
  mean = face.mean()
  expect (mean.r * 480 * 360).is_near(24 * 24, 0.1) and mean.g == 0 and mean.b == 0
}

test "centered glow spreads each color alike around its own dots" {
  // Each gun lights the same shape of its own dots, so each color lies one dot from the next.
  (pattern, top) = (each(Pattern.all), each(36, 40, 44))
  var face = phosphor.light_dots(pattern, 120, 90, (gun, x, y) => {
    if 48 <= x - Int(gun) * dot_width < 72 and top <= y < top + 4 { 1 } else { 0 }
  })

  add_glow(edit face, each(0, 40, 100))
  for row in face.rows {
    for x in dot_width..row.size - dot_width {
      expect row[x - dot_width].r.is_near(row[x].g, 0.00001)
      expect row[x + dot_width].b.is_near(row[x].g, 0.00001)
    }
  }
}

type Column = Int where 0 <= it < 240
type Row = Int where 0 <= it < 30

// The rows are counted from `top`.
fn glowing(lit: [(Column, Row)], top: Int, glow: Percent) -> Image {
  var face = Image.filled_by(240, 180, (_, _) => shading.black)
  for (x, y) in lit { face.rows[top + y][x] = shading.white }
  add_glow(edit face, glow)
  face
}

test "any light has the same glow, however far down the face it falls" (
  lit: List<(Column, Row)>,
  shift: Row,
  glow: Percent,
) {
  (upper, lower) = (glowing(lit, 60, glow), glowing(lit, 60 + shift, glow))
  for y in 0..150 {
    for x, light in upper.rows[y] { expect is_same_light(light, lower.rows[y + shift][x]) }
  }
}

// Details are measured on the light after glow (rule 10 in NOTES.md), so a change to these figures
// would change which ones are flagged. The widths are in texels.
test "on average, a dot's glow keeps its strength and its width" {
  var stayed: F32 = 0, nearby: F32 = 0, variance = vec2(0, 0)
  for top in 174..186 {
    var face = Image.filled_by(480, 360, (_, _) => shading.black)
    face.rows[top][245] = rgb(0, 1, 0) / 12
    add_glow(edit face, 100)
    stayed += face.rows[top][245].g
    for y, row in face.rows {
      for x, light in row {
        offset = geometry.point(x - 245, y - top)
        variance += offset.times(offset) * light.g
        if offset.length() < 12 { nearby += light.g }
      }
    }
  }

  expect stayed.is_near(0.303, 0.001) and nearby.is_near(0.847, 0.005)
  expect variance.x.sqrt().is_near(5.72, 0.02) and variance.y.sqrt().is_near(6.39, 0.02)
}

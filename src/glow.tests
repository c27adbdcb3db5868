import ./television { Pattern }

fn red_square(glow: Percent) -> Image {
  var face = Image.filled_by(480, 360, (x, y) => {
    if 228 <= x < 252 and 168 <= y < 192 { rgb(1, 0, 0) } else { shading.black }
  })

  _ = add(edit face, glow)
  face
}

test "no glow leaves the dots as they were" {
  expect red_square(0).rows.all(row => row.all(light => light.r == 0 or light.r == 1))
}

test "glow spreads evenly in all directions, and fades with distance" {
  rows = red_square(100).rows
  expect rows[180][256].r > rows[180][270].r > rows[180][282].r > 0
  for light in [rows[180][223], rows[196][240], rows[163][240]] {
    expect light.r.is_near(rows[180][256].r, 0.0001)
  }
}

test "glow moves light, and makes none" {
  face = red_square(each(30, 100))
  mean = face.mean()
  expect (mean.r * 480 * 360).is_near(24 * 24, 0.1) and mean.g == 0 and mean.b == 0
}

test "centered glow spreads each color alike around its own dots" {
  // Each gun lights the same shape of its own dots, so each color lies one dot from the next.
  (pattern, top) = (each(Pattern.all), each(36, 40, 44))
  var face = phosphor.light_dots(pattern, 120, 90, (gun, x, y) => {
    if 48 <= x - Int(gun) * dot_width < 72 and top <= y < top + 4 { 1 } else { 0 }
  })

  add(edit face, each(0, 40, 100)).apply(edit face)
  for row in face.rows {
    for x in dot_width..row.size - dot_width {
      expect row[x - dot_width].r.is_near(row[x].g, 0.00001)
      expect row[x + dot_width].b.is_near(row[x].g, 0.00001)
    }
  }
}

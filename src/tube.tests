import shading { vec2 }
import ./geometry { Rect, center_of }
import ./image { Image }
import ./samples { AnyPicture, AnySet, is_same_light, picture_of }
import ./television { BeamWidth, Misalignment, Pattern }

// So smear, beam width and misalignment are measured in the picture's pixels, and dots aren't.
test "a fill of 50 is like a picture with a black border at 100, on the very same dots" {
  // A pixel is 16 texels in both, so that no place is rounded.
  set = Television {
    name: "A",
    pattern: each(Pattern.all),
    dot_groups: 16,
    sharpness: each(0, 70),
    beam_width: each(10, 300),
    misalignment: Misalignment { right: 0.5, down: -1.25 },
  }

  rows: List<Text> = ["WR.BCW", "GWWY.M", "W.W.RG"]
  border = List.filled(3, ".".repeat(12))
  bordered = picture_of(border + rows.map(row => "...{row}...") + border)
  expect Scan(picture_of(rows), Television { ..set, fill: 50 }).texels()
    == Scan(bordered, Television { ..set, fill: 100 }).texels()
}

test "yellow lights the red and green dots in full, and no others" (pattern: Pattern) {
  set = Television { name: "A", pattern, dot_groups: 20, sharpness: 100, beam_width: 150 }
  dots = Scan(picture.parse(List.filled(9, "YYYYYYYYY")), set).texels()
  mean = dots.mean_over(Rect { center: dots.size() / 2, size: vec2(24, 24) })
  expect mean.r.is_near(1, 0.01) and mean.g.is_near(1, 0.01)
  expect dots.rows.all(row => row.all(light => light.b == 0 and light.r * light.g == 0))
}

test "with no glow, the face that's drawn is just the dots" (art: AnyPicture, drawn: AnySet) {
  set_time_limit(120s)
  set = Television { ..drawn.set(), glow: 0 }
  scan = Scan(art.picture(), set)
  expect show(art.picture(), set).face == Face { scan, glow: none, light: scan.texels() }
}

type StripCount = Int where 1 <= it <= 5

test "a texel's light is the mean of its strips'" (
  art: AnyPicture,
  drawn: AnySet,
  count: StripCount,
) {
  set_time_limit(120s)
  (face, height) = (show(art.picture(), drawn.set()).face, 1 / F32(count))

  // A beam is cut off at 0.2% of its peak, and that can fall between a texel's strips. This is the
  // most that two white beams give there.
  tails = 2 / F32(drawn.set().beam_width)
  for y in 0..face.light.height() by 7 {
    var left_over = copy face.light.rows[y]
    for at in 0..count {
      for x, light in face.strip(F32(y) + F32(at) * height, height) {
        left_over[x] -= light * height
      }
    }

    // In the outermost rows, glow is blended with the row on one side only.
    allowed = if y == 0 or y == face.light.height() - 1 { tails + 0.02 } else { tails }
    expect left_over.all(light => light.r.abs() + light.g.abs() + light.b.abs() < allowed)
  }
}

// A picture that's black, but for one row.
fn lone_row(letters: Str, row: Int, height: Int) -> Picture {
  var rows = List.filled(height, ".".repeat(letters.size))
  rows[row] = letters
  picture_of(rows)
}

test "a row lights the face in the same way, whatever is in the other rows" (
  art: AnyPicture,
  drawn: AnySet,
) {
  set_time_limit(120s)
  set = drawn.set()
  var left_over = Scan(art.picture(), set).texels().rows
  for row, letters in art.rows() {
    for y, texels in Scan(lone_row(letters, row, art.height), set).texels().rows {
      for x, light in texels { left_over[y][x] -= light }
    }
  }

  expect left_over.all(row => row.all(light => is_same_light(light, shading.black)))
}

type Row = Int where 0 <= it < 9
type Hue = Int where 0 <= it < 7

test "smear at either end of a row stays on that scan line, and at that end" (
  drawn: AnySet,
  row: Row,
  hue: Hue,
) {
  set_time_limit(120s)
  set = Television { ..drawn.set(), dot_groups: 20 }
  (lit, dark) = ("WGYCRBM"[hue..hue + 1].repeat(4), ".".repeat(32))
  (letters, middle, far_side) = each((lit + dark, F32(2), 192), (dark + lit, F32(34), 0))
  art = lone_row(letters, row, 9)

  // In the picture's pixels, smear fades out within 12, and a beam within 1.5 of its widths.
  scan = Scan(art, set)
  (dots, raster) = (scan.texels(), scan.raster)
  reach = vec2(2 + 12, 1.5 * F32(set.beam_width) / 100) + vec2(1, 1) / raster.pixel_size
  shift = vec2(set.misalignment.right, set.misalignment.down)
  for y, texels in dots.rows {
    for x, light in texels {
      offset = raster.to_picture(center_of(x, y)) - vec2(middle, F32(row) + 0.5)
      for (level, from_aim) in [
        (light.r, offset - shift),
        (light.g, offset),
        (light.b, offset + shift),
      ] {
        if level != 0 {
          expect from_aim.x.abs() < reach.x and from_aim.y.abs() < reach.y
        }
      }
    }
  }

  // Misalignment can take red and blue off the screen, but not green.
  if hue < 4 { expect dots.mean().g > 0 }

  // Even with glow, the fifth of the screen at the other end is black.
  for texels in show(art, set).face.light.rows {
    expect texels[far_side..far_side + 48].all(light => light == shading.black)
  }
}

test "a softer set's smear reaches further along the lit face" (pattern: Pattern) {
  trails = [100, 50, 0].map(sharpness => {
    set = Television { name: "A", pattern, dot_groups: 20, sharpness }
    scan = Scan(lone_row(".WW...", 1, 3), set)
    (light, raster) = (scan.texels(), scan.raster)
    light.mean_over(Rect { center: raster.to_face(vec2(3.8, 1.5)), size: vec2(24, 24) }).g
  })

  expect trails[0] == 0 and trails[0] < trails[1] < trails[2]
}

// The mean square of the light's distance from the middle of a lone gray scan line.
fn line_spread(level: u8, beam_width: BeamWidth) -> F32 {
  palette = Map.of_pairs([('.', colors.rgb(0, 0, 0)), ('o', colors.rgb(level, level, level))])
  set = Television { name: "A", pattern: :stripes, dot_groups: 16, beam_width }
  scan = Scan(picture.parse([".", "o", "."], palette), set)
  (light, raster) = (scan.texels(), scan.raster)
  weighted = Image.filled_by(light.width(), light.height(), (x, y) => {
    light.rows[y][x] * (raster.to_picture(center_of(x, y)).y - 1.5).powi(2)
  })

  weighted.mean().g / light.mean().g
}

test "a brighter scan line is thicker on the lit face" (beam_width: BeamWidth) {
  spreads = [u8(30), 100, 180, 255].map(level => line_spread(level, beam_width))
  for at in 1..spreads.size { expect spreads[at] > 1.02 * spreads[at - 1] }
}

// Helpers that look at a drawn screen from so far away that its dots merge.
import colors { Color }
import shading { Rgb, Vec2, exp, vec2 }
import ./canvas { Canvas }
import ./geometry { Rect, center_of, point, round_down, round_up }
import ./image
import ./television { Fill, default_fill }

// The blur's standard deviation in pixels: one group of dots, or two pixels if that's more.
fn deviation(drawn: Canvas, screen: Rect, dot_groups: Int) -> F32 {
  max(screen.size.x / drawn.pixel_size / F32(dot_groups), 2)
}

// The blurred color at an offset from the screen's center, which runs from -1 to 1 each way.
pub fn color_at(drawn: Canvas, screen: Rect, dot_groups: Int, offset: Vec2) -> Color {
  image.to_color(blurred(drawn, screen, deviation(drawn, screen, dot_groups), offset))
}

fn blurred(drawn: Canvas, screen: Rect, radius: F32, offset: Vec2) -> Rgb {
  center = (screen.center + offset.times(screen.size) / 2 - drawn.top_left) / drawn.pixel_size
  var light = shading.black, total: F32 = 0
  for y in round_down(center.y - 4 * radius)..round_up(center.y + 4 * radius) {
    row = drawn.image.rows.get(y) else continue
    for x in round_down(center.x - 4 * radius)..round_up(center.x + 4 * radius) {
      pixel = row.get(x) else continue
      weight = exp(-((center_of(x, y) - center) / radius).length_squared() / 2)
      light += pixel.map(shading.saturate) * weight  // A file holds only this range.
      total += weight
    }
  }

  light / total
}

// The room's light is a little blue, and gleams in an oval at the upper left.
fn is_in_gleam(offset: Vec2) -> Bool {
  ((offset.x + 0.55) / 0.42).powi(2) + ((offset.y + 0.75) / 0.2).powi(2) < 1
}

// The most by which red, green and blue differ, out of 255.
pub fn tint(color: Color) -> Int {
  (red, green, blue) = (Int(color.red()), Int(color.green()), Int(color.blue()))
  max(red, max(green, blue)) - min(red, min(green, blue))
}

// Looks at a grid of places on a 4:3 picture, which leaves out the picture's edges and the gleam.
pub fn worst_tint(drawn: Canvas, screen: Rect, dot_groups: Int, fill: Fill = default_fill) -> Int {
  scale = F32(fill) / F32(default_fill)  // The grid is laid out for the default fill.
  blur = 6 * deviation(drawn, screen, dot_groups) * drawn.pixel_size / screen.size.x
  reach = max(0.8 * scale - blur, 0)  // A small picture on coarse dots leaves only its middle.
  var worst = 0
  for y in -6..=6 {
    for x in -9..=9 {
      offset = point(x, y).times(vec2(reach / 9, 0.13 * scale))
      if is_in_gleam(offset) { continue }
      worst = max(worst, tint(color_at(drawn, screen, dot_groups, offset)))
    }
  }

  worst
}

// The most that red, green or blue varies down a picture, away from its edges and the gleam. The
// blur is at least one of its rows, so scan lines merge too.
pub fn worst_band(
  drawn: Canvas,
  screen: Rect,
  dot_groups: Int,
  rows: Int,
  fill: Fill = default_fill,
) -> Int {
  (share, height) = (F32(fill) / 100, screen.size.y / drawn.pixel_size)
  row = share * height / F32(rows)
  radius = max(deviation(drawn, screen, dot_groups), row)

  // An edge reaches in by the blur, the widest beam and the glow.
  steps = max(round_down((0.45 * share * height - 4 * radius - 3 * row) / radius), 0)
  step = 2 * radius / height
  var worst = 0
  for across in 0..6 {
    x = shading.mix(0.2 * share, F32(steps) * step, F32(across) / 6)
    column = List.filled_by(2 * steps + 1, at => {
      image.to_color(blurred(drawn, screen, radius, vec2(x, F32(at - steps) * step)))
    })

    for levels in [column.map(Color.red), column.map(Color.green), column.map(Color.blue)] {
      in_order = levels.sorted()
      worst = max(worst, Int(in_order[levels.size - 1] - in_order[0]))
    }
  }

  worst
}

// The light in the middle of a screen, averaged over its dots and scan lines.
pub fn mean_light(drawn: Canvas, screen: Rect) -> Rgb {
  blurred(drawn, screen, screen.size.x / drawn.pixel_size / 14, vec2(0, 0))
}

// The most that red, green or blue differs, out of 255, once the dimmer light is scaled until
// their strongest primaries match.
pub fn hue_change(a: Rgb, b: Rgb) -> F32 {
  level = max(strongest(a), strongest(b))
  change = (a * (level / strongest(a))).to_srgb() - (b * (level / strongest(b))).to_srgb()
  255 * strongest(change.map(F32.abs))
}

fn strongest(light: Rgb) -> F32 { max(light.r, max(light.g, light.b)) }

// Light that scatters inside the glass. This is the first stage at which colors mix.
import parallel
import shading { Rgb, rgb, vec2 }
import ./image { Image, Rect, center_of, round_down, round_up }
import ./phosphor { dot_width, group_width }
import ./television { Percent }
import ./window

// The share of the light that's scattered at a glow of 100.
const most_scattered: F32 = 0.7

// Most of it stays by its own dots. This share of it forms a wide halo.
const halo_share: F32 = 0.3

// The halo's standard deviation, as a share of the screen's width.
const halo_radius: F32 = 0.018

// Glow is worked out for each group of dots, and spreads from the group's middle. That leaves red's
// too far right and blue's too far left, which tints any fade. This is the light that moves them
// back, with a row for each group's height of the face.
pub type Centering { changes: Image }

pub fn add(edit face: Image, glow: Percent) -> Centering {
  // Scattered light is smooth, so one value for each group of dots is enough.
  scattered = scatter(shrink(face, group_width))
  added = Image.filled_by(face.width(), scattered.height(), (x, y) => light_at(scattered, x, y))
  share = most_scattered * F32(glow) / 100
  centering = Centering(face, added, share)
  face.rows.parallel_each((y, edit row) => {
    for x, light in row_at(added, y) { row[x] = row[x].mix(light, share) }
  })

  centering
}

fn Centering.new(dots: Image, added: Image, share: F32) -> Centering {
  centered = scatter(shrink_by_color(dots))
  changes = Image.filled_by(added.width(), added.height(), (x, y) => {
    red = light_at(centered, x + dot_width, y).r
    blue = light_at(centered, x - dot_width, y).b
    rgb(red - added.rows[y][x].r, 0, blue - added.rows[y][x].b) * share
  })

  Centering { changes }
}

pub fn Centering.apply(self, edit face: Image) {
  face.rows.parallel_each((y, edit row) => {
    for x, change in row_at(@changes, y) { row[x] += change }
  })
}

fn scatter(near: Image) -> Image {
  halo = blur(near, halo_radius * F32(near.width()))
  Image.filled_by(near.width(), near.height(), (x, y) => {
    near.rows[y][x].mix(halo.rows[y][x], halo_share)
  })
}

// The light at a column of the face, in one row of an image that has a pixel for each group.
fn light_at(groups: Image, column: Int, row: Int) -> Rgb {
  center = vec2((F32(column) + 0.5) / F32(group_width), F32(row) + 0.5)
  groups.mean_over(Rect { center, size: vec2(1, 1) })
}

// The light along a row of the face, from an image that has a row for each group's height.
fn row_at(bands: Image, y: Int) -> List<Rgb> {
  center = (F32(y) + 0.5) / F32(group_width)
  (top, bottom) = (center - 0.5, center + 0.5)
  var row = List.filled(bands.width(), shading.black)
  for band in max(round_down(top), 0)..min(round_up(bottom), bands.height()) {
    weight = image.overlap(band, top, bottom)
    for x, light in bands.rows[band] { row[x] += light * weight }
  }

  row
}

fn shrink(source: Image, factor: Int) -> Image {
  Image.filled_by(source.width().ceil_div(factor), source.height().ceil_div(factor), (x, y) => {
    source.mean_over(Rect { center: center_of(x, y) * F32(factor), size: vec2(1, 1) * F32(factor) })
  })
}

// Shrinks each group of dots to a pixel. Red is taken from a dot further left than green, and blue
// from a dot further right, so that each color's dots lie alike in its squares.
fn shrink_by_color(dots: Image) -> Image {
  side = F32(group_width)
  columns = List.filled_by(3 * dots.width().ceil_div(group_width), dot => {
    window.box(F32((dot - 1) * dot_width), side)
  })

  rows = parallel.filled_by(dots.height().ceil_div(group_width), y => {
    means = window.weighted_means(dots, columns, window.box(F32(y) * side, side))
    means.chunks(3).map(group => rgb(group[0].r, group[1].g, group[2].b))
  })

  Image { rows }
}

// A Gaussian blur.
fn blur(source: Image, radius: F32) -> Image {
  reach = round_up(4 * radius)
  curve = List.filled_by(2 * reach + 1, at => shading.exp(-(F32(at - reach) / radius).powi(2) / 2))
  total = curve.sum(height => height)
  weights = curve.map(height => height / total)
  blur_rows_and_transpose(blur_rows_and_transpose(source, weights), weights)
}

fn blur_rows_and_transpose(source: Image, weights: [F32]) -> Image {
  Image.filled_by(source.height(), source.width(), (y, x) => convolve(source.rows[y], x, weights))
}

fn convolve(row: [Rgb], center: Int, weights: [F32]) -> Rgb {
  var total = shading.black
  for at, weight in weights {
    if row.get(center + at - weights.size / 2) is some(light) { total += light * weight }
  }

  total
}

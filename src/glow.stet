// Light that scatters inside the glass. This is the first stage at which colors mix.
//
// Along a row, glow is worked out once for each group of dots. Down the face it's worked out for
// every texel, since a scan line can fall anywhere.
import parallel
import shading { Rgb, rgb }
import ./geometry { round_down, round_up }
import ./image { Image }
import ./phosphor { dot_width, group_width }
import ./television { Percent }
import ./window

// The share of the light that's scattered at a glow of 100.
const most_scattered: F32 = 0.7

// Most of it stays by its own dots. This share of it forms a wide halo.
const halo_share: F32 = 0.3

// The halo's standard deviation, as a share of the screen's width.
const halo_radius: F32 = 0.018

// `groups` has the scattered light, with a pixel for each group of dots in each row of texels.
pub type Glow { groups: Image, share: F32 }

// The light that scatters from these dots, if any does.
pub fn scatter(dots: Image, glow: Percent) -> Glow? {
  if glow == 0 { return none }
  near = blur_down(group_means(dots), near_weights, spacing: 1)
  bell = bell_weights(halo_radius * F32(near.width()))
  halo = blur_down(blur_across(near, bell), bell, spacing: group_width)
  groups = Image.filled_by(near.width(), near.height(), (x, y) => {
    near.rows[y][x].mix(halo.rows[y][x], halo_share)
  })

  Glow { groups, share: most_scattered * F32(glow) / 100 }
}

pub fn Glow.add_to(self, edit dots: Image) {
  dots.rows.parallel_each((y, edit row) => @add_to_strip(edit row, F32(y), 1))
}

// `row` has the light of the dots on a level strip of the face.
pub fn Glow.add_to_strip(self, edit row: [Rgb], top: F32, height: F32) {
  // A thin strip's glow is blended from the two nearest rows of texels, but by the rim there's one.
  middle = (top + height / 2).clamp(0.5, F32(@groups.height()) - 0.5)
  groups = window.merge_rows(@groups, window.box(middle - height / 2, height))

  // Each color goes back to where `group_means` took it from. This starts a dot left of the face.
  spread = List.filled_by(row.size + 2 * dot_width, x => light_at(groups, x - dot_width))
  for x, edit light in row {
    scattered = rgb(spread[x + 2 * dot_width].r, spread[x + dot_width].g, spread[x].b)
    light = light.mix(scattered, @share)
  }
}

// Shrinks each row to a pixel for each group of dots. Red is taken from a dot further left than
// green, and blue from a dot further right, since glow that isn't centered on its own dots tints
// any fade.
fn group_means(dots: Image) -> Image {
  columns = List.filled_by(3 * dots.width().ceil_div(group_width), dot => {
    window.box(F32((dot - 1) * dot_width), F32(group_width))
  })

  rows = parallel.filled_by(dots.height(), y => {
    means = window.means_along(dots.rows[y], columns)
    means.chunks(3).map(group => rgb(group[0].r, group[1].g, group[2].b))
  })

  Image { rows }
}

// The light at a column of the face, from a row that has a pixel for each group. There's no light
// beyond its ends.
fn light_at(groups: [Rgb], column: Int) -> Rgb {
  place = (F32(column) + 0.5) / F32(group_width) - 0.5
  left = round_down(place)
  (groups.get(left) else shading.black).mix(
    groups.get(left + 1) else shading.black,
    place - F32(left),
  )
}

// How the light that stays by its dots spreads up and down. This is a quadratic B-spline, which is
// a blur by one group's height, three times over.
const near_weights: List<F32> = symmetric_weights(3 * group_width / 2, texels => {
  groups = texels / F32(group_width)
  if groups < 0.5 { 0.75 - groups * groups } else { (1.5 - groups).powi(2) / 2 }
})

fn bell_weights(radius: F32) -> List<F32> {
  reach = round_up(window.bell_reach * radius)
  symmetric_weights(reach, distance => shading.exp(-(distance / radius).powi(2) / 2))
}

// They add up to 1, and `height` gets each one's distance from the middle.
fn symmetric_weights(reach: Int, height: fn(F32) -> F32) -> List<F32> {
  curve = List.filled_by(2 * reach + 1, at => height(F32(at - reach).abs()))
  total = curve.sum()
  curve.map(weight => weight / total)
}

// The weights are `spacing` rows apart.
fn blur_down(source: Image, weights: [F32], spacing: Int) -> Image {
  rows = parallel.filled_by(source.height(), y => {
    var total = List.filled(source.width(), shading.black)
    for at, weight in weights {
      row = source.rows.get(y + (at - weights.size / 2) * spacing) else continue
      for x, light in row { total[x] += light * weight }
    }

    total
  })

  Image { rows }
}

fn blur_across(source: Image, weights: [F32]) -> Image {
  Image.filled_by(source.width(), source.height(), (x, y) => convolve(source.rows[y], x, weights))
}

fn convolve(row: [Rgb], center: Int, weights: [F32]) -> Rgb {
  var total = shading.black
  for at, weight in weights {
    if row.get(center + at - weights.size / 2) is some(light) { total += light * weight }
  }

  total
}

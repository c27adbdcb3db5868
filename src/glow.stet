// Light that scatters inside the glass. This is the first stage at which colors mix.
import shading { Rgb, vec2 }
import ./image { Image, Rect, center_of, round_up }
import ./phosphor { group_width }
import ./television { Percent }

// The share of the light that's scattered at a glow of 100.
const most_scattered: F32 = 0.7

// Most of it stays by its own dots. This share of it forms a wide halo.
const halo_share: F32 = 0.3

// The halo's standard deviation, as a share of the screen's width.
const halo_radius: F32 = 0.018

pub fn add(edit face: Image, glow: Percent) {
  // Scattered light is smooth, so one value for each group of dots is enough.
  near = shrink(face, group_width)
  halo = blur(near, halo_radius * F32(near.width()))
  scattered = Image.filled_by(near.width(), near.height(), (x, y) => {
    near.rows[y][x].mix(halo.rows[y][x], halo_share)
  })

  share = most_scattered * F32(glow) / 100
  face.rows.parallel_each((y, edit row) => {
    for x, edit light in row {
      around = Rect { center: center_of(x, y) / F32(group_width), size: vec2(1, 1) }
      light = light.mix(scattered.mean_over(around), share)
    }
  })
}

fn shrink(source: Image, factor: Int) -> Image {
  Image.filled_by(source.width().ceil_div(factor), source.height().ceil_div(factor), (x, y) => {
    source.mean_over(Rect { center: center_of(x, y) * F32(factor), size: vec2(1, 1) * F32(factor) })
  })
}

// A Gaussian blur.
fn blur(source: Image, radius: F32) -> Image {
  reach = round_up(4 * radius)
  curve = List.filled_by(2 * reach + 1, at => shading.exp(-(F32(at - reach) / radius).powi(2) / 2))
  total = curve.sum(height => height)
  weights = curve.map(height => height / total)
  blur_rows_and_transpose(blur_rows_and_transpose(source, weights), weights)
}

fn blur_rows_and_transpose(source: Image, weights: [F32]) -> Image {
  Image.filled_by(source.height(), source.width(), (y, x) => convolve(source.rows[y], x, weights))
}

fn convolve(row: [Rgb], center: Int, weights: [F32]) -> Rgb {
  var total = shading.black
  for at, weight in weights {
    if row.get(center + at - weights.size / 2) is some(light) { total += light * weight }
  }

  total
}

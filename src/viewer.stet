// What color each pixel of the picture has on a tube, to someone who stands just far enough away
// for the dots to merge.
import colors { Color }
import parallel
import shading { Rgb }
import ./image { Image, round_down, round_up }
import ./phosphor
import ./picture { Picture }
import ./television { Pattern }
import ./tube { Face }

// Returns a color for each pixel, row by row.
pub fn see(picture: Picture, face: Face, pattern: Pattern) -> List<List<Color>> {
  (corner, size) = (face.raster.top_left, face.raster.pixel_size)
  columns = List.filled_by(picture.width(), column => {
    window(corner.x + F32(column) * size, size, phosphor.group_width)
  })

  parallel.filled_by(picture.height(), row => {
    down = window(corner.y + F32(row) * size, size, phosphor.repeat_height(pattern))
    columns.map(across => image.to_color(weighted_mean(face.light, across, down)))
  })
}

// How much each texel from `first` on counts toward one pixel, along one axis.
data Window { first: Int, weights: List<F32> }

// Slides the pixel's span over one repeat of the dot pattern. An evenly lit area then looks even,
// however its pixels fall on the dots.
fn window(start: F32, length: F32, repeat: Int) -> Window {
  span = max(length, 1)  // Nothing finer than a texel is on the face.
  from = start + (length - span - F32(repeat - 1)) / 2
  first = round_down(from)
  covered = round_up(from + span) - first
  var weights = List.filled(covered + repeat - 1, F32(0))
  for at in 0..covered {
    share = image.overlap(first + at, from, from + span) / span / F32(repeat)
    for shift in 0..repeat { weights[at + shift] += share }
  }

  Window { first, weights }
}

// There's no light beyond the edges of the face.
fn weighted_mean(face: Image, across: Window, down: Window) -> Rgb {
  var total = shading.black
  for y, row_weight in down.weights {
    row = face.rows.get(down.first + y) else continue
    for x, weight in across.weights {
      if row.get(across.first + x) is some(light) { total += light * (weight * row_weight) }
    }
  }

  total
}

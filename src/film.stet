// Scales a tube's face to the image's pixels, without giving it any color or bands of its own.
//
// The pixels fall unevenly on the red, green and blue dots, and on the scan lines. So the face is
// first exposed onto grains that treat them all alike, and each pixel is a smooth mean of those.
import parallel
import shading { Rgb, Vec2, saturate, vec2 }
import ./face { Face }
import ./geometry { Rect, round_down, round_up }
import ./highlights { Patches }
import ./image { Image }
import ./phosphor { dot_width, group_width }
import ./window { Window, bell_reach, weighted_mean, weighted_means }

// Lengths here are in texels of the face.
pub type Film { grains: Image, grain_size: Vec2 }

// Light spreads over this many pixels before it's rolled off. More would blur the dots, and less
// would dim the picture.
const bloom_pixels: F32 = 1.3

// A bell curve of this radius, or standard deviation, blurs a dot about as much as an even spread.
const radius_per_length: F32 = 0.27

const min_grains_per_pixel: F32 = 1.6

// With fewer, what's left of a thin scan line after the roll-off would depend on where it falls.
const grain_rows_per_pixel: F32 = 2.5

// A scan line whose radius is at least this looks alike wherever it falls on the texels.
const thick_line_radius: F32 = 0.7

// Thinner lines are read in strips, with at least this many to a line's radius after the bloom.
const min_strips_per_radius: F32 = 2.5

pub fn expose(face: Face, pixel_size: F32) -> Film {
  (dot, group, bloom) = (F32(dot_width), F32(group_width), bloom_pixels * pixel_size)
  (bloom_across, grain_width) = if bloom < group {
    // Every dot gets the same whole number of grains.
    (bloom, dot / (min_grains_per_pixel * dot / pixel_size).ceil())
  } else {
    // The dots are too small to see, and whole groups of them merge exactly.
    groups = (bloom / group).floor()
    (groups * group, groups * dot)
  }

  grain_size = vec2(grain_width, pixel_size / grain_rows_per_pixel)
  columns = grain_centers(face.light.width(), grain_size.x)
    .map(x => window.box(x - bloom_across / 2, bloom_across))

  rows = bloom_rows(face, columns, grain_centers(face.light.height(), grain_size.y), bloom)
  var grains = Image { rows }
  highlights.roll_off(edit grains, patches_of(face, grain_size, bloom))
  Film { grains, grain_size }
}

// A patch has one row of the picture, or as many as the bloom merges.
fn patches_of(face: Face, grain_size: Vec2, bloom: F32) -> Patches {
  (top, row) = (face.scan.raster.top_left.y, face.scan.raster.pixel_size)
  height = row * (bloom / row).ceil()
  grains_per_dot = max(round_down(F32(dot_width) / grain_size.x + 0.5), 1)
  Patches {
    width: grains_per_dot,
    span: grains_per_dot * phosphor.repeat_width(face.scan.pattern) / dot_width,
    top: (top - height * (top / height).ceil()) / grain_size.y,
    height: height / grain_size.y,
  }
}

fn grain_centers(texels: Int, grain_size: F32) -> List<F32> {
  List.filled_by(round_up(F32(texels) / grain_size), grain => (F32(grain) + 0.5) * grain_size)
}

// The light that reaches each row of grains. Down the face the bloom is a bell curve, since hard
// edges would beat against the scan lines.
fn bloom_rows(face: Face, columns: [Window], centers: [F32], bloom: F32) -> List<List<Rgb>> {
  row_height = face.scan.raster.pixel_size
  line_radius = face.scan.sweep.min_spot_radius() * row_height
  var radius = bloom * radius_per_length
  if line_radius < thick_line_radius {
    // A thin line would be rolled off less where it straddles two texels, so it's read where it
    // really falls. To stay as bright, it's then spread by a texel, but never into the next line.
    gap = row_height * (1 - F32(face.scan.sweep.beam_width) / 100)
    radius = vec2(bloom, gap.clamp(0, 1)).length() * radius_per_length
    per_texel = (min_strips_per_radius / vec2(radius, line_radius).length()).ceil()
    if per_texel > 1 {
      return bloom_strips(face, columns, centers, radius, per_texel)
    }
  }

  parallel.map(centers, y => weighted_means(face.light, columns, window.bell(y, radius)))
}

// The same, with each row of texels cut into this many strips.
fn bloom_strips(
  face: Face,
  columns: [Window],
  centers: [F32],
  radius: F32,
  per_texel: F32,
) -> List<List<Rgb>> {
  (reach, bottom) = (bell_reach * radius, face.light.size().y)

  // All the strips at once would take several times the face's memory.
  batches = parallel.map(centers.chunks(64).list(), batch => {
    first = round_down(max(batch[0] - reach, 0) * per_texel)
    end = round_up(min(batch[batch.size - 1] + reach, bottom) * per_texel)
    strips = Image {
      rows: List.filled_by(
        end - first,
        at => face.strip(F32(first + at) / per_texel, 1 / per_texel),
      ),
    }

    batch.map(y => {
      weighted_means(strips, columns, window.bell(y * per_texel - F32(first), radius * per_texel))
    })
  })

  var rows = List<List<Rgb>>()
  for batch in take batches { rows.append(batch) }
  rows
}

// The light for the pixel that covers this part of the face. It overshoots a little at a hard edge.
pub fn Film.light_for(self, pixel: Rect) -> Rgb {
  across = window.cubic(pixel.center.x / @grain_size.x, pixel.size.x / @grain_size.x)
  down = window.cubic(pixel.center.y / @grain_size.y, pixel.size.y / @grain_size.y)
  weighted_mean(@grains, across, down)
}

// Brings a pixel's light into the range that a file can hold. How much overshoot there is to cut
// depends on where the pixels fall, which would make bands, so each passes it on to its neighbors.
pub fn settle(pixels: Image, x: Int, y: Int) -> Rgb {
  var light = pixels.rows[y][x]
  for (column, row) in [(x - 1, y), (x + 1, y), (x, y - 1), (x, y + 1)] {
    neighbor = pixels.rows[row][column]
    light += (neighbor - neighbor.map(saturate)) / 4
  }

  light.map(saturate)
}

// Spreads a face's light onto the film's grains, which film.stet describes. Lengths are in texels.
import parallel
import shading { Rgb, Vec2, vec2 }
import ./face { Face }
import ./geometry { round_down, round_up }
import ./image { Image }
import ./phosphor { group_width }
import ./scan { Scan }
import ./window { Window, bell_reach, weighted_means }

pub data Bloom {
  length: F32,            // How far light would spread, but for the dots and the scan lines.
  width: F32,             // Along a row, it spreads evenly over this much.
  radius: F32,            // Down the face it's a bell curve, since hard edges would make bands.
  strips_per_texel: F32,  // A whole number. At 1, the texels themselves are read.
}

// Light spreads over this many pixels before it's rolled off. More would blur the dots, and less
// would dim the picture.
const bloom_pixels: F32 = 1.3

// A bell curve of this radius, or standard deviation, blurs a dot about as much as an even spread.
const radius_per_length: F32 = 0.27

// A scan line whose radius is at least this looks alike wherever it falls on the texels.
const thick_line_radius: F32 = 0.7

// Thinner lines are read in strips, with at least this many to a line's radius after the bloom.
const min_strips_per_radius: F32 = 2.5

// `pixel_size` is that of the image's pixels.
pub fn Bloom.new(scan: Scan, pixel_size: F32) -> Bloom {
  (length, group, row_height) =
    (bloom_pixels * pixel_size, F32(group_width), scan.raster.pixel_size)

  // Where the dots are too small to see, whole groups of them merge exactly.
  width = if length < group { length } else { (length / group).floor() * group }

  line_radius = scan.sweep.min_spot_radius() * row_height
  if line_radius < thick_line_radius {
    // A thin line would be rolled off less where it straddles two texels, so it's read where it
    // really falls. To stay as bright, it's then spread by a texel, but never into the next line.
    gap = row_height * (1 - F32(scan.sweep.beam_width) / 100)
    radius = vec2(length, gap.clamp(0, 1)).length() * radius_per_length
    strips_per_texel = (min_strips_per_radius / vec2(radius, line_radius).length()).ceil()
    Bloom { length, width, radius, strips_per_texel }
  } else {
    Bloom { length, width, radius: length * radius_per_length, strips_per_texel: 1 }
  }
}

// The light that reaches each grain.
pub fn Bloom.spread(self, face: Face, grain_size: Vec2) -> Image {
  columns =
    grain_centers(face.light.width(), grain_size.x).map(x => window.box(x - @width / 2, @width))
  centers = grain_centers(face.light.height(), grain_size.y)
  if @strips_per_texel > 1 {
    @spread_strips(face, columns, centers)
  } else {
    @spread_texels(face, columns, centers)
  }
}

fn grain_centers(texels: Int, grain_size: F32) -> List<F32> {
  List.filled_by(round_up(F32(texels) / grain_size), grain => (F32(grain) + 0.5) * grain_size)
}

// There's a window for each column of grains, and a center for each row.
fn Bloom.spread_texels(self, face: Face, columns: [Window], centers: [F32]) -> Image {
  rows = parallel.map(centers, y => weighted_means(face.light, columns, window.bell(y, @radius)))
  Image { rows }
}

fn Bloom.spread_strips(self, face: Face, columns: [Window], centers: [F32]) -> Image {
  (per_texel, reach, bottom) = (@strips_per_texel, bell_reach * @radius, face.light.size().y)

  // All the strips at once would take several times the face's memory.
  batches = parallel.map(centers.chunks(64).list(), batch => {
    first = round_down(max(batch[0] - reach, 0) * per_texel)
    end = round_up(min(batch[batch.size - 1] + reach, bottom) * per_texel)
    strips = Image {
      rows: List.filled_by(
        end - first,
        at => face.strip(F32(first + at) / per_texel, 1 / per_texel),
      ),
    }

    batch.map(y => {
      weighted_means(strips, columns, window.bell(y * per_texel - F32(first), @radius * per_texel))
    })
  })

  var rows = List<List<Rgb>>()
  for batch in take batches { rows.append(batch) }
  Image { rows }
}

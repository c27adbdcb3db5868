// Rolls the brightest light off, as film does, where a file would cut it.
//
// A dot is several times brighter than the color that it adds up to. So where the dots show, a
// color's strong primary loses far more than its weak ones, and pink would turn gray. To keep the
// hue, the weak ones are then dimmed until all three have lost the same share.
import parallel
import shading { Vec2, exp, rgb, smoothstep }
import ./geometry { round_down, round_up }
import ./image { Image, strongest }
import ./phosphor { dot_width, dots_per_group }
import ./scan { Scan }
import ./window

pub fn curve(light: F32) -> F32 { 1 - exp(-1.6 * light) }

// The grid on which hue is kept, in grains. A patch is one dot wide, and holds whole scan lines, so
// that it takes no color from the rows beside it. Its light is averaged along a `span` that holds
// the same amount of each phosphor.
type Patches { width: Int, span: Int, top: F32, height: F32 }

// A patch has one row of the picture, or as many as the bloom merges.
fn Patches.new(grain_size: Vec2, scan: Scan, bloom_length: F32) -> Patches {
  (picture_top, row) = (scan.raster.top_left.y, scan.raster.pixel_size)
  height = row * (bloom_length / row).ceil()

  // The grid starts a whole number of patches above the picture, so that its edges fall between
  // scan lines. That's at or above the top of the face, so that every grain is in a patch.
  top = picture_top - height * (picture_top / height).ceil()
  grains_per_dot = max(round_down(F32(dot_width) / grain_size.x + 0.5), 1)
  Patches {
    width: grains_per_dot,
    span: grains_per_dot * phosphor.repeat_width(scan.pattern) / dot_width,
    top: top / grain_size.y,
    height: height / grain_size.y,
  }
}

// The grains have the light of `scan`. Their size and the bloom's length are in texels.
pub fn roll_off(edit grains: Image, grain_size: Vec2, scan: Scan, bloom_length: F32) {
  patches = Patches(grain_size, scan, bloom_length)
  before = patches.means(grains)
  grains.rows.parallel_each((_, edit row) => {
    for edit light in row { light = light.map(curve) }
  })

  // Each patch should have the hue that it would if its dots merged before they were rolled off.
  after = patches.means(grains)
  wanted = Image.filled_by(after.width(), after.height(), (x, y) => {
    merged = before.rows[y][x].map(curve)
    merged * share_of(strongest(after.rows[y][x]), strongest(merged))
  })

  patches.dim(edit grains, after, wanted)
}

// Dims the grains, so that each patch's mean goes from what's `found` to what's `wanted`.
fn Patches.dim(self, edit grains: Image, found: Image, wanted: Image) {
  columns =
    List.filled_by(grains.width(), x => between((F32(x) + 0.5) / F32(@width), found.width()))
  grains.rows.parallel_each((y, edit row) => {
    // Two rows are blended only where they meet. It's their light that's blended and not their
    // gains, so that a row has no say in a primary that it lacks.
    (above, below, down) = between((F32(y) + 0.5 - @top) / @height, found.height())
    eased = smoothstep(0.2, 0.8, down)
    gains = List.filled_by(found.width(), x => {
      part = wanted.rows[above][x].mix(wanted.rows[below][x], eased)
      whole = found.rows[above][x].mix(found.rows[below][x], eased)
      rgb(share_of(part.r, whole.r), share_of(part.g, whole.g), share_of(part.b, whole.b))
    })

    for x, edit light in row {
      (left, right, across) = columns[x]
      light = light.times(gains[left].mix(gains[right], across))
    }
  })
}

// A plain span takes its red, green and blue from slightly different places, so a gray fade would
// be measured as tinted. Sliding the span over one group of dots centers all three on the patch.
fn Patches.means(self, grains: Image) -> Image {
  span = F32(@span)
  columns = List.filled_by(grains.width().ceil_div(@width), x => {
    window.box((F32(x) + 0.5) * F32(@width) - span / 2, span, repeat: dots_per_group * @width)
  })

  rows = parallel.filled_by(round_up((F32(grains.height()) - @top) / @height), y => {
    window.weighted_means(grains, columns, window.box(@top + F32(y) * @height, @height))
  })

  Image { rows }
}

// The two patches whose middles a place lies between, and how far it is from one to the other.
fn between(place: F32, count: Int) -> (Int, Int, F32) {
  before = round_down(place - 0.5)
  (max(before, 0), min(before + 1, count - 1), place - 0.5 - F32(before))
}

// At most 1, since nothing may be brightened past what a file can hold.
fn share_of(part: F32, whole: F32) -> F32 {
  if part < whole { part / whole } else { 1 }
}

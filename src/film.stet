// Scales a tube's face to the image's pixels, without giving it any color or bands of its own.
//
// The pixels fall unevenly on the red, green and blue dots, and on the scan lines. So the face is
// first exposed onto a film that treats them all alike. Its light passes through these grids:
//
// 1. *Texels* are the face's own grid (face.stet). A dot is four of them wide, at any image size.
// 2. *Strips* are level slices of a row of texels. They're read in its place where the scan lines
//    are too thin for texels.
// 3. *Grains* are the film's grid, and are finer than the pixels. Each is a mean of the texels or
//    strips around it (bloom.stet), and then has its brightest light rolled off.
// 4. *Patches* are blocks of grains, a dot wide and a whole number of scan lines high. Their grains
//    are dimmed to undo the roll-off's change of hue (highlights.stet).
// 5. *Pixels* are each a smooth mean of the grains that the glass shows there (`light_for`), which
//    is then brought into a file's range (`settle`). `Glass.draw` takes those two steps.
//
// Lengths here are in texels.
import shading { Rgb, Vec2, saturate, vec2 }
import ./bloom { Bloom }
import ./face { Face }
import ./geometry { Rect }
import ./highlights
import ./image { Image }
import ./phosphor { dot_width, dots_per_group, group_width }
import ./window { weighted_mean }

pub type Film { grains: Image, grain_size: Vec2 }

const min_grains_per_pixel: F32 = 1.6

// With fewer, what's left of a thin scan line after the roll-off would depend on where it falls.
const grain_rows_per_pixel: F32 = 2.5

pub fn expose(face: Face, pixel_size: F32) -> Film {
  bloom = Bloom(face.scan, pixel_size)
  grain_size = vec2(grain_width(bloom, pixel_size), pixel_size / grain_rows_per_pixel)
  var grains = bloom.spread(face, grain_size)
  highlights.roll_off(edit grains, grain_size, face.scan, bloom.length)
  Film { grains, grain_size }
}

fn grain_width(bloom: Bloom, pixel_size: F32) -> F32 {
  if bloom.width < F32(group_width) {
    // Every dot gets the same whole number of grains.
    F32(dot_width) / (min_grains_per_pixel * F32(dot_width) / pixel_size).ceil()
  } else {
    // The groups that merge are treated as one wide group, with a grain for each of its dots.
    bloom.width / F32(dots_per_group)
  }
}

// The light for the pixel that covers this part of the face. It overshoots a little at a hard edge.
pub fn Film.light_for(self, pixel: Rect) -> Rgb {
  across = window.cubic(pixel.center.x / @grain_size.x, pixel.size.x / @grain_size.x)
  down = window.cubic(pixel.center.y / @grain_size.y, pixel.size.y / @grain_size.y)
  weighted_mean(@grains, across, down)
}

// `settle` reads this far around a pixel, so its image needs a border this wide.
pub const settle_border = 1

// Brings a pixel's light into the range that a file can hold. How much overshoot there is to cut
// depends on where the pixels fall, which would make bands, so each passes it on to its neighbors.
pub fn settle(pixels: Image, x: Int, y: Int) -> Rgb {
  require settle_border <= x < pixels.width() - settle_border
  require settle_border <= y < pixels.height() - settle_border

  var light = pixels.rows[y][x]
  for (column, row) in [(x - 1, y), (x + 1, y), (x, y - 1), (x, y + 1)] {
    neighbor = pixels.rows[row][column]
    light += (neighbor - neighbor.map(saturate)) / 4
  }

  light.map(saturate)
}

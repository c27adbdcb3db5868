// Scales a tube's face to the image's pixels, without giving it any color of its own.
//
// The pixels fall unevenly on the red, green and blue dots. So the face is first exposed onto
// grains that fall alike on all three, and each pixel is then a smooth mean of those.
import parallel
import shading { Rgb, exp }
import ./image { Image, Rect, round_up }
import ./phosphor { dot_width, group_width }
import ./window { Window, weighted_mean, weighted_means }

// Lengths here are in texels of the face.
pub type Film { grains: Image, grain_size: F32 }

// Light spreads over this many pixels before it's rolled off. More would blur the dots, and less
// would dim the picture.
const bloom_pixels: F32 = 1.3

const min_grains_per_pixel: F32 = 1.6

pub fn expose(face: Image, pixel_size: F32) -> Film {
  (dot, group, bloom) = (F32(dot_width), F32(group_width), bloom_pixels * pixel_size)
  (bloom_across, grain_size) = if bloom < group {
    // Every dot gets the same whole number of grains.
    (bloom, dot / (min_grains_per_pixel * dot / pixel_size).ceil())
  } else {
    // The dots are too small to see, and whole groups of them merge exactly.
    groups = (bloom / group).floor()
    (groups * group, groups * dot)
  }

  columns = grain_windows(face.width(), grain_size, bloom_across)
  rows = parallel.map(grain_windows(face.height(), grain_size, bloom), down => {
    weighted_means(face, columns, down).map(light => light.map(roll_off))
  })

  Film { grains: Image { rows }, grain_size }
}

// The texels that light each grain, along one side of the face.
fn grain_windows(texels: Int, grain_size: F32, bloom: F32) -> List<Window> {
  List.filled_by(round_up(F32(texels) / grain_size), grain => {
    window.box((F32(grain) + 0.5) * grain_size - bloom / 2, bloom)
  })
}

// A dot is several times brighter than the white that it adds up to. As film does, this rolls the
// brightest light off, where a file would cut it.
fn roll_off(light: F32) -> F32 { 1 - exp(-1.6 * light) }

// The light for the pixel that covers this part of the face.
pub fn Film.light_for(self, pixel: Rect) -> Rgb {
  (center, size) = (pixel.center / @grain_size, pixel.size / @grain_size)
  light = weighted_mean(@grains, window.cubic(center.x, size.x), window.cubic(center.y, size.y))
  light.map(shading.saturate)  // A cubic overshoots a little at a hard edge.
}

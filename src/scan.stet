// The light that the beams give a set's dots, before any glow. Lengths are in texels of the face.
import parallel
import shading { Rgb, vec2 }
import ./beam { Sweep }
import ./geometry { point, round_down }
import ./image { Image }
import ./phosphor { dot_at, group_width, is_own_color }
import ./picture { Picture }
import ./raster { Raster }
import ./signal
import ./television { Pattern, Television }

pub data Scan { raster: Raster, pattern: Pattern, sweep: Sweep }

pub fn Scan.new(picture: Picture, set: Television) -> Scan {
  claim result.pattern == set.pattern

  width = set.dot_groups * group_width
  raster = Raster.fit(point(picture.width(), picture.height()), width, width * 3 / 4, set.fill)
  sweep = Sweep {
    lines: signal.transmit(picture, set.sharpness),
    beam_width: set.beam_width,
    misalignment: set.misalignment,
  }

  Scan { raster, pattern: set.pattern, sweep }
}

// The mean light of each texel.
pub fn Scan.texels(self) -> Image {
  claim every y, row in result.rows {
    every x, light in row { is_own_color(light, dot_at(@pattern, x, y)) }
  }

  Image { rows: parallel.filled_by(@raster.face_height, y => @strip_in_row(y, F32(y), 1)) }
}

// The mean light on a level strip of the face, for each column of texels. On slots and triads, a
// strip has to lie within one row of texels.
pub fn Scan.strip(self, top: F32, height: F32) -> List<Rgb> {
  claim every x, light in result {
    is_own_color(light, dot_at(@pattern, x, round_down(top + height / 2)))
  }

  @strip_in_row(round_down(top + height / 2), top, height)
}

// The strip has the dots of row `y` of the texels.
fn Scan.strip_in_row(self, y: Int, top: F32, height: F32) -> List<Rgb> {
  (middle, size) = (top + height / 2, vec2(1, height) / @raster.pixel_size)
  phosphor.light_row(@pattern, @raster.face_width, y, (gun, x) => {
    @sweep.power(gun, @raster.to_picture(vec2(F32(x) + 0.5, middle)), size)
  })
}

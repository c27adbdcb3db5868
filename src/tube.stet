// Shows a picture on one set's tube. The face is still flat here, and its resolution depends only
// on the set, so what's measured on it doesn't change with the size of the output.
import colors { Color }
import shading { Rgb, vec2 }
import ./beam { Sweep }
import ./geometry { center_of, point, round_down }
import ./glow { Glow }
import ./image { Image }
import ./phosphor { group_width }
import ./picture { Picture }
import ./raster { Raster }
import ./signal
import ./television { Pattern, Television }
import ./viewer

// `light` has each texel's mean. Scan lines can be finer than that, so a face also keeps what lit
// it, for `strip`.
pub data Face { light: Image, raster: Raster, pattern: Pattern, sweep: Sweep, glow: Glow? = none }

// The mean light on a level strip of the face, for each column of texels. On slots and triads, a
// strip has to lie within one row of texels.
pub fn Face.strip(self, top: F32, height: F32) -> List<Rgb> {
  var row = @scan_strip(top, height)
  if @glow is some(scattered) { scattered.add_to(edit row, top, height) }
  row
}

fn Face.scan_strip(self, top: F32, height: F32) -> List<Rgb> {
  claim every x, light in result {
    phosphor.is_own_color(light, phosphor.dot_at(@pattern, x, round_down(top + height / 2)))
  }

  (middle, patch) = (top + height / 2, vec2(1, height) / @raster.pixel_size)
  phosphor.light_row(@pattern, @light.width(), round_down(middle), (gun, x) => {
    @sweep.power(gun, @raster.to_picture(vec2(F32(x) + 0.5, middle)), patch)
  })
}

// `seen` has the color that a viewer sees for each pixel of the picture, row by row.
pub data Showing { face: Face, seen: List<List<Color>> }

pub fn show(picture: Picture, set: Television) -> Showing {
  // Colors are measured on the very light that's returned to be drawn.
  claim result.seen == viewer.see(picture, result.face) and result.face.pattern == set.pattern

  var face = scan(picture, set)
  face.glow = glow.add(edit face.light, set.glow)
  seen = viewer.see(picture, face)
  Showing { face, seen }
}

// The box and the glass around a tube don't change what's seen on it.
pub proof fn looks_are_not_measured(picture: Picture, a: Television, b: Television) {
  require identical(b, Television {
    ..a,
    name: b.name,
    diagonal: b.diagonal,
    curve: b.curve,
    cabinet: b.cabinet,
  })

  claim show(picture, a).seen == show(picture, b).seen
}

// Returns the light of the dots alone, before any glow.
fn scan(picture: Picture, set: Television) -> Face {
  claim result.pattern == set.pattern
  claim every y, row in result.light.rows {
    every x, light in row {
      phosphor.is_own_color(light, phosphor.dot_at(set.pattern, x, y))
    }
  }

  width = set.dot_groups * group_width
  height = width * 3 / 4
  raster = Raster.fit(point(picture.width(), picture.height()), width, height, set.fill)
  sweep = Sweep {
    lines: signal.transmit(picture, set.sharpness),
    beam_width: set.beam_width,
    misalignment: set.misalignment,
  }

  light = phosphor.light_dots(set.pattern, width, height, (gun, x, y) => {
    sweep.power(gun, raster.to_picture(center_of(x, y)), vec2(1, 1) / raster.pixel_size)
  })

  Face { light, raster, pattern: set.pattern, sweep }
}

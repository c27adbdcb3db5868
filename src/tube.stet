// Shows a picture on one set's tube. The face is still flat here, and its resolution depends only
// on the set, so what's measured on it doesn't change with the size of the output.
import colors { Color }
import shading { Vec2 }
import ./beam { Sweep }
import ./glow
import ./image { Image, center_of, point }
import ./phosphor { group_width }
import ./picture { Picture }
import ./signal
import ./television { Fill, Television }
import ./viewer

// Where the picture lies on a face, in texels.
pub data Raster { top_left: Vec2, pixel_size: F32 }

pub fn Raster.to_face(self, place: Vec2) -> Vec2 { @top_left + place * @pixel_size }
pub fn Raster.to_picture(self, place: Vec2) -> Vec2 { (place - @top_left) / @pixel_size }

pub data Face { light: Image, raster: Raster }

fn fit(picture_size: Vec2, face_size: Vec2, fill: Fill) -> Raster {
  pixel_size = F32(fill) / 100 * min(face_size.x / picture_size.x, face_size.y / picture_size.y)
  Raster { top_left: (face_size - picture_size * pixel_size) / 2, pixel_size }
}

// `seen` has the color that a viewer sees for each pixel of the picture, row by row.
pub data Showing { face: Face, seen: List<List<Color>> }

pub fn show(picture: Picture, set: Television) -> Showing {
  // Colors are measured on the very light that's returned to be drawn.
  claim result.seen == viewer.see(picture, result.face, set.pattern)

  var face = scan(picture, set)
  glow.add(edit face.light, set.glow)
  seen = viewer.see(picture, face, set.pattern)
  Showing { face, seen }
}

// The box and the glass around a tube don't change what's seen on it.
pub proof fn looks_are_not_measured(picture: Picture, a: Television, b: Television) {
  require identical(b, Television {
    ..a,
    name: b.name,
    diagonal: b.diagonal,
    curve: b.curve,
    cabinet: b.cabinet,
  })

  claim show(picture, a).seen == show(picture, b).seen
}

// Returns the light of the dots alone, before any glow.
fn scan(picture: Picture, set: Television) -> Face {
  claim every y, row in result.light.rows {
    every x, light in row {
      phosphor.is_own_color(light, phosphor.dot_at(set.pattern, x, y))
    }
  }

  width = set.dot_groups * group_width
  height = width * 3 / 4
  raster = fit(point(picture.width(), picture.height()), point(width, height), set.fill)
  sweep = Sweep {
    lines: signal.transmit(picture, set.sharpness),
    beam_width: set.beam_width,
    misalignment: set.misalignment,
  }

  light = phosphor.light_dots(set.pattern, width, height, (gun, x, y) => {
    sweep.power(gun, raster.to_picture(center_of(x, y)), 1 / raster.pixel_size)
  })

  Face { light, raster }
}

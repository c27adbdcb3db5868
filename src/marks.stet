// Marks each blurred detail on its screen, with a dash on the boundary that was lost.
import shading { Vec2, vec2 }
import ./canvas { Canvas }
import ./crowding
import ./details { Edge }
import ./geometry { Rect, point, round_down }
import ./glass { Glass }
import ./raster { Raster }

// This makes a dash's white a fourteenth as thick as a pixel of the picture, and about a sixth with
// its black rim. So it's easy to see, and leaves most of both pixels uncovered.
const radii_per_picture_pixel: F32 = 28

pub fn draw(edit target: Canvas, glass: Glass, raster: Raster, flagged: [Edge]) {
  if flagged.is_empty() { return }
  picture_pixel = raster.pixel_size * glass.area.size.x / raster.face_size().x
  radius = max(picture_pixel / radii_per_picture_pixel, 0.6 * target.pixel_size)

  // The colors have to show in any square of 16 pixels of the image and 4 of the picture. Curved
  // glass shrinks those 4, but never to 3.
  min_side = max(16, round_down(3 * picture_pixel / target.pixel_size))

  // On a tiny screen, a dash may reach past the glass.
  reach = Rect { ..glass.area, size: glass.area.size + vec2(4, 4) * target.pixel_size }
  clean = target.crop(reach)
  draw_dashes(edit target, glass, raster, flagged, radius)
  var marked = target.crop(reach)
  crowding.fade(edit marked, clean, glass.area.size / target.pixel_size, min_side)
  target.paste(reach, marked)
}

fn draw_dashes(edit target: Canvas, glass: Glass, raster: Raster, flagged: [Edge], radius: F32) {
  // White on black shows on any color. The black goes first, so that it never hides another dash.
  for (width, color) in [(2.2 * radius, shading.black), (radius, shading.white)] {
    for edge in flagged {
      (from, to) = dash(edge)
      target.stroke(glass.place_of(raster, from), glass.place_of(raster, to), width, color)
    }
  }
}

// The ends of an edge's dash, in pixels of the picture.
fn dash(edge: Edge) -> (Vec2, Vec2) {
  corner = point(edge.cell.column, edge.cell.row)
  match edge.side {
    :right => (corner + vec2(1, 0.3), corner + vec2(1, 0.7))
    :below => (corner + vec2(0.3, 1), corner + vec2(0.7, 1))
  }
}

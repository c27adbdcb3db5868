// Marks each blurred detail on its screen, with a dash on the boundary that was lost.
import shading { Vec2, vec2 }
import ./canvas { Canvas }
import ./details { Edge }
import ./glass { Glass }
import ./image { point }
import ./tube { Face }

pub fn draw(edit target: Canvas, glass: Glass, face: Face, flagged: [Edge]) {
  picture_pixel = face.raster.pixel_size * glass.area.size.x / face.light.size().x
  radius = max(picture_pixel / 28, 0.6 * target.pixel_size)

  // White on black shows on any color. The black goes first, so that it never hides another dash.
  for (width, color) in [(2.2 * radius, shading.black), (radius, shading.white)] {
    for edge in flagged {
      (from, to) = dash(edge)
      target.stroke(glass.place_of(face, from), glass.place_of(face, to), width, color)
    }
  }
}

// The ends of an edge's dash, in pixels of the picture.
fn dash(edge: Edge) -> (Vec2, Vec2) {
  corner = point(edge.cell.column, edge.cell.row)
  match edge.side {
    :right => (corner + vec2(1, 0.3), corner + vec2(1, 0.7))
    :below => (corner + vec2(0.3, 1), corner + vec2(0.7, 1))
  }
}

import ./geometry { center_of }
import ./image { Image }
import ./samples
import ./television { Television }
import ./tube { Raster }

test "a cabinet holds its screen, and paints nothing outside its own block" (set: Television) {
  placed = tower.stack([[set]]).sets[0]
  (body, screen) = (room.outline(placed.block), glass_of(placed).area)
  expect canvas.depth_inside(body, 0, each(screen.top_left(), screen.bottom_right())) > 0

  var target = Canvas(Rect { ..body, size: body.size * 1.3 }, 60)
  raster = Raster { top_left: vec2(0.16, 0.12), pixel_size: 1 }
  draw(edit target, placed, samples.face_of(Image.filled_by(4, 3, (_, _) => gray(0.5)), raster))
  for y, row in target.image.rows {
    for x, light in row {
      depth = canvas.depth_inside(body, 0, target.top_left + center_of(x, y) * target.pixel_size)
      if depth < -target.pixel_size { expect light == shading.black }
      if depth > 2 * target.pixel_size { expect light.g > 0 }
    }
  }
}

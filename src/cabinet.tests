import ./geometry { center_of }
import ./television { Television }

test "a cabinet holds its screen, and paints nothing outside its own block" (set: Television) {
  placed = tower.stack([[set]]).sets[0]
  (body, screen) = (room.outline(placed.block), glass_of(placed).area)
  expect canvas.depth_inside(body, 0, each(screen.top_left(), screen.bottom_right())) > 0

  var target = Canvas(Rect { ..body, size: body.size * 1.3 }, 60)
  draw(edit target, placed, Raster.fit(vec2(4, 3), 4, 3, set.fill), gray(0.5))
  for y, row in target.image.rows {
    for x, light in row {
      depth = canvas.depth_inside(body, 0, target.top_left + center_of(x, y) * target.pixel_size)
      if depth < -target.pixel_size { expect light == shading.black }
      if depth > 2 * target.pixel_size { expect light.g > 0 }
    }
  }
}

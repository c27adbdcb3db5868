import shading { Rgb, gray, rgb }
import ./image { Image, Rect, center_of, round_down }
import ./picture { Cell, Picture }
import ./samples { AnyPicture }
import ./television { Percent, Television }

const screen = Rect { center: vec2(-300, 500), size: vec2(320, 240) }

fn face_of(art: Picture) -> Face {
  tube.show(art, Television { name: "A", dot_groups: 16 }).face
}

fn marks_on_gray(glass: Glass, face: Face, flagged: [Edge]) -> Canvas {
  var target = Canvas(screen, 240)
  target.paint(screen, (_, _) => gray(0.25))
  draw(edit target, glass, face, flagged)
  target
}

fn light_at(drawn: Canvas, pixel: Vec2) -> Rgb {
  drawn.image.rows[round_down(pixel.y)][round_down(pixel.x)]
}

// Shows one pixel of the picture in solid red, and another in solid green.
fn two_pixels(glass: Glass, face: Face, red: Cell, green: Cell) -> Canvas {
  light = Image.filled_by(face.light.width(), face.light.height(), (x, y) => {
    place = face.raster.to_picture(center_of(x, y))
    cell = Cell { column: round_down(place.x), row: round_down(place.y) }
    if cell == red { rgb(1, 0, 0) } else if cell == green { rgb(0, 1, 0) } else { shading.black }
  })

  var target = Canvas(screen, 240)
  glass.draw(edit target, Face { light, raster: face.raster })
  target
}

test "a dash runs along the middle of the boundary that's drawn, anywhere on any glass" {
  set_time_limit(120s)
  face = face_of(picture.parse(List.filled(6, "WWWWWWWW")))
  glass = Glass { area: screen, curve: each(0, 40, 100) }
  (side, right, down) = each((details.Side.right, 1, 0), (details.Side.below, 0, 1))
  cell = Cell { column: each(0, 2, 7 - right), row: each(0, 3, 5 - down) }
  shown = two_pixels(glass, face, cell, Cell { column: cell.column + right, row: cell.row + down })

  var white = List<Vec2>(), black = List<Vec2>()
  for y, row in marks_on_gray(glass, face, [Edge { cell, side }]).image.rows {
    for x, light in row {
      if light.g > 0.5 { white.push(center_of(x, y)) }
      if light.g < 0.25 { black.push(center_of(x, y)) }
    }
  }

  // A pixel of the picture is 22 to 31 pixels of this image.
  (across, along) = (point(right, down), point(down, right))
  expect white.all(pixel => is_between(shown, pixel, across * 2))
  expect black.size > white.size and black.all(pixel => is_between(shown, pixel, across * 4))

  in_order = white.sorted_by(pixel => pixel.dot(along))
  (first, last) = (in_order[0], in_order[white.size - 1])
  expect (last - first).dot(along) >= 8
  expect [first - along * 4, last + along * 4].all(pixel => is_between(shown, pixel, across * 4))
}

fn is_between(shown: Canvas, pixel: Vec2, step: Vec2) -> Bool {
  light_at(shown, pixel - step).r > 0.6 and light_at(shown, pixel + step).g > 0.6
}

test "every flagged boundary has a dash, and no other has" (art: AnyPicture, curve: Percent) {
  set_time_limit(120s)
  (glass, face) = (Glass { area: screen, curve }, face_of(art.picture()))
  flagged = details.find(art.picture())
  marked = marks_on_gray(glass, face, flagged)
  for row in 0..art.height {
    for column in 0..art.width {
      cell = Cell { column, row }
      for (offset, is_marked) in [
        (vec2(0.5, 0.5), false),
        (vec2(1, 0.5), flagged.has(Edge { cell, side: :right })),
        (vec2(0.5, 1), flagged.has(Edge { cell, side: :below })),
      ] {
        place = glass.place_of(face, point(column, row) + offset)
        light = light_at(marked, (place - marked.top_left) / marked.pixel_size)
        expect if is_marked { light.g > 0.4 } else { light == gray(0.25) }
      }
    }
  }
}

import shading { vec2 }
import ./image { Rect }
import ./television { Pattern }

test "a picture is centered with square pixels, whatever its shape" {
  size = point(each(1, 32, 500), each(1, 24, 500))
  raster = fit(size, vec2(400, 300))
  expect (raster.to_face(size / 2) - vec2(200, 150)).length() < 0.01
  expect min(raster.top_left.x / 400, raster.top_left.y / 300).is_near(0.04, 0.0001)
}

test "yellow lights the red and green dots in full, and no others" (pattern: Pattern) {
  set = Television { name: "A", pattern, dot_groups: 20, sharpness: 100, beam_width: 150 }
  face = scan(picture.parse(List.filled(9, "YYYYYYYYY")), set)
  mean = face.light.mean_over(Rect { center: face.light.size() / 2, size: vec2(24, 24) })
  expect mean.r.is_near(1, 0.01) and mean.g.is_near(1, 0.01)
  expect face.light.rows.all(row => row.all(light => light.b == 0 and light.r * light.g == 0))
}

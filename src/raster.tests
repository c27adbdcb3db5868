import shading { vec2 }

test "a picture is centered with square pixels, whatever its shape and fill" (fill: Fill) {
  size = point(each(1, 32, 500), each(1, 24, 500))
  raster = Raster.fit(size, 400, 300, fill)
  expect (raster.to_face(size / 2) - vec2(200, 150)).length() < 0.01
  margin = min(raster.top_left.x / 400, raster.top_left.y / 300)
  expect margin.is_near(F32(100 - fill) / 200, 0.0001)
}

import shading { white }

fn blank() -> Canvas { Canvas(Rect { center: vec2(0, 0), size: vec2(60, 40) }, 6) }

fn sketch(canvas: Canvas) -> List<Text> {
  canvas.image.rows.map(row => row.map(light => if light.g > 0.5 { "#" } else { "." }).join(""))
}

test "a rectangle's corners are rounded" {
  var canvas = blank()
  canvas.fill(Rect { center: vec2(10, 0), size: vec2(40, 40) }, 20, white)
  expect sketch(canvas) == ["...##.", "..####", "..####", "...##."]
}

test "what's off the canvas is left out" {
  var canvas = blank()
  canvas.stroke(vec2(-500, -500), vec2(5, 5), 4, white)
  canvas.fill(Rect { center: vec2(900, 900), size: vec2(10, 10) }, 0, white)
  expect sketch(canvas) == [".#....", "..#...", "...#..", "......"]
}

test "a line of no length is a dot" {
  var canvas = blank()
  canvas.stroke(vec2(5, 5), vec2(5, 5), 4, white)
  expect sketch(canvas) == ["......", "......", "...#..", "......"]
}

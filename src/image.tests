import shading { gray, vec2 }
import ./geometry { center_of }

test "a mean counts each pixel by its share of the area" {
  ramp = Image.filled_by(4, 2, (x, y) => gray(F32(x + 10 * y)))
  expect ramp.mean_over(Rect { center: center_of(2, 1), size: vec2(1, 1) }) == gray(12)
  expect ramp.mean_over(Rect { center: vec2(1.25, 1), size: vec2(1, 2) }) == gray(5.75)
}

test "it's dark beyond the edges" {
  lit = Image.filled_by(2, 2, (_, _) => gray(1))
  expect lit.mean_over(Rect { center: vec2(2, 1), size: vec2(2, 2) }) == gray(0.5)
  expect lit.mean_over(Rect { center: vec2(each(-9, 9), 1), size: vec2(2, 2) }) == gray(0)
}

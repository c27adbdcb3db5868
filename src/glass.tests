import ./geometry { point }
import ./picture
import ./screens { crisp, drawn, screen }
import ./television { Fill, default_fill }
import ./tube

// A picture of 4 by 3 pixels, on a face that has a texel for each unit of `screen`.
const four_by_three = Raster.fit(vec2(4, 3), 160, 120, default_fill)

test "no curve hides any of the picture" (curve: Percent) {
  (glass, raster) = (Glass { area: screen, curve }, four_by_three)
  corner = raster.top_left * 2 - raster.face_size()
  for y in -20..120 {
    for x in 10..190 {
      seen = glass.look_through(point(x, y)).times(raster.face_size())
      if seen.x.abs() <= corner.x.abs() and seen.y.abs() <= corner.y.abs() {
        expect glass.depth(raster, point(x, y)) > 0 and depth_inside(screen, 0, point(x, y)) > 0
      }
    }
  }
}

type Length = Int where 1 <= it <= 60

test "no fill hides any of the picture's outline, whatever its shape" (
  fill: Fill,
  curve: Percent,
  drawn: (Length, Length),
) {
  glass = Glass { area: screen, curve }
  for (width, height) in [drawn, (4, 3), (41, 30), (40, 31)] {
    raster = Raster.fit(point(width, height), 120, 90, fill)
    for step in 0..=20 {
      along = F32(step) / 20
      for share in [vec2(along, 0), vec2(along, 1), vec2(0, along), vec2(1, along)] {
        // The outline may touch the rim, so this allows for rounding.
        place = glass.place_of(raster, share.times(point(width, height)))
        expect glass.depth(raster, place) > -0.001 and depth_inside(screen, 0, place) > -0.001
      }
    }
  }
}

test "curved glass draws back from the corners, and flat glass doesn't" {
  near_corner = screen.top_left() + vec2(4, 4)
  expect Glass { area: screen, curve: 0 }.depth(four_by_three, near_corner) > 0
  expect Glass { area: screen, curve: 100 }.depth(four_by_three, near_corner) < 0
}

// The rim only asks where the picture starts.
fn with_margin(margin: Vec2) -> Raster { Raster { ..four_by_three, top_left: margin } }

test "the rim clears the picture's corner, and is squared off no more than that takes" {
  curve = each(0, 40, 100)
  (glass, raster) =
    (Glass { area: screen, curve }, with_margin(point(each(0, 1, 3, 9), each(0, 2, 7))))
  depth = glass.depth(raster, glass.place_of(raster, vec2(0, 0)))
  expect depth > -0.001
  expect depth < 0.001
    or glass.corner_radius(raster) == glass.corner_radius(with_margin(vec2(40, 30)))
}

test "a banner from rim to rim leaves the corners round, even if rounding takes it past the rim" {
  raster = with_margin(vec2(each(0, -0.00001), 40))
  expect Glass { area: screen, curve: 100 }.corner_radius(raster).is_near(0.1, 0.00001)
}

test "the picture is drawn the right way round" (curve: Percent) {
  var target = Canvas(screen, 16)
  Glass { area: screen, curve }.draw(
    edit target,
    tube.show(picture.parse(["RG", "B."]), crisp).face,
  )
  lit = [(5, 3), (10, 3), (5, 8), (10, 8)].map(
    ((x, y)) => target.image.rows[y][x].map(v => shading.step(0.3, v))
  )
  expect lit == [rgb(1, 0, 0), rgb(0, 1, 0), rgb(0, 0, 1), rgb(0, 0, 0)]
}

test "a place in the picture is found where it's drawn" (curve: Percent) {
  (glass, raster) = (Glass { area: screen, curve }, four_by_three)
  for place in [vec2(0, 0), vec2(4, 3), vec2(1, 2.5), vec2(2, 1.5)] {
    offset = glass.look_through(glass.place_of(raster, place))
    texel = (offset + vec2(1, 1)).times(raster.face_size()) / 2
    expect (raster.to_picture(texel) - place).length() < 0.0001
  }
}

test "the glass's slope is how fast the face goes by" (curve: Percent) {
  glass = Glass { area: screen, curve }
  for place in [screen.center, vec2(30, 60), vec2(170, 0)] {
    across = glass.look_through(place + vec2(1, 0)) - glass.look_through(place - vec2(1, 0))
    down = glass.look_through(place + vec2(0, 1)) - glass.look_through(place - vec2(0, 1))
    expect (vec2(across.x, down.y).times(screen.size) / 4 - glass.slope(place)).length() < 0.001
  }
}

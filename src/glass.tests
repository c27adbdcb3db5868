import ./geometry { point }
import ./image { Image }
import ./picture
import ./samples
import ./screens { crisp, drawn, screen }
import ./television { Fill, Television }
import ./tube { Raster }

test "no curve hides any of the picture" (curve: Percent) {
  glass = Glass { area: screen, curve }
  face = tube.show(picture.parse(["WWWW", "WWWW", "WWWW"]), crisp).face
  corner = face.raster.top_left * 2 - face.light.size()
  for y in -20..120 {
    for x in 10..190 {
      seen = glass.look_through(point(x, y)).times(face.light.size())
      if seen.x.abs() <= corner.x.abs() and seen.y.abs() <= corner.y.abs() {
        expect glass.depth(face, point(x, y)) > 0 and depth_inside(screen, 0, point(x, y)) > 0
      }
    }
  }
}

type Length = Int where 1 <= it <= 60

test "no fill hides any of the picture's outline, whatever its shape" (
  fill: Fill,
  curve: Percent,
  drawn: (Length, Length),
) {
  glass = Glass { area: screen, curve }
  for (width, height) in [drawn, (4, 3), (41, 30), (40, 31)] {
    art = picture.parse(List.filled(height, "W".repeat(width)[..]))
    face = tube.show(art, Television { ..crisp, dot_groups: 10, fill }).face
    for step in 0..=20 {
      along = F32(step) / 20
      for share in [vec2(along, 0), vec2(along, 1), vec2(0, along), vec2(1, along)] {
        // The outline may touch the rim, so this allows for rounding.
        place = glass.place_of(face, share.times(point(width, height)))
        expect glass.depth(face, place) > -0.001 and depth_inside(screen, 0, place) > -0.001
      }
    }
  }
}

test "curved glass draws back from the corners, and flat glass doesn't" {
  near_corner = screen.top_left() + vec2(4, 4)
  face = tube.show(picture.parse(["WWWW", "WWWW", "WWWW"]), crisp).face
  expect Glass { area: screen, curve: 0 }.depth(face, near_corner) > 0
  expect Glass { area: screen, curve: 100 }.depth(face, near_corner) < 0
}

// The rim only asks where the picture starts. This face has a texel for each unit of `screen`.
fn face_with(margin: Vec2) -> Face {
  raster = Raster { top_left: margin, pixel_size: 1 }
  samples.face_of(Image.filled_by(160, 120, (_, _) => shading.black), raster)
}

test "the rim clears the picture's corner, and is squared off no more than that takes" {
  curve = each(0, 40, 100)
  (glass, face) = (Glass { area: screen, curve }, face_with(point(each(0, 1, 3, 9), each(0, 2, 7))))
  depth = glass.depth(face, glass.place_of(face, vec2(0, 0)))
  expect depth > -0.001
  expect depth < 0.001 or glass.corner_radius(face) == glass.corner_radius(face_with(vec2(40, 30)))
}

test "a banner from rim to rim leaves the corners round, even if rounding takes it past the rim" {
  face = face_with(vec2(each(0, -0.00001), 40))
  expect Glass { area: screen, curve: 100 }.corner_radius(face).is_near(0.1, 0.00001)
}

test "the picture is drawn the right way round" (curve: Percent) {
  var target = Canvas(screen, 16)
  Glass { area: screen, curve }.draw(
    edit target,
    tube.show(picture.parse(["RG", "B."]), crisp).face,
  )
  lit = [(5, 3), (10, 3), (5, 8), (10, 8)].map(
    ((x, y)) => target.image.rows[y][x].map(v => shading.step(0.3, v))
  )
  expect lit == [rgb(1, 0, 0), rgb(0, 1, 0), rgb(0, 0, 1), rgb(0, 0, 0)]
}

test "a place in the picture is found where it's drawn" (curve: Percent) {
  glass = Glass { area: screen, curve }
  face = tube.show(picture.parse(["WWWW", "WWWW", "WWWW"]), crisp).face
  for place in [vec2(0, 0), vec2(4, 3), vec2(1, 2.5), vec2(2, 1.5)] {
    offset = glass.look_through(glass.place_of(face, place))
    texel = (offset + vec2(1, 1)).times(face.light.size()) / 2
    expect (face.raster.to_picture(texel) - place).length() < 0.0001
  }
}

test "the glass's slope is how fast the face goes by" (curve: Percent) {
  glass = Glass { area: screen, curve }
  for place in [screen.center, vec2(30, 60), vec2(170, 0)] {
    across = glass.look_through(place + vec2(1, 0)) - glass.look_through(place - vec2(1, 0))
    down = glass.look_through(place + vec2(0, 1)) - glass.look_through(place - vec2(0, 1))
    expect (vec2(across.x, down.y).times(screen.size) / 4 - glass.slope(place)).length() < 0.001
  }
}

import ./image { point, round_down }
import ./picture
import ./television { Television }

const screen = Rect { center: vec2(100, 50), size: vec2(160, 120) }
const crisp = Television { name: "A", sharpness: 100, dot_groups: 20, beam_width: 100, glow: 0 }

test "no curve hides any of the picture" (curve: Percent) {
  glass = Glass { area: screen, curve }
  face = tube.show(picture.parse(["WWWW", "WWWW", "WWWW"]), crisp)
  corner = face.raster.top_left * 2 - face.light.size()
  for y in -20..120 {
    for x in 10..190 {
      seen = glass.look_through(point(x, y)).times(face.light.size())
      if seen.x.abs() <= corner.x.abs() and seen.y.abs() <= corner.y.abs() {
        expect glass.depth(point(x, y)) > 0 and depth_inside(screen, 0, point(x, y)) > 0
      }
    }
  }
}

test "curved glass draws back from the corners, and flat glass doesn't" {
  near_corner = screen.top_left() + vec2(4, 4)
  expect Glass { area: screen, curve: 0 }.depth(near_corner) > 0
  expect Glass { area: screen, curve: 100 }.depth(near_corner) < 0
}

test "the picture is drawn the right way round" (curve: Percent) {
  var target = Canvas(screen, 16)
  Glass { area: screen, curve }.draw(edit target, tube.show(picture.parse(["RG", "B."]), crisp))
  lit = [(5, 3), (10, 3), (5, 8), (10, 8)].map(
    ((x, y)) => target.image.rows[y][x].map(v => shading.step(0.3, v))
  )
  expect lit == [rgb(1, 0, 0), rgb(0, 1, 0), rgb(0, 0, 1), rgb(0, 0, 0)]
}

test "a place in the picture is found where it's drawn" (curve: Percent) {
  glass = Glass { area: screen, curve }
  face = tube.show(picture.parse(["WWWW", "WWWW", "WWWW"]), crisp)
  for place in [vec2(0, 0), vec2(4, 3), vec2(1, 2.5), vec2(2, 1.5)] {
    offset = glass.look_through(glass.place_of(face, place))
    texel = (offset + vec2(1, 1)).times(face.light.size()) / 2
    expect (face.raster.to_picture(texel) - place).length() < 0.0001
  }
}

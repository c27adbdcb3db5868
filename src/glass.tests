import colors
import ./afar
import ./image { point, round_down }
import ./picture
import ./television { BeamWidth, Pattern, Television }

const screen = Rect { center: vec2(100, 50), size: vec2(160, 120) }
const crisp = Television { name: "A", sharpness: 100, dot_groups: 20, beam_width: 100, glow: 0 }

test "no curve hides any of the picture" (curve: Percent) {
  glass = Glass { area: screen, curve }
  face = tube.show(picture.parse(["WWWW", "WWWW", "WWWW"]), crisp)
  corner = face.raster.top_left * 2 - face.light.size()
  for y in -20..120 {
    for x in 10..190 {
      seen = glass.look_through(point(x, y)).times(face.light.size())
      if seen.x.abs() <= corner.x.abs() and seen.y.abs() <= corner.y.abs() {
        expect glass.depth(point(x, y)) > 0 and depth_inside(screen, 0, point(x, y)) > 0
      }
    }
  }
}

test "curved glass draws back from the corners, and flat glass doesn't" {
  near_corner = screen.top_left() + vec2(4, 4)
  expect Glass { area: screen, curve: 0 }.depth(near_corner) > 0
  expect Glass { area: screen, curve: 100 }.depth(near_corner) < 0
}

test "the picture is drawn the right way round" (curve: Percent) {
  var target = Canvas(screen, 16)
  Glass { area: screen, curve }.draw(edit target, tube.show(picture.parse(["RG", "B."]), crisp))
  lit = [(5, 3), (10, 3), (5, 8), (10, 8)].map(
    ((x, y)) => target.image.rows[y][x].map(v => shading.step(0.3, v))
  )
  expect lit == [rgb(1, 0, 0), rgb(0, 1, 0), rgb(0, 0, 1), rgb(0, 0, 0)]
}

test "a place in the picture is found where it's drawn" (curve: Percent) {
  glass = Glass { area: screen, curve }
  face = tube.show(picture.parse(["WWWW", "WWWW", "WWWW"]), crisp)
  for place in [vec2(0, 0), vec2(4, 3), vec2(1, 2.5), vec2(2, 1.5)] {
    offset = glass.look_through(glass.place_of(face, place))
    texel = (offset + vec2(1, 1)).times(face.light.size()) / 2
    expect (face.raster.to_picture(texel) - place).length() < 0.0001
  }
}

fn drawn(face: Face, curve: Percent, pixels: Int) -> Canvas {
  var target = Canvas(screen, pixels)
  Glass { area: screen, curve }.draw(edit target, face)
  target
}

// A face that shows a 4:3 picture of one gray.
fn plain_face(level: u8, rows: Int, set: Television) -> Face {
  palette = Map.of_pairs([('o', colors.rgb(level, level, level))])
  tube.show(picture.parse(List.filled(rows, "o".repeat(rows * 4 / 3)[..]), palette), set)
}

// What matters is how many pixels a group of dots gets, so a few dots on a small image will do.
type FewDots = Int where 10 <= it <= 40
type FewPixels = Int where 20 <= it <= 400
type Rows = Int where 3 <= it <= 120

test "gray stays gray on any aligned set, at any size" (
  pattern: Pattern,
  dot_groups: FewDots,
  curve: Percent,
  glow: Percent,
  beam_width: BeamWidth,
  darkness: u8,
  rows: Rows,
  pixels: FewPixels,
) {
  set_time_limit(120s)
  set = Television { ..crisp, pattern, dot_groups, glow, beam_width }
  face = plain_face(255 - darkness, rows, set)
  expect afar.worst_tint(drawn(face, curve, pixels), screen, dot_groups) <= 5
}

// Dots beat most slowly against the pixels when a whole number of one nearly fits the other.
test "white stays white where the dots nearly line up with the pixels" {
  set_time_limit(120s)
  set = Television { ..crisp, pattern: each(Pattern.all), dot_groups: 60 }
  (face, curve) = (plain_face(255, 30, set), each(0, 100))
  for exact_fit in [20, 30, 40, 60, 90, 120, 180, 240, 300, 360, 420, 480] {
    expect afar.worst_tint(drawn(face, curve, exact_fit + 2), screen, set.dot_groups) <= 5
  }
}

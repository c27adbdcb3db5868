import colors
import ./afar
import ./image { Image, point, round_down }
import ./picture
import ./samples
import ./screens { FewPixels, crisp, drawn, gray_face, plain_face, screen }
import ./television { BeamWidth, Fill, Misalignment, Pattern, Television }
import ./tube { Raster }

test "no curve hides any of the picture" (curve: Percent) {
  glass = Glass { area: screen, curve }
  face = tube.show(picture.parse(["WWWW", "WWWW", "WWWW"]), crisp).face
  corner = face.raster.top_left * 2 - face.light.size()
  for y in -20..120 {
    for x in 10..190 {
      seen = glass.look_through(point(x, y)).times(face.light.size())
      if seen.x.abs() <= corner.x.abs() and seen.y.abs() <= corner.y.abs() {
        expect glass.depth(face, point(x, y)) > 0 and depth_inside(screen, 0, point(x, y)) > 0
      }
    }
  }
}

type Length = Int where 1 <= it <= 60

test "no fill hides any of the picture's outline, whatever its shape" (
  fill: Fill,
  curve: Percent,
  drawn: (Length, Length),
) {
  glass = Glass { area: screen, curve }
  for (width, height) in [drawn, (4, 3), (41, 30), (40, 31)] {
    art = picture.parse(List.filled(height, "W".repeat(width)[..]))
    face = tube.show(art, Television { ..crisp, dot_groups: 10, fill }).face
    for step in 0..=20 {
      along = F32(step) / 20
      for share in [vec2(along, 0), vec2(along, 1), vec2(0, along), vec2(1, along)] {
        // The outline may touch the rim, so this allows for rounding.
        place = glass.place_of(face, share.times(point(width, height)))
        expect glass.depth(face, place) > -0.001 and depth_inside(screen, 0, place) > -0.001
      }
    }
  }
}

test "curved glass draws back from the corners, and flat glass doesn't" {
  near_corner = screen.top_left() + vec2(4, 4)
  face = tube.show(picture.parse(["WWWW", "WWWW", "WWWW"]), crisp).face
  expect Glass { area: screen, curve: 0 }.depth(face, near_corner) > 0
  expect Glass { area: screen, curve: 100 }.depth(face, near_corner) < 0
}

// The rim only asks where the picture starts. This face has a texel for each unit of `screen`.
fn face_with(margin: Vec2) -> Face {
  raster = Raster { top_left: margin, pixel_size: 1 }
  samples.face_of(Image.filled_by(160, 120, (_, _) => shading.black), raster)
}

test "the rim clears the picture's corner, and is squared off no more than that takes" {
  curve = each(0, 40, 100)
  (glass, face) = (Glass { area: screen, curve }, face_with(point(each(0, 1, 3, 9), each(0, 2, 7))))
  depth = glass.depth(face, glass.place_of(face, vec2(0, 0)))
  expect depth > -0.001
  expect depth < 0.001 or glass.corner_radius(face) == glass.corner_radius(face_with(vec2(40, 30)))
}

test "a banner from rim to rim leaves the corners round, even if rounding takes it past the rim" {
  face = face_with(vec2(each(0, -0.00001), 40))
  expect Glass { area: screen, curve: 100 }.corner_radius(face).is_near(0.1, 0.00001)
}

test "the picture is drawn the right way round" (curve: Percent) {
  var target = Canvas(screen, 16)
  Glass { area: screen, curve }.draw(
    edit target,
    tube.show(picture.parse(["RG", "B."]), crisp).face,
  )
  lit = [(5, 3), (10, 3), (5, 8), (10, 8)].map(
    ((x, y)) => target.image.rows[y][x].map(v => shading.step(0.3, v))
  )
  expect lit == [rgb(1, 0, 0), rgb(0, 1, 0), rgb(0, 0, 1), rgb(0, 0, 0)]
}

test "a place in the picture is found where it's drawn" (curve: Percent) {
  glass = Glass { area: screen, curve }
  face = tube.show(picture.parse(["WWWW", "WWWW", "WWWW"]), crisp).face
  for place in [vec2(0, 0), vec2(4, 3), vec2(1, 2.5), vec2(2, 1.5)] {
    offset = glass.look_through(glass.place_of(face, place))
    texel = (offset + vec2(1, 1)).times(face.light.size()) / 2
    expect (face.raster.to_picture(texel) - place).length() < 0.0001
  }
}

test "the glass's slope is how fast the face goes by" (curve: Percent) {
  glass = Glass { area: screen, curve }
  for place in [screen.center, vec2(30, 60), vec2(170, 0)] {
    across = glass.look_through(place + vec2(1, 0)) - glass.look_through(place - vec2(1, 0))
    down = glass.look_through(place + vec2(0, 1)) - glass.look_through(place - vec2(0, 1))
    expect (vec2(across.x, down.y).times(screen.size) / 4 - glass.slope(place)).length() < 0.001
  }
}

fn bands_in_gray(level: u8, rows: Int, set: Television, pixels: Int) -> Int {
  shown = drawn(gray_face(level, rows, set), set.curve, pixels)
  afar.worst_band(shown, screen, set.dot_groups, rows, set.fill)
}

// With fewer of either, the blur would reach the picture's edges from almost everywhere.
type BandRows = Int where 30 <= it <= 120
type BandDots = Int where 24 <= it <= 40

test "gray has no bands on any set with stripes, at any size" (
  any_set: samples.AnySet,
  dot_groups: BandDots,
  darkness: u8,
  rows: BandRows,
  pixels: FewPixels,
) {
  set_time_limit(240s)
  set = Television { ..any_set.set(), pattern: :stripes, dot_groups }
  expect bands_in_gray(255 - darkness, rows, set, pixels) <= 4
}

const thin = Television {
  ..crisp,
  pattern: :stripes,
  dot_groups: 40,
  beam_width: 10,
  curve: 0,
  fill: 100,
}

// Scan lines beat most slowly when a whole number of texels or pixels nearly fits one of them, or
// two. This face is 360 texels high.
test "gray has no bands where the scan lines nearly line up with the texels and the pixels" {
  set_time_limit(120s)
  rows = each(61, 73, 91, 121, 143)
  face = gray_face(each(128, 255), rows, Television { ..thin, beam_width: each(10, 40) })
  for tenths_per_row in [3, 4, 5, 10, 15, 20, 30] {
    shown = drawn(face, 0, (rows + 2) * tenths_per_row * 4 / 30)
    expect afar.worst_band(shown, screen, thin.dot_groups, rows, thin.fill) <= 4
  }
}

test "gray has no bands in 720 rows" {
  set_time_limit(120s)
  expect bands_in_gray(128, 720, Television { ..thin, dot_groups: 160, fill: 99 }, 1400) <= 4
}

// Four pixels to a group and three to a row is where the most overshoot is cut off.
test "white has no bands where its dots and its scan lines both nearly line up with the pixels" {
  set_time_limit(120s)
  expect bands_in_gray(255, 130, Television { ..thin, dot_groups: 130, curve: 6 }, 521) <= 4
}

// These scan lines are far from fitting the dots, so the set makes no broad moiré.
test "slots and triads get no bands but their own" {
  set_time_limit(120s)
  set = Television { ..thin, pattern: each(:slots, :triads), beam_width: 20 }
  expect bands_in_gray(128, 73, set, each(50, 100, 200, 600)) <= 4
}

// With fewer, the middle of a small picture is mostly its edges.
type HueRows = Int where 12 <= it <= 90
type HueDots = Int where 14 <= it <= 40

test "a plain color has one hue on any set, at any size" (
  any_set: samples.AnySet,
  dot_groups: HueDots,
  darkness: (u8, u8, u8),
  rows: HueRows,
  pixels: FewPixels,
) {
  set_time_limit(240s)
  color = colors.rgb(255 - darkness.0, 255 - darkness.1, 255 - darkness.2)
  if color == colors.rgb(0, 0, 0) { return }  // Black has no hue.

  // The rule is for beam 60 or wider. Thinner ones keep it too, if their three lines coincide.
  var set = Television { ..any_set.set(), dot_groups }
  if set.beam_width < 60 { set.misalignment.down = 0 }

  face = plain_face(color, rows, set)
  unlit = afar.mean_light(drawn(gray_face(0, 3, set), set.curve, 40), screen)
  lights = [40, pixels, 7 * dot_groups].map(size => {
    afar.mean_light(drawn(face, set.curve, size), screen) - unlit
  })

  for at, light in lights { expect afar.hue_change(light, lights[(at + 1) % 3]) <= 10 }
}

test "a gray row takes no hue from the bright red rows beside it" {
  var palette = picture.standard_palette
  palette['o'] = colors.rgb(128, 128, 128)
  set = Television { ..crisp, pattern: each(Pattern.all), dot_groups: 40, beam_width: 50 }
  shown = drawn(tube.show(picture.parse(["RRRR", "oooo", "RRRR"], palette), set).face, 0, 320)
  for y in [F32(-0.1), 0, 0.1] {
    expect afar.tint(afar.color_at(shown, screen, set.dot_groups, vec2(0, y))) <= 5
  }
}

// The middle of a screen, which is clear of the picture's edges and the gleam.
fn middle(face: Face, pixels: Int, curve: Percent = 0) -> Image {
  whole = drawn(face, curve, pixels).image
  (left, top) = (whole.width() / 4, whole.height() * 3 / 8)
  Image.filled_by(whole.width() / 2, whole.height() / 2, (x, y) => whole.rows[top + y][left + x])
}

fn standard_deviation(levels: [F32]) -> F32 {
  mean = levels.sum() / F32(levels.size)
  (levels.sum(level => (level - mean).powi(2)) / F32(levels.size)).sqrt()
}

// How strong the level bands in an image are.
fn banding(shown: Image) -> F32 {
  standard_deviation(shown.rows.map(row => row.sum(light => light.g) / F32(row.size)))
}

// The next tests keep gray from being bought with blur or dimness. Their figures are those of the
// look that the owner asked to keep.

test "dots are plain where a group of them has six pixels or more" {
  (pattern, pixels, wanted) = each(
    (Pattern.stripes, 121, F32(0.767)),
    (Pattern.stripes, 900, F32(0.768)),
    (Pattern.slots, 121, F32(0.755)),
    (Pattern.slots, 170, F32(0.76)),
    (Pattern.triads, 121, F32(0.606)),
    (Pattern.triads, 141, F32(0.64)),
  )

  shown = middle(gray_face(255, 12, Television { ..crisp, pattern }), pixels)
  strength = standard_deviation(shown.rows.flat_map(row => row.map(light => light.r - light.g)))
  expect strength > 0.9 * wanted
}

type SixToAGroup = Int where 120 <= it <= 260  // For the 20 groups of `crisp`.

test "no curve or glow merges the dots where they have room" (
  pattern: Pattern,
  curve: Percent,
  glow: Percent,
  pixels: SixToAGroup,
) {
  set_time_limit(120s)
  shown = middle(gray_face(255, 12, Television { ..crisp, pattern, glow }), pixels, curve)

  // In any square that's a little over a group wide, each color stands out somewhere.
  side = pixels / 15
  for top in 0..shown.height() - side by side {
    for left in 0..shown.width() - side by side {
      square = shown.rows[top..top + side].flat_map(row => copy row[left..left + side])
      expect square.any(light => light.r > max(light.g, light.b) + 0.1)
      expect square.any(light => light.g > max(light.r, light.b) + 0.1)
      expect square.any(light => light.b > max(light.r, light.g) + 0.1)
    }
  }
}

test "a screen keeps its brightness, whether its dots merge or not" {
  (level, pixels, wanted) = each(
    (128, 31, 148),
    (128, 113, 143),
    (128, 437, 132),
    (255, 31, 231),
    (255, 113, 218),
    (255, 437, 197),
  )

  face = gray_face(u8(level), 12, Television { name: "A", dot_groups: 40 })
  expect (Int(image.to_color(middle(face, pixels).mean()).green()) - wanted).abs() <= 5
}

test "scan lines that are three pixels apart show, even where the dots merge" {
  face = gray_face(128, 24, Television { ..crisp, dot_groups: each(60, 100), beam_width: 50 })
  expect banding(middle(face, 110)) > 0.9 * 0.142
}

test "columns that are two pixels wide show, even where the dots merge" {
  art = picture.parse(List.filled(36, "W.".repeat(24)[..]))
  shown = middle(tube.show(art, Television { ..crisp, dot_groups: 100 }).face, 110)
  expect standard_deviation(shown.rows[0].map(light => light.g)) > 0.9 * 0.328
}

// The lines are under a pixel apart, so any bands are the set's own.
test "a thin beam's moiré shows" {
  face =
    gray_face(128, 72, Television { ..crisp, pattern: :triads, dot_groups: 37, beam_width: 10 })
  expect banding(middle(face, 70)) > 0.9 * 0.073
}

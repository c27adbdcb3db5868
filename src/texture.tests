// The dots show wherever the image has room for them (rule 8 in NOTES.md), and so does the rest of
// a set's own texture.
//
// A blurred or dim screen would easily pass the tests of rule 7. So these hold the dots, the scan
// lines and the brightness close to figures that were measured on screens that meet both rules.
import shading { vec2 }
import ./face { Face }
import ./from_plan { perfect_set, show_one }
import ./geometry
import ./image { Image }
import ./picture
import ./screens { crisp, drawn, gray_face }
import ./television { Pattern, Percent, Television }
import ./tube

// The middle of a screen, which is clear of the picture's edges and the gleam.
fn middle(face: Face, pixels: Int, curve: Percent = 0) -> Image {
  whole = drawn(face, curve, pixels).image
  (left, top) = (whole.width() / 4, whole.height() * 3 / 8)
  Image.filled_by(whole.width() / 2, whole.height() / 2, (x, y) => whole.rows[top + y][left + x])
}

fn standard_deviation(levels: [F32]) -> F32 {
  mean = levels.sum() / F32(levels.size)
  (levels.sum(level => (level - mean).powi(2)) / F32(levels.size)).sqrt()
}

// How strong the level bands in an image are.
fn banding(shown: Image) -> F32 {
  standard_deviation(shown.rows.map(row => row.sum(light => light.g) / F32(row.size)))
}

test "dots are plain where a group of them has six pixels or more" {
  (pattern, pixels, wanted) = each(
    (Pattern.stripes, 121, F32(0.767)),
    (Pattern.stripes, 900, F32(0.768)),
    (Pattern.slots, 121, F32(0.755)),
    (Pattern.slots, 170, F32(0.76)),
    (Pattern.triads, 121, F32(0.606)),
    (Pattern.triads, 141, F32(0.64)),
  )

  shown = middle(gray_face(255, 12, Television { ..crisp, pattern }), pixels)
  strength = standard_deviation(shown.rows.flat_map(row => row.map(light => light.r - light.g)))
  expect strength > 0.9 * wanted
}

test "each dot of a perfect set is drawn in its own pure color" {
  shown = show_one(perfect_set, 1200)

  // One group of dots, on the gray scan line, has a pixel of each pure color.
  on_line = shown.screen.center - vec2(0.2, 0.16).times(shown.screen.size)
  pixel = (on_line - shown.drawn.top_left) / shown.drawn.pixel_size
  group = shown.drawn.image.rows[geometry.round_down(pixel.y)][geometry.round_down(pixel.x)..][..12]
  expect group.any(light => light.r > 0.8 and light.g + light.b < 0.03)
  expect group.any(light => light.g > 0.8 and light.r + light.b < 0.03)
  expect group.any(light => light.b > 0.8 and light.r + light.g < 0.03)
}

type SixToAGroup = Int where 120 <= it <= 260  // For the 20 groups of `crisp`.

test "no curve or glow merges the dots where they have room" (
  pattern: Pattern,
  curve: Percent,
  glow: Percent,
  pixels: SixToAGroup,
) {
  set_time_limit(120s)
  shown = middle(gray_face(255, 12, Television { ..crisp, pattern, glow }), pixels, curve)

  // In any square that's a little over a group wide, each color stands out somewhere.
  side = pixels / 15
  for top in 0..shown.height() - side by side {
    for left in 0..shown.width() - side by side {
      square = shown.rows[top..top + side].flat_map(row => copy row[left..left + side])
      expect square.any(light => light.r > max(light.g, light.b) + 0.1)
      expect square.any(light => light.g > max(light.r, light.b) + 0.1)
      expect square.any(light => light.b > max(light.r, light.g) + 0.1)
    }
  }
}

test "a screen keeps its brightness, whether its dots merge or not" {
  (level, pixels, wanted) = each(
    (128, 31, 148),
    (128, 113, 143),
    (128, 437, 132),
    (255, 31, 231),
    (255, 113, 218),
    (255, 437, 197),
  )

  face = gray_face(u8(level), 12, Television { name: "A", dot_groups: 40 })
  expect (Int(image.to_color(middle(face, pixels).mean()).green()) - wanted).abs() <= 5
}

test "scan lines that are three pixels apart show, even where the dots merge" {
  face = gray_face(128, 24, Television { ..crisp, dot_groups: each(60, 100), beam_width: 50 })
  expect banding(middle(face, 110)) > 0.9 * 0.142
}

test "columns that are two pixels wide show, even where the dots merge" {
  art = picture.parse(List.filled(36, "W.".repeat(24)[..]))
  shown = middle(tube.show(art, Television { ..crisp, dot_groups: 100 }).face, 110)
  expect standard_deviation(shown.rows[0].map(light => light.g)) > 0.9 * 0.328
}

// The lines are under a pixel apart, so any bands are the set's own.
test "a thin beam's moiré shows" {
  face =
    gray_face(128, 72, Television { ..crisp, pattern: :triads, dot_groups: 37, beam_width: 10 })
  expect banding(middle(face, 70)) > 0.9 * 0.073
}

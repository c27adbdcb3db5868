// The size of the image adds no tint to gray or white (rule 7 in NOTES.md).
import shading { vec2 }
import ./afar
import ./from_plan { plain_report, show_one }
import ./geometry { point }
import ./screens { FewPixels, crisp, drawn, gray_face, screen }
import ./television { Misalignment, Pattern, Television, default_fill }

type FewDots = Int where 10 <= it <= 40
type Rows = Int where 3 <= it <= 120

test "gray stays gray on any aligned set, at any fill and any size" (
  any_set: Television,
  dot_groups: FewDots,
  darkness: u8,
  rows: Rows,
  pixels: FewPixels,
) {
  set_time_limit(240s)
  for fill in [any_set.fill, default_fill] {
    set = Television { ..any_set, dot_groups, fill, misalignment: Misalignment {} }
    shown = drawn(gray_face(255 - darkness, rows, set), set.curve, pixels)
    expect afar.worst_tint(shown, screen, dot_groups, fill) <= 5
  }
}

// Smear fades a coarse picture over most of the screen. Glow that isn't centered on its own dots
// tints that fade by up to 15.
test "white stays white in a long fade, under the strongest glow" {
  (pattern, dot_groups, beam_width, pixels) = each(
    (Pattern.slots, 13, 13, 233),
    (Pattern.stripes, 21, 67, 358),
    (Pattern.triads, 10, 10, 120),
  )

  set = Television { name: "A", pattern, dot_groups, beam_width, sharpness: 0, glow: 100 }
  shown = drawn(gray_face(255, 3, set), 0, pixels)
  expect afar.worst_tint(shown, screen, dot_groups) <= 5

  // The rim cuts the light off between a blue dot and a red one, so this keeps two groups from it.
  reach = 1 - 4 / F32(dot_groups)
  for step in -9..=9 {
    expect afar.tint(afar.color_at(shown, screen, dot_groups, point(step, 0) * reach / 9)) <= 2
  }
}

// Dots beat most slowly against the pixels when a whole number of one nearly fits the other.
test "white stays white where the dots nearly line up with the pixels" {
  set_time_limit(120s)
  set = Television { ..crisp, pattern: each(Pattern.all), dot_groups: 60 }
  (face, curve) = (gray_face(255, 30, set), each(0, 100))
  for exact_fit in [20, 30, 40, 60, 90, 120, 180, 240, 300, 360, 420, 480] {
    expect afar.worst_tint(drawn(face, curve, exact_fit + 2), screen, set.dot_groups) <= 5
  }
}

// This is where the cubic overshoots the most.
test "gray stays gray with four pixels to a group, and no glow" {
  face =
    gray_face(each(140, 200, 230), 6, Television { ..crisp, pattern: :stripes, beam_width: 200 })
  expect afar.worst_tint(drawn(face, 0, each(79, 81)), screen, crisp.dot_groups) <= 5
}

// test/gray.sh has a tower of finer dots.
test "plain gray and white have no rainbow rings" {
  set_time_limit(120s)
  (color, name, settings, pixels) = each(
    ("gray", "Small preview", "", 172),
    ("gray", "Triads", "dots triads 200\ncurve 0", 766),
    ("white", "White", "dots stripes 200\ncurve 0\nglow 0", 1533),
    ("gray", "Lounge", "dots slots 200", 760),
  )

  shown = show_one("color o {color}\npicture\noooo\noooo\noooo\n\nset {name}\n{settings}", pixels)
  expect afar.worst_tint(shown.drawn, shown.screen, shown.dot_groups) <= 5
  expect shown.report == plain_report(4, 3, name)
}

test "misalignment keeps its fringes in a small image" {
  typed = """
    picture
    ..WWWW..
    ..WWWW..
    ..WWWW..

    set Fringed
    dots stripes 90
    sharpness 100
    misalignment 0.5 0
    """
  shown = show_one(typed, 345)
  left = afar.color_at(shown.drawn, shown.screen, shown.dot_groups, vec2(-0.54, 0))
  right = afar.color_at(shown.drawn, shown.screen, shown.dot_groups, vec2(0.54, 0))
  expect left.blue() > 200 and left.red() < 100 and left.green() < 100
  expect right.red() > 200 and right.green() < 100 and right.blue() < 100
  expect shown.report == """
    The picture is 8 by 3, with 6 details (neighbors that differ).
    A detail is blurred if its contrast on a set is below 10.

    1. Fringed: keeps every detail

    """
}

// The size of the image doesn't change a plain color's hue (rule 7 in NOTES.md).
import colors
import shading { vec2 }
import ./afar
import ./from_plan { Shown, plain_report, show_one }
import ./picture
import ./samples
import ./screens { FewPixels, crisp, drawn, gray_face, plain_face, screen }
import ./television { Pattern, Television }
import ./tube

// With fewer, the middle of a small picture is mostly its edges.
type HueRows = Int where 12 <= it <= 90
type HueDots = Int where 14 <= it <= 40

test "a plain color has one hue on any set, at any size" (
  any_set: samples.AnySet,
  dot_groups: HueDots,
  darkness: (u8, u8, u8),
  rows: HueRows,
  pixels: FewPixels,
) {
  set_time_limit(240s)
  color = colors.rgb(255 - darkness.0, 255 - darkness.1, 255 - darkness.2)
  if color == colors.rgb(0, 0, 0) { return }  // Black has no hue.

  // The rule is for beam 60 or wider. Thinner ones keep it too, if their three lines coincide.
  var set = Television { ..any_set.set(), dot_groups }
  if set.beam_width < 60 { set.misalignment.down = 0 }

  face = plain_face(color, rows, set)
  unlit = afar.mean_light(drawn(gray_face(0, 3, set), set.curve, 40), screen)
  lights = [40, pixels, 7 * dot_groups].map(size => {
    afar.mean_light(drawn(face, set.curve, size), screen) - unlit
  })

  for at, light in lights { expect afar.hue_change(light, lights[(at + 1) % 3]) <= 10 }
}

test "a gray row takes no hue from the bright red rows beside it" {
  var palette = picture.standard_palette
  palette['o'] = colors.rgb(128, 128, 128)
  set = Television { ..crisp, pattern: each(Pattern.all), dot_groups: 40, beam_width: 50 }
  shown = drawn(tube.show(picture.parse(["RRRR", "oooo", "RRRR"], palette), set).face, 0, 320)
  for y in [F32(-0.1), 0, 0.1] {
    expect afar.tint(afar.color_at(shown, screen, set.dot_groups, vec2(0, y))) <= 5
  }
}

fn light_on(shown: Shown) -> shading.Rgb { afar.mean_light(shown.drawn, shown.screen) }

test "pink stays pink where the dots show" {
  set_time_limit(120s)
  rows = "pppppppppppppppp\n".repeat(12)
  typed = "picture\n{rows}\nset Hall\nglow 0\ncurve 0\ncabinet black\ncolor p "
  (small, large) = (show_one("{typed}pink", 200), show_one("{typed}pink", 2400))
  unlit = light_on(show_one("{typed}black", 200))
  expect afar.hue_change(light_on(small) - unlit, light_on(large) - unlit) <= 10
  expect afar.hue_change(light_on(small), shading.srgb(0xe3c1c8)) <= 2
  expect large.report == plain_report(16, 12, "Hall")
}

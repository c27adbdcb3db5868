// The size of the image adds no bands to gray or white (rule 7 in NOTES.md).
import ./afar
import ./from_plan { plain_report, show_one }
import ./samples
import ./screens { FewPixels, crisp, drawn, gray_face, screen }
import ./television { Television }

fn bands_in_gray(level: u8, rows: Int, set: Television, pixels: Int) -> Int {
  shown = drawn(gray_face(level, rows, set), set.curve, pixels)
  afar.worst_band(shown, screen, set.dot_groups, rows, set.fill)
}

// With fewer of either, the blur would reach the picture's edges from almost everywhere.
type BandRows = Int where 30 <= it <= 120
type BandDots = Int where 24 <= it <= 40

test "gray has no bands on any set with stripes, at any size" (
  any_set: samples.AnySet,
  dot_groups: BandDots,
  darkness: u8,
  rows: BandRows,
  pixels: FewPixels,
) {
  set_time_limit(240s)
  set = Television { ..any_set.set(), pattern: :stripes, dot_groups }
  expect bands_in_gray(255 - darkness, rows, set, pixels) <= 4
}

const thin = Television {
  ..crisp,
  pattern: :stripes,
  dot_groups: 40,
  beam_width: 10,
  curve: 0,
  fill: 100,
}

// Scan lines beat most slowly when a whole number of texels or pixels nearly fits one of them, or
// two. This face is 360 texels high.
test "gray has no bands where the scan lines nearly line up with the texels and the pixels" {
  set_time_limit(120s)
  rows = each(61, 73, 91, 121, 143)
  face = gray_face(each(128, 255), rows, Television { ..thin, beam_width: each(10, 40) })
  for tenths_per_row in [3, 4, 5, 10, 15, 20, 30] {
    shown = drawn(face, 0, (rows + 2) * tenths_per_row * 4 / 30)
    expect afar.worst_band(shown, screen, thin.dot_groups, rows, thin.fill) <= 4
  }
}

test "gray has no bands in 720 rows" {
  set_time_limit(120s)
  expect bands_in_gray(128, 720, Television { ..thin, dot_groups: 160, fill: 99 }, 1400) <= 4
}

// Four pixels to a group and three to a row is where the most overshoot is cut off.
test "white has no bands where its dots and its scan lines both nearly line up with the pixels" {
  set_time_limit(120s)
  expect bands_in_gray(255, 130, Television { ..thin, dot_groups: 130, curve: 6 }, 521) <= 4
}

// These scan lines are far from fitting the dots, so the set makes no broad moiré.
test "slots and triads get no bands but their own" {
  set_time_limit(120s)
  set = Television { ..thin, pattern: each(:slots, :triads), beam_width: 20 }
  expect bands_in_gray(128, 73, set, each(50, 100, 200, 600)) <= 4
}

test "plain gray has no bands on stripes" {
  set_time_limit(120s)
  (width, height, settings, pixels) =
    each((256, 192, "beam 30\nglow 0", 280), (200, 150, "beam 10\nglow 10", 2400))

  rows = "{"g".repeat(width)}\n".repeat(height)
  shown = show_one("color g gray\npicture\n{rows}\nset Hall\ndots stripes\n{settings}", pixels)
  expect afar.worst_band(shown.drawn, shown.screen, shown.dot_groups, height) <= 4
  expect shown.report == plain_report(width, height, "Hall")
}

import random
import ./report_model
import ./samples { AnyBlends, AnyPicture }

test "contrast follows its formula" (a: (u8, u8, u8), b: (u8, u8, u8)) {
  (one, other) = (colors.rgb(a.0, a.1, a.2), colors.rgb(b.0, b.1, b.2))
  expect details.contrast(one, other) == report_model.contrast(one, other)
}

test "the report agrees with a plain model, whatever is seen" (
  drawn: AnyPicture,
  meant: AnyBlends,
  seed: u64,
  min_contrast: Percent,
) {
  art = drawn.picture()
  var rng = random.new(seed)
  seen = art.rows.map(row => row.map(_ => {
    colors.rgb(u8(51 * rng.below(6)), u8(51 * rng.below(6)), u8(51 * rng.below(6)))
  }))

  expect heading(art, meant.blends(), min_contrast)
    == report_model.heading(art, meant.lines(), min_contrast)
  expect section("A", art, seen, details.flag(art, meant.blends(), seen, min_contrast))
    == report_model.section("A", art, meant.lines(), seen, min_contrast)
}

// Each digit of `grays` is what's seen for a pixel, in steps of a little over 10 in contrast.
fn section_when_seen(art: Picture, grays: [Str], min_contrast: Percent) -> Text {
  seen = grays.map(row => row.bytes.map(digit => {
    level = (digit - '0') * 26
    colors.rgb(level, level, level)
  }))

  section("A", art, seen, details.flag(art, Map(), seen, min_contrast)).trim()
}

test "the commonest pair comes first, and counts its letters either way round" {
  expect section_when_seen(picture.parse(["BGW.W.RYR"]), ["005686011"], 25) == """
    A: blurs 6 details
      . and W in 3 places: contrast 100 as typed, 10 at worst
      R and Y in 2 places: contrast 77 as typed, 0 at worst
      B and G in 1 place: contrast 83 as typed, 0 at worst
      row 1 |BGW.W.RYR|
    """
}

test "pairs that tie are in reading order" {
  expect section_when_seen(picture.parse(["YW.B", "RGCM"]), ["0044", "0974"], 10) == """
    A: blurs 4 details
      W and Y in 1 place: contrast 31 as typed, 0 at worst
      R and Y in 1 place: contrast 77 as typed, 0 at worst
      . and B in 1 place: contrast 31 as typed, 0 at worst
      B and M in 1 place: contrast 54 as typed, 0 at worst
      row 1 |YW.B|
      row 2 |R  M|
    """
}

test "a detail between two rows is mapped in both, with their columns in line" {
  var palette = picture.standard_palette
  palette['█'] = colors.rgb(255, 255, 255)
  art = picture.parse(("...\n".repeat(9) + ".█.\n.W.").lines(), palette)
  expect section_when_seen(art, ("000\n".repeat(9) + "909\n909").lines(), 10) == """
    A: blurs 1 detail
      . and █ in 1 place: contrast 100 as typed, 0 at worst
      row  9 | . |
      row 10 | █ |
    """
}

import shading { vec2 }
import ./afar
import ./canvas { Canvas }
import ./from_plan { Shown, dithered_brick, plain_report, preview_of, report_of, show_one }
import ./glass { Glass }
import ./image { Rect, center_of }
import ./picture
import ./report_model
import ./samples { AnyBlends, AnyPicture, AnySet, AnyTiers, is_same_light, tiers_of }
import ./television { Television, Tier }

test "a mark lands on the lost boundary, and only on the set that lost it" {
  two_sets = plan.parse("""
    picture
    R.

    set Crisp
    sharpness 100
    dots stripes 20
    beside Skewed
    sharpness 100
    dots stripes 20
    misalignment 0.5 0
    """)

  stacked = tower.stack(two_sets.tiers)
  frame = room.draw(stacked, 300)
  screen = cabinet.glass_of(stacked.sets[1]).area
  clean = make(two_sets, 10, 300, has_marks: false).image
  var white_pixels = 0
  for y, row in make(two_sets, 10, 300, has_marks: true).image.rows {
    for x, light in row {
      if light == clean.rows[y][x] { continue }
      offset = frame.top_left + center_of(x, y) * frame.pixel_size - screen.center
      expect offset.x.abs() < screen.size.x / 20 and offset.y.abs() < screen.size.y / 5
      if light.g > 0.99 { white_pixels += 1 }
    }
  }

  expect white_pixels > 20
}

type Length = Int where 1 <= it <= 120

test "any set shows any shape of picture in real light" (drawn: AnySet, shape: (Length, Length)) {
  letters = "WR.B".repeat(60)
  art = picture.parse(List.filled_by(shape.1, y => letters[y..y + shape.0]))
  one_set = Plan { picture: art, tiers: [[drawn.set()]] }
  for row in make(one_set, 10, 100, has_marks: true).image.rows {
    expect row.all(light => [light.r, light.g, light.b].all(level => 0 <= level < 1.1))
  }
}

test "the report tells what's seen on each set, in the plan's order" (
  art: AnyPicture,
  drawn: AnyTiers,
  meant: AnyBlends,
  min_contrast: Percent,
) {
  set_time_limit(120s)
  whole = Plan { picture: art.picture(), tiers: tiers_of(drawn), blends: meant.blends() }
  var expected = report_model.heading(whole.picture, meant.lines(), min_contrast)
  for at, set in whole.tiers.flat_map(tier => tier) {
    seen = tube.show(whole.picture, set).seen
    title = "{at + 1}. {set.name}"
    expected.add(report_model.section(title, whole.picture, meant.lines(), seen, min_contrast))
  }

  expect make(whole, min_contrast, 20, has_marks: false).report() == expected
}

type Pixels = Int where 100 <= it <= 200

test "size, curve, cabinet, marks and the image's size leave the report alone" (
  art: AnyPicture,
  drawn: AnySet,
  other: Television,
  pixels: Pixels,
  min_contrast: Percent,
) {
  set_time_limit(120s)
  set = drawn.set()
  restyled = Television {
    ..set,
    diagonal: other.diagonal,
    curve: other.curve,
    cabinet: other.cabinet,
  }

  before = Plan { picture: art.picture(), tiers: [[set]] }
  after = Plan { ..before, tiers: [[restyled]] }
  expect make(after, min_contrast, pixels, has_marks: true).report()
    == make(before, min_contrast, 100, has_marks: false).report()
}

test "each set's screen shows its own face and marks, whole and uncovered" (
  art: AnyPicture,
  drawn: AnyTiers,
  meant: AnyBlends,
  pixels: Pixels,
  min_contrast: Percent,
  has_marks: Bool,
) {
  set_time_limit(120s)
  whole = Plan { picture: art.picture(), tiers: tiers_of(drawn), blends: meant.blends() }
  stacked = tower.stack(whole.tiers)
  made = make(whole, min_contrast, pixels, has_marks).image

  // Each screen is compared just after it's drawn here, when nothing can have covered it. It needs
  // its surroundings, since marks that spill onto them count toward a crowd.
  var so_far = room.draw(stacked, pixels)
  cabinet.draw_aerial(edit so_far, stacked.sets[0])
  for at, set in whole.tiers.flat_map(tier => tier) {
    screen = Glass { area: cabinet.glass_of(stacked.sets[at]).area, curve: set.curve }
    expect screen.area.size == vec2(16, 12) * F32(set.diagonal)
    for corner in [screen.area.top_left(), screen.area.bottom_right()] {
      pixel = (corner - so_far.top_left) / so_far.pixel_size
      expect 0 < pixel.x < made.size().x and 0 < pixel.y < made.size().y
    }

    Showing { face, seen } = tube.show(whole.picture, set)
    cabinet.draw(edit so_far, stacked.sets[at], face)
    label.draw(edit so_far, cabinet.label_area(stacked.sets[at]), "{at + 1}. {set.name}")
    screen.draw(edit so_far, face)
    if has_marks {
      flagged = details.flag(whole.picture, whole.blends, seen, min_contrast)
      marks.draw(edit so_far, screen, face, flagged)
    }

    for y, row in so_far.image.rows {
      for x, light in row {
        depth = screen.depth(face, so_far.top_left + center_of(x, y) * so_far.pixel_size)
        if depth > so_far.pixel_size { expect is_same_light(made.rows[y][x], light) }
      }
    }
  }
}

test "all four corners of the picture are on every screen of a tower" {
  typed = """
    picture
    R......G
    ........
    ........
    ........
    ........
    B......Y

    set Top
    curve 100
    set Short
    size 14
    curve 0
    cabinet black
    beside Tall
    size 26
    cabinet red
    """
  var whole = plan.parse(typed)
  whole.tiers = whole.tiers.map(tier => {
    Tier(tier.map(set => Television { ..set, sharpness: 100, glow: 0, dot_groups: 60 }))
  })

  stacked = tower.stack(whole.tiers)
  made = Canvas { ..room.draw(stacked, 400), image: make(whole, 10, 400, has_marks: true).image }
  for placed in stacked.sets {
    corners = [vec2(-1, -1), vec2(1, -1), vec2(-1, 1), vec2(1, 1)].map(corner => {
      color = afar.color_at(made, cabinet.glass_of(placed).area, 60, corner * 0.77)
      (color.red() > 127, color.green() > 127, color.blue() > 127)
    })

    expect corners
      == [(true, false, false), (false, true, false), (false, false, true), (true, true, false)]
  }
}

test "a perfect set flags close shades, not red on an equally bright green, and shows its dots" {
  typed = """
    color a #808080
    color b #888888
    color r #ff0000
    color g #009400
    picture
    aabb
    rrgg

    set Perfect
    dots stripes 60
    sharpness 100
    beam 30
    glow 0
    """
  shown = show_one(typed, 1200)
  expect shown.report == """
    The picture is 4 by 2, with 6 details (neighbors that differ).
    A detail is blurred if its contrast on a set is below 10.

    1. Perfect: blurs 1 detail
      a and b in 1 place: contrast 3 as typed, 3 at worst
      row 1 | ab |

    """

  // One group of dots, on the gray scan line, has a pixel of each pure color.
  on_line = shown.screen.center - vec2(0.2, 0.16).times(shown.screen.size)
  pixel = (on_line - shown.drawn.top_left) / shown.drawn.pixel_size
  group = shown.drawn.image.rows[image.round_down(pixel.y)][image.round_down(pixel.x)..][..12]
  expect group.any(light => light.r > 0.8 and light.g + light.b < 0.03)
  expect group.any(light => light.g > 0.8 and light.r + light.b < 0.03)
  expect group.any(light => light.b > 0.8 and light.r + light.g < 0.03)
}

test "identical stripes get the same verdict" {
  rows = "WWWWWWWW\n........\n".repeat(30)
  typed = "picture\n{rows}\nset Blinds\ndots stripes\nsharpness 100\nglow 100\n"
  expect report_of(typed, 22, pixels: 400) == """
    The picture is 8 by 60, with 472 details (neighbors that differ).
    A detail is blurred if its contrast on a set is below 22.

    1. Blinds: keeps every detail

    """
}

test "dithered brick stays brick red under its marks" {
  shown = show_one("{dithered_brick(32, 24)}set Brick\nglow 0\n", 100)
  var expected = """
    The picture is 32 by 24, with 1,480 details (neighbors that differ).
    A detail is blurred if its contrast on a set is below 10.

    1. Brick: blurs 1,468 details
      a and c in 1,468 places: contrast 10 as typed, 1 at worst

    """
  for row in 1..=24 {
    expected.add("  row {"{row}".pad_start(2)} |{["ca", "ac"][row % 2].repeat(16)}|\n")
  }

  expect shown.report == expected

  middle = shown.drawn.image.rows[38..54].flat_map(row => row[36..52].map(image.to_color))
  expect (middle.sum(color => Int(color.red())) / middle.size - 176).abs() < 50
  expect (middle.sum(color => Int(color.green())) / middle.size - 86).abs() < 50
  expect (middle.sum(color => Int(color.blue())) / middle.size - 64).abs() < 50
}

test "blend lines don't chain, and go by letter and not by color" {
  typed = """
    color a #b05038
    color b #a04430
    color c #903828
    color d #b05038
    blend a b
    blend c b
    picture
    ababcbcb
    babcacbc
    dbabcbcb

    set Hall
    dots stripes 30
    """
  expect report_of(typed, 10) == """
    The picture is 8 by 3, with 37 details (neighbors that differ).
    A detail is blurred if its contrast on a set is below 10.
    Left to blend: 31 details.

    1. Hall: blurs 6 details
      a and c in 4 places: contrast 10 as typed, 4 at worst
      b and d in 2 places: contrast 5 as typed, 2 at worst
      row 1 |    c   |
      row 2 |b  cac  |
      row 3 |db  c   |

    """
}

test "brick that's left to blend has no marks, and its light is as it was" {
  brick = "{dithered_brick(32, 24)}set Brick\ndots slots 20\n"
  made = preview_of("{brick}blend a c", 10)
  expect made.image == preview_of(brick, 10, has_marks: false).image
  expect made.report().ends_with("Left to blend: 1,480 details.\n\n1. Brick: keeps every detail\n")
}

test "rows that are as fine as the texels get the same verdict on stripes" {
  set_time_limit(120s)
  rows = "WWWWWWWW\n........\n".repeat(200)
  parts = "keep 159-162 4-5 Higher\nkeep 199-202 4-5 Middle"
  set = "set Hall\ndots stripes\nsharpness 100\nglow 0\nfill 50"
  expect report_of("picture\n{rows}\n{parts}\n{set}", 10) == """
    The picture is 8 by 400, with 3,192 details (neighbors that differ).
    A detail is blurred if its contrast on a set is below 10.

    1. Hall: keeps every detail

    Keep Higher (10 details): whole on 1 of 1 set

    Keep Middle (10 details): whole on 1 of 1 set

    """
}

test "fine rows on coarse stripes are kept, and show all the way down the image" {
  set_time_limit(120s)
  rows = "{"W".repeat(160)}\n{".".repeat(160)}\n".repeat(60)
  typed = "picture\n{rows}\nset Hall\ndots stripes 27\nsharpness 100\nfill 50\n"
  expect report_of(typed, 20) == """
    The picture is 160 by 120, with 19,040 details (neighbors that differ).
    A detail is blurred if its contrast on a set is below 20.

    1. Hall: keeps every detail

    """

  // The picture is about 250 pixels high, so any five of them span a white row and a black one.
  Shown { drawn, screen, .. } = show_one(typed, 1200)
  middle = (screen.center - drawn.top_left) / drawn.pixel_size
  levels = List.filled_by(230, y => {
    center = vec2(middle.x, middle.y.floor() + F32(y) - 114.5)
    drawn.image.mean_over(Rect { center, size: vec2(50, 1) }).g
  })

  for top in 0..=225 {
    span = levels[top..top + 5]
    expect span.any(bright => span.any(dark => bright > 1.3 * dark))
  }
}

// Each set of a tower gets its own screen, marks and section (rule 5 in NOTES.md).
import shading { vec2 }
import ./afar
import ./canvas { Canvas }
import ./geometry { center_of }
import ./glass { Glass }
import ./picture
import ./report_model
import ./samples { AnyBlends, AnyPicture, AnySet, AnyTiers, is_same_light, tiers_of }
import ./television { Television, Tier }

test "a mark lands on the lost boundary, and only on the set that lost it" {
  two_sets = plan.parse("""
    picture
    R.

    set Crisp
    sharpness 100
    dots stripes 20
    beside Skewed
    sharpness 100
    dots stripes 20
    misalignment 0.5 0
    """)

  stacked = tower.stack(two_sets.tiers)
  frame = room.draw(stacked, 300)
  screen = cabinet.glass_of(stacked.sets[1]).area
  clean = make(two_sets, 10, 300, has_marks: false).image
  var white_pixels = 0
  for y, row in make(two_sets, 10, 300, has_marks: true).image.rows {
    for x, light in row {
      if light == clean.rows[y][x] { continue }
      offset = frame.top_left + center_of(x, y) * frame.pixel_size - screen.center
      expect offset.x.abs() < screen.size.x / 20 and offset.y.abs() < screen.size.y / 5
      if light.g > 0.99 { white_pixels += 1 }
    }
  }

  expect white_pixels > 20
}

type Length = Int where 1 <= it <= 120

test "any set shows any shape of picture in real light" (drawn: AnySet, shape: (Length, Length)) {
  letters = "WR.B".repeat(60)
  art = picture.parse(List.filled_by(shape.1, y => letters[y..y + shape.0]))
  one_set = Plan { picture: art, tiers: [[drawn.set()]] }
  for row in make(one_set, 10, 100, has_marks: true).image.rows {
    expect row.all(light => [light.r, light.g, light.b].all(level => 0 <= level < 1.1))
  }
}

test "the report tells what's seen on each set, in the plan's order" (
  art: AnyPicture,
  drawn: AnyTiers,
  meant: AnyBlends,
  min_contrast: Percent,
) {
  set_time_limit(120s)
  whole = Plan { picture: art.picture(), tiers: tiers_of(drawn), blends: meant.blends() }
  var expected = report_model.heading(whole.picture, meant.lines(), min_contrast)
  for at, set in whole.tiers.flat_map(tier => tier) {
    seen = tube.show(whole.picture, set).seen
    title = "{at + 1}. {set.name}"
    expected.add(report_model.section(title, whole.picture, meant.lines(), seen, min_contrast))
  }

  expect make(whole, min_contrast, 20, has_marks: false).report() == expected
}

type Pixels = Int where 100 <= it <= 200

test "size, curve, cabinet, marks and the image's size leave the report alone" (
  art: AnyPicture,
  drawn: AnySet,
  other: Television,
  pixels: Pixels,
  min_contrast: Percent,
) {
  set_time_limit(120s)
  set = drawn.set()
  restyled = Television {
    ..set,
    diagonal: other.diagonal,
    curve: other.curve,
    cabinet: other.cabinet,
  }

  before = Plan { picture: art.picture(), tiers: [[set]] }
  after = Plan { ..before, tiers: [[restyled]] }
  expect make(after, min_contrast, pixels, has_marks: true).report()
    == make(before, min_contrast, 100, has_marks: false).report()
}

test "each set's screen shows its own face and marks, whole and uncovered" (
  art: AnyPicture,
  drawn: AnyTiers,
  meant: AnyBlends,
  pixels: Pixels,
  min_contrast: Percent,
  has_marks: Bool,
) {
  set_time_limit(120s)
  whole = Plan { picture: art.picture(), tiers: tiers_of(drawn), blends: meant.blends() }
  stacked = tower.stack(whole.tiers)
  made = make(whole, min_contrast, pixels, has_marks).image

  // Each screen is compared just after it's drawn here, when nothing can have covered it. It needs
  // its surroundings, since marks that spill onto them count toward a crowd.
  var so_far = room.draw(stacked, pixels)
  cabinet.draw_aerial(edit so_far, stacked.sets[0])
  for at, set in whole.tiers.flat_map(tier => tier) {
    screen = Glass { area: cabinet.glass_of(stacked.sets[at]).area, curve: set.curve }
    expect screen.area.size == vec2(16, 12) * F32(set.diagonal)
    for corner in [screen.area.top_left(), screen.area.bottom_right()] {
      pixel = (corner - so_far.top_left) / so_far.pixel_size
      expect 0 < pixel.x < made.size().x and 0 < pixel.y < made.size().y
    }

    Showing { face, seen } = tube.show(whole.picture, set)
    cabinet.draw(edit so_far, stacked.sets[at], face.scan.raster, face.light.mean())
    label.draw(edit so_far, cabinet.label_area(stacked.sets[at]), "{at + 1}. {set.name}")
    screen.draw(edit so_far, face)
    if has_marks {
      flagged = details.flag(whole.picture, whole.blends, seen, min_contrast)
      marks.draw(edit so_far, screen, face.scan.raster, flagged)
    }

    for y, row in so_far.image.rows {
      for x, light in row {
        depth =
          screen.depth(face.scan.raster, so_far.top_left + center_of(x, y) * so_far.pixel_size)
        if depth > so_far.pixel_size { expect is_same_light(made.rows[y][x], light) }
      }
    }
  }
}

test "all four corners of the picture are on every screen of a tower" {
  typed = """
    picture
    R......G
    ........
    ........
    ........
    ........
    B......Y

    set Top
    curve 100
    set Short
    size 14
    curve 0
    cabinet black
    beside Tall
    size 26
    cabinet red
    """
  var whole = plan.parse(typed)
  whole.tiers = whole.tiers.map(tier => {
    Tier(tier.map(set => Television { ..set, sharpness: 100, glow: 0, dot_groups: 60 }))
  })

  stacked = tower.stack(whole.tiers)
  made = Canvas { ..room.draw(stacked, 400), image: make(whole, 10, 400, has_marks: true).image }
  for placed in stacked.sets {
    corners = [vec2(-1, -1), vec2(1, -1), vec2(-1, 1), vec2(1, 1)].map(corner => {
      color = afar.color_at(made, cabinet.glass_of(placed).area, 60, corner * 0.77)
      (color.red() > 127, color.green() > 127, color.blue() > 127)
    })

    expect corners
      == [(true, false, false), (false, true, false), (false, false, true), (true, true, false)]
  }
}

// These tests go from a plan whose sets have a fill to its preview.
import shading { vec2 }
import ./cabinet
import ./canvas { depth_inside }
import ./from_plan { preview_of, report_of }
import ./image { Rect, center_of, round_down }
import ./plan { Plan }
import ./preview
import ./room
import ./samples { AnyPicture, AnyTiers }
import ./television { Fill, Percent }
import ./tower
import ./tube

test "a banner from rim to rim keeps more, and fill 92 is the default" {
  typed = """
    picture
    ........................
    ..W..W.WWW.W...W...WWW..
    ..WWWW.WW..W...W...W.W..
    ..W..W.WWW.WWW.WWW.WWW..
    ........................

    set Plain
    sharpness 90
    dots slots 30
    set Same
    sharpness 90
    dots slots 30
    fill 92
    set Wide
    sharpness 90
    dots slots 30
    fill 100
    """
  expect report_of(typed, 20, pixels: 400) == """
    The picture is 24 by 5, with 72 details (neighbors that differ).
    A detail is blurred if its contrast on a set is below 20.

    1. Plain: blurs 2 details
      . and W in 2 places: contrast 100 as typed, 16 at worst
      row 3 |                   W.W  |

    2. Same: blurs 2 details
      . and W in 2 places: contrast 100 as typed, 16 at worst
      row 3 |                   W.W  |

    3. Wide: keeps every detail

    """
}

test "a tall picture fills the height, and blurs when it's shrunk" {
  typed = """
    picture
    .....
    .RRR.
    .....
    .RRR.
    .....
    .....
    .GGG.
    .G.G.
    .GGG.
    .....
    .....
    .WWW.
    .....
    .WWW.
    .....
    .....

    set Tall
    fill 100
    sharpness 100
    dots triads 32
    set Shrunk
    sharpness 100
    dots triads 32
    fill 60
    """
  expect report_of(typed, 20, pixels: 400) == """
    The picture is 5 by 16, with 48 details (neighbors that differ).
    A detail is blurred if its contrast on a set is below 20.

    1. Tall: keeps every detail

    2. Shrunk: blurs 4 details
      . and G in 4 places: contrast 77 as typed, 6 at worst
      row  7 |  G  |
      row  8 | G.G |
      row  9 |  G  |

    """
}

test "a set doesn't take the fill of the one before it" {
  typed = """
    picture
    ........
    .WW..RR.
    .W.W.R..
    .WW..RR.
    .W...R..
    ........

    set Least
    sharpness 100
    dots stripes 10
    fill 50
    set Next
    sharpness 100
    dots stripes 10
    """
  expect report_of(typed, 22, pixels: 400) == """
    The picture is 8 by 6, with 32 details (neighbors that differ).
    A detail is blurred if its contrast on a set is below 22.

    1. Least: blurs 7 details
      . and R in 5 places: contrast 54 as typed, 0 at worst
      . and W in 2 places: contrast 100 as typed, 10 at worst
      row 2 |      R |
      row 3 | W.W R. |
      row 4 |      R |
      row 5 |     R. |

    2. Next: blurs 5 details
      . and R in 5 places: contrast 54 as typed, 12 at worst
      row 2 |      R |
      row 3 |     R. |
      row 4 |      R |
      row 5 |     R. |

    """
}

test "each trial uses the set's own fill" {
  typed = """
    color a #b05038
    color c #903828
    picture
    acacacacacacacac
    cYcaYYYaYaYacaca
    aYacYcYcYYacacac
    cYYaYYYaYaYacaca
    acacacacacacacac

    blend a c
    keep 2-4 2-11 Word
    set Shrunk
    sharpness 85
    dots slots 24
    fill 60
    set Wide
    sharpness 85
    dots slots 24
    fill 100
    """
  expect report_of(typed, 10, pixels: 400) == """
    The picture is 16 by 5, with 125 details (neighbors that differ).
    A detail is blurred if its contrast on a set is below 10.
    Left to blend: 81 details.

    1. Shrunk: blurs 5 details
      Y and a in 3 places: contrast 56 as typed, 4 at worst
      Y and c in 2 places: contrast 65 as typed, 6 at worst
      row 2 |          Y     |
      row 3 |    YcY   a     |
      row 4 |         aY     |

    2. Wide: keeps every detail

    Keep Word (44 details): whole on 1 of 2 sets
      1. Shrunk: blurs 5, or 0 with dots slots 48

    """
}

test "fill 92 gives the same report and image as no fill line" (art: AnyPicture) {
  typed = "picture\n{art.rows().join("\n")}\n\nset A\ndots slots 12\ncurve 100\n"
  expect preview_of("{typed}fill 92", 20) == preview_of(typed, 20)
}

test "one set's fill changes no other section, and nothing beyond its own screen's frame" (
  art: AnyPicture,
  drawn: AnyTiers,
  chosen: (u8, u8),
  fill: Fill,
  min_contrast: Percent,
) {
  set_time_limit(120s)
  var whole = Plan { picture: art.picture(), tiers: samples.tiers_of(drawn) }
  (stacked, before) = (tower.stack(whole.tiers), preview.make(whole, min_contrast, 100, true))
  level = Int(chosen.0) % drawn.size
  place = Int(chosen.1) % drawn[level].size
  whole.tiers[level][place].fill = fill
  after = preview.make(whole, min_contrast, 100, true)

  changed = drawn[..level].sum(tier => tier.size) + place
  for at, section in before.sections {
    if at != changed { expect after.sections[at] == section }
  }

  expect tower.stack(whole.tiers).sets.map(placed => placed.block)
    == stacked.sets.map(placed => placed.block)
  expect after.image.size() == before.image.size()

  // With its frame a screen is at most a tenth larger, and a mark may reach two pixels further.
  (view, screen) = (room.draw(stacked, 100), cabinet.glass_of(stacked.sets[changed]).area)
  framed = Rect { ..screen, size: screen.size * 1.1 }
  for y, row in after.image.rows {
    for x, light in row {
      depth = depth_inside(framed, 0, view.top_left + center_of(x, y) * view.pixel_size)
      if depth < -2 * view.pixel_size { expect light == before.image.rows[y][x] }
    }
  }
}

// Round corners would hide these pixels whole.
test "a picture that fills the screen both ways shows its four corner pixels" {
  (fill, curve) = (each(99, 100), each(0, 40, 100))
  ends = "G{".".repeat(118)}G\n"
  rows = ends + "{".".repeat(120)}\n".repeat(88) + ends
  settings = "sharpness 100\nglow 0\ndots stripes 240\ncurve {curve}\nfill {fill}"
  whole = plan.parse("picture\n{rows}\nset A\n{settings}")
  stacked = tower.stack(whole.tiers)
  (view, made) = (room.draw(stacked, 600), preview.make(whole, 10, 600, has_marks: false).image)
  face = tube.show(whole.picture, stacked.sets[0].set).face
  for corner in [vec2(0.5, 0.5), vec2(119.5, 0.5), vec2(0.5, 89.5), vec2(119.5, 89.5)] {
    place = cabinet.glass_of(stacked.sets[0]).place_of(face, corner)
    pixel = (place - view.top_left) / view.pixel_size
    light = made.rows[round_down(pixel.y)][round_down(pixel.x)]
    expect light.g > 0.4 and light.r < 0.1
  }
}

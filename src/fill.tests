// A set's fill hides none of the picture, and changes no other set (rules 5 and 14 in NOTES.md).
import shading { vec2 }
import ./cabinet
import ./canvas { depth_inside }
import ./from_plan { preview_of }
import ./geometry { Rect, center_of, round_down }
import ./plan { Plan }
import ./preview
import ./room
import ./samples { AnyPicture, AnyTiers }
import ./television { Fill, Percent }
import ./tower
import ./tube

test "fill 92 gives the same report and image as no fill line" (art: AnyPicture) {
  typed = "picture\n{art.rows().join("\n")}\n\nset A\ndots slots 12\ncurve 100\n"
  expect preview_of("{typed}fill 92", 20) == preview_of(typed, 20)
}

test "one set's fill changes no other section, and nothing beyond its own screen's frame" (
  art: AnyPicture,
  drawn: AnyTiers,
  chosen: (u8, u8),
  fill: Fill,
  min_contrast: Percent,
) {
  set_time_limit(120s)
  var whole = Plan { picture: art.picture(), tiers: samples.tiers_of(drawn) }
  (stacked, before) = (tower.stack(whole.tiers), preview.make(whole, min_contrast, 100, true))
  level = Int(chosen.0) % drawn.size
  place = Int(chosen.1) % drawn[level].size
  whole.tiers[level][place].fill = fill
  after = preview.make(whole, min_contrast, 100, true)

  changed = drawn[..level].sum(tier => tier.size) + place
  for at, section in before.sections {
    if at != changed { expect after.sections[at] == section }
  }

  expect tower.stack(whole.tiers).sets.map(placed => placed.block)
    == stacked.sets.map(placed => placed.block)
  expect after.image.size() == before.image.size()

  // With its frame a screen is at most a tenth larger, and a mark may reach two pixels further.
  (view, screen) = (room.draw(stacked, 100), cabinet.glass_of(stacked.sets[changed]).area)
  framed = Rect { ..screen, size: screen.size * 1.1 }
  for y, row in after.image.rows {
    for x, light in row {
      depth = depth_inside(framed, 0, view.top_left + center_of(x, y) * view.pixel_size)
      if depth < -2 * view.pixel_size { expect light == before.image.rows[y][x] }
    }
  }
}

// Round corners would hide these pixels whole.
test "a picture that fills the screen both ways shows its four corner pixels" {
  (fill, curve) = (each(99, 100), each(0, 40, 100))
  ends = "G{".".repeat(118)}G\n"
  rows = ends + "{".".repeat(120)}\n".repeat(88) + ends
  settings = "sharpness 100\nglow 0\ndots stripes 240\ncurve {curve}\nfill {fill}"
  whole = plan.parse("picture\n{rows}\nset A\n{settings}")
  stacked = tower.stack(whole.tiers)
  (view, made) = (room.draw(stacked, 600), preview.make(whole, 10, 600, has_marks: false).image)
  raster = tube.show(whole.picture, stacked.sets[0].set).face.scan.raster
  for corner in [vec2(0.5, 0.5), vec2(119.5, 0.5), vec2(0.5, 89.5), vec2(119.5, 89.5)] {
    place = cabinet.glass_of(stacked.sets[0]).place_of(raster, corner)
    pixel = (place - view.top_left) / view.pixel_size
    light = made.rows[round_down(pixel.y)][round_down(pixel.x)]
    expect light.g > 0.4 and light.r < 0.1
  }
}

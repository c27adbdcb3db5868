import ./picture

const speck = vec2(0.01, 0.01)

fn sweep_of(rows: [Str], beam_width: BeamWidth, gray: u8 = 128) -> Sweep {
  var palette = picture.standard_palette
  palette['g'] = colors.rgb(gray, gray, gray)
  lines = signal.transmit(picture.parse(rows, palette), 100)
  Sweep { lines, beam_width, misalignment: Misalignment {} }
}

// Measures a lone scan line's thickness, as its total power over its peak.
fn thickness(beam_width: BeamWidth, gray: u8) -> F32 {
  sweep = sweep_of(["ggg"], beam_width, gray)
  var total: F32 = 0
  for step in -500..=500 {
    total += sweep.power(:green, vec2(1.5, 0.5 + F32(step) / 100), speck)
  }

  total / 100 / sweep.power(:green, vec2(1.5, 0.5), speck)
}

test "a brighter scan line is thicker" (beam_width: BeamWidth) {
  expect thickness(beam_width, 255) > thickness(beam_width, 200) > thickness(beam_width, 100)
  expect thickness(beam_width, 100) > thickness(beam_width, 10)
}

test "every beam widens with every step of brightness" {
  for width in 10..=300 {
    for level in 1..256 {
      expect spot_radius(width, levels.to_light(level))
        > spot_radius(width, levels.to_light(level - 1))
    }
  }
}

test "a white line is as thick as the plan says, at half of its peak" {
  sweep = sweep_of(["WWW"], 80)
  peak = sweep.power(:green, vec2(1.5, 0.5), speck)
  expect (sweep.power(:green, vec2(1.5, each(0.1, 0.9)), speck) / peak).is_near(0.5, 0.001)
}

test "a beam's width moves its light, and doesn't change how much there is" (
  beam_width: BeamWidth,
  gray: u8,
) {
  sweep = sweep_of(List.filled(15, "ggg"), beam_width, gray)
  expect sweep.power(:red, vec2(1.5, 7.3), vec2(1, 1)).is_near(levels.to_light(Int(gray)), 0.001)
}

test "a thin beam leaves dark gaps between rows, and a wide one fills them" {
  between = vec2(0.5, 1)
  expect sweep_of(["W", "W"], 30).power(:green, between, speck) < 0.01
  expect sweep_of(["W", "W"], 120).power(:green, between, speck) > 0.9
}

test "misalignment moves red one way and blue the other" {
  misalignment = Misalignment { right: 2, down: 1 }
  sweep = Sweep { ..sweep_of([".....", "..W..", "....."], 40), misalignment }
  (gun, place) = each(
    (Primary.red, vec2(4.5, 2.5)),
    (Primary.green, vec2(2.5, 1.5)),
    (Primary.blue, vec2(0.5, 0.5)),
  )

  expect Primary.all.filter(other => sweep.power(other, place, vec2(0.1, 0.1)) > 0) == [gun]
}

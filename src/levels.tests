import ./image

fn level_in_file(light: F32) -> Int { Int(image.to_color(shading.gray(light)).green()) }

test "the tables agree with the file at each level, and close to both of its ends" {
  for level in 0..=255 {
    expect level_in_file(to_light(level)) == level
    for offset in [-0.499, 0, 0.499] {
      light = light_at(F64(level) + offset)
      expect from_light(light) == level and level_in_file(light) == level
    }
  }
}

expect from_light(-1) == 0 and from_light(7) == 255

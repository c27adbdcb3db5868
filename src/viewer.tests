import ./television { BeamWidth, Pattern, Television }
import ./tube

// Returns the colors that are seen in the middle of a picture of one color.
fn flat_area(typed: Color, pattern: Pattern, beam_width: BeamWidth) -> List<List<Color>> {
  art = picture.parse(List.filled(21, "ooooooooooooooooooooo"), Map.of_pairs([('o', typed)]))
  set = Television { name: "A", pattern, beam_width, dot_groups: 13, sharpness: 100, glow: 0 }
  tube.show(art, set).seen[6..15].map(row => copy row[6..15])
}

test "scan lines don't change the color of a flat area" (beam_width: BeamWidth, green: u8) {
  typed = colors.rgb(250, green, 60)
  expect flat_area(typed, :stripes, beam_width) == List.filled(9, List.filled(9, typed))
}

test "dots don't change the color of a flat area" (pattern: Pattern, green: u8) {
  typed = colors.rgb(250, green, 60)
  expect flat_area(typed, pattern, 300) == List.filled(9, List.filled(9, typed))
}

// A thin line is dimmer where it runs between two rows of dots, as on a real tube.
test "scan lines that are thinner than the dots make moiré" {
  pattern = each(Pattern.triads, Pattern.slots)
  rows = flat_area(colors.rgb(250, 0, 60), pattern, 10)
  expect rows.any(row => row != rows[0])

  // The bands are level on triads, and broken up on slots, whose columns are staggered.
  expect rows.all(row => row == List.filled(9, row[0])) == (pattern == :triads)
}

test "each pixel is read at its own place" (pattern: Pattern) {
  art = picture.parse(["RG.", "BWY"])
  set = Television { name: "A", pattern, dot_groups: 20, sharpness: 100, glow: 0 }
  seen = tube.show(art, set).seen
  for y, row in art.rows {
    for x, pixel in row { expect lit_guns(seen[y][x]) == lit_guns(pixel.color) }
  }
}

fn lit_guns(color: Color) -> List<Bool> {
  [color.red(), color.green(), color.blue()].map(level => level > 127)
}

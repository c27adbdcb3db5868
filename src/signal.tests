const black = colors.rgb(0, 0, 0)

fn middle_of(line: Line, column: Int) -> Color {
  line[(blanking + column) * samples_per_pixel + samples_per_pixel / 2]
}

fn line_of(letters: Str, sharpness: Percent) -> Line {
  transmit(picture.parse([letters]), sharpness)[0]
}

test "a perfectly sharp set receives what was typed" (typed: List<(u8, u8, u8)>) {
  row = typed.map(((r, g, b)) => Pixel { letter: 'x', color: colors.rgb(r, g, b) })
  line = transmit_row(row, 100)
  for column, pixel in row { expect middle_of(line, column) == pixel.color }
}

test "the middle of a flat area keeps its color" (r: u8, g: u8, b: u8, sharpness: Percent) {
  color = colors.rgb(r, g, b)
  line = transmit_row(List.filled(40, Pixel { letter: 'x', color }), sharpness)
  expect middle_of(line, 24) == color
}

test "a black row stays black between bright ones" (sharpness: Percent) {
  lines = transmit(picture.parse(["WWR", "...", "BWW"]), sharpness)
  expect lines[1].all(color => color == black)
}

test "smear trails further to the right than to the left" {
  line = line_of(".W.", 30)
  expect middle_of(line, 2).green() > middle_of(line, 0).green() > 0
}

test "a softer set smears further" {
  expect middle_of(line_of("W.", 20), 1).red() > middle_of(line_of("W.", 80), 1).red()
}

test "color bleeds further than brightness" {
  after_red = middle_of(line_of("RRRR...", 40), 5)
  after_white = middle_of(line_of("WWWW...", 40), 5)
  expect Int(after_red.red()) > 3 * Int(after_white.red())
}

test "the longest smear fades out within the blanking" {
  line = line_of(each("W", "R", "G", "B", "C", "M", "Y").repeat(20), 0)
  expect line.first() == black and line.last() == black
}

test "letters become colors, row by row" {
  art = parse(["R.W", "GBY"])
  expect (art.width(), art.height()) == (3, 2)
  expect art.at(Cell { column: 2, row: 1 }) == Pixel { letter: 'Y', color: colors.rgb(255, 255, 0) }
}

test "a letter of several bytes is one pixel" {
  var palette = standard_palette
  palette['█'] = colors.rgb(1, 2, 3)
  expect parse(["█.", ".."], palette).width() == 2
}

expect parse(["RR", "R"]) fails BadRow { row: 1, message: "this row is 1 wide, but the first is 2" }
expect parse(["RR", "RRR"]) fails BadRow { row: 1, .. }
expect parse(["R R"]) fails BadRow { row: 0, .. }
expect parse(["R", "R", "r"]) fails BadRow { row: 2, .. }

test "every glyph is whole" {
  expect "ABCDEFGHIJKLMNOPQRSTUVWXYZ0123456789".char_list().all(letter => font.has(letter))
  for _, glyph in font { expect glyph.map(row => row.size) == List.filled(7, 5) }
}

test "a title is written in capitals, with ? for what the font lacks" {
  rows =
    tape("l é").rows.map(row => row.map(light => if light.g < 0.1 { "#" } else { "." }).join(""))
  expect rows[2..9] == [
    "..#............###...",
    "..#...........#...#..",
    "..#...............#..",
    "..#..............#...",
    "..#.............#....",
    "..#..................",
    "..#####.........#....",
  ]
}

test "a long title stays in its area" {
  var target = Canvas(Rect { center: vec2(50, 10), size: vec2(100, 20) }, 100)
  draw(edit target, Rect { center: vec2(25, 10), size: vec2(50, 10) }, "long ".repeat(8))
  expect target.image.rows[10].find_last_where(light => light.g > 0.001) == 49
}

import ./geometry { Rect, point }
import ./image { Image }

// Lights every row of a face.
pub fn light_dots(
  pattern: Pattern,
  width: Int,
  height: Int,
  power: pure fn(Primary, Int, Int) -> F32,
) -> Image {
  rows = List.filled_by(height, y => light_row(pattern, width, y, (gun, x) => power(gun, x, y)))
  Image { rows }
}

fn sketch(pattern: Pattern, y: Int) -> Text {
  List
    .filled_by(24, x => match dot_at(pattern, x, y) {
      some(dot) => dot.name[..1].upper_ascii()
      none => "."
    })
    .join("")
}

expect sketch(:stripes, each(0..24)) == "RRR.GGG.BBB.RRR.GGG.BBB."
expect sketch(:slots, each(0, 3, 6, 9, 12)) == "RRR.GGG.BBB.RRR.GGG.BBB."
expect sketch(:slots, each(4, 5)) == "RRR.GGG.BBB............."
expect sketch(:slots, each(10, 11)) == "............RRR.GGG.BBB."
expect sketch(:triads, each(0, 3)) == ".RR..GG..BB..RR..GG..BB."
expect sketch(:triads, each(1, 2)) == "RRRRGGGGBBBBRRRRGGGGBBBB"
expect sketch(:triads, each(5, 6)) == "GGBBBBRRRRGGGGBBBBRRRRGG"

test "each row repeats" (pattern: Pattern, x: u8, y: u8) {
  expect dot_at(pattern, Int(x) + repeat_width(pattern), y) == dot_at(pattern, x, y)
}

test "even beams average to white over one repeat, wherever it is" (
  pattern: Pattern,
  x: u8,
  y: u8,
) {
  dots = light_dots(pattern, 48, 48, (_, _, _) => 1)
  center = point(8, 8) + point(x, y) / 8
  mean = dots.mean_over(Rect { center, size: point(group_width, repeat_height(pattern)) })
  expect [mean.r, mean.g, mean.b].all(level => level.is_near(1, 0.0001))
}

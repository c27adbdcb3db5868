import ./television { Misalignment, Television }
import ./tube

fn gray(level: u8) -> Color { colors.rgb(level, level, level) }

expect contrast(gray(0), gray(255)) == 100
expect contrast(gray(151), gray(100)) == 20
expect contrast(colors.rgb(255, 0, 0), colors.rgb(0, 255, 0)) == 94
expect contrast(colors.rgb(0, 0, 255), gray(0)) == 31

test "each detail is listed once, and a row's end has no neighbor in the next row" {
  expect find(picture.parse(["WR", "BR"])) == [
    Edge { cell: Cell { column: 0, row: 0 }, side: :right },
    Edge { cell: Cell { column: 0, row: 0 }, side: :below },
    Edge { cell: Cell { column: 0, row: 1 }, side: :right },
  ]
}

test "two letters of one color aren't a detail" { expect find(picture.parse([".K"])) == [] }

test "a detail at exactly the chosen contrast is kept" {
  art = picture.parse([".W"])
  expect flag(art, Map(), [[gray(100), gray(151)]], 20).size == 0
  expect flag(art, Map(), [[gray(100), gray(150)]], 20).size == 1
}

const monitor = Television { name: "A", sharpness: 100, dot_groups: 60, glow: 0 }
fn upright_bars() -> Picture { picture.parse(List.filled(16, "W.W.W.W.W.W.W.W.")) }
fn level_bars() -> Picture { picture.parse("WWWWWWWW\n........\n".repeat(8).lines()) }

fn percent_flagged(art: Picture, set: Television) -> Int {
  seen = tube.show(art, set).seen
  100 * flag(art, Map(), seen, 20).size / find(art).size
}

test "a sharp set with fine dots keeps every detail" {
  expect percent_flagged(each(upright_bars(), level_bars()), monitor) == 0
}

test "a soft signal merges columns, and not rows" {
  soft = Television { ..monitor, sharpness: 0 }
  expect percent_flagged(upright_bars(), soft) > 80
  expect percent_flagged(level_bars(), soft) == 0
}

test "a wide beam merges rows, and not columns" {
  wide = Television { ..monitor, beam_width: 200 }
  expect percent_flagged(level_bars(), wide) > 80
  expect percent_flagged(upright_bars(), wide) == 0
}

test "coarse dots merge what's finer than they are" {
  expect percent_flagged(upright_bars(), Television { ..monitor, dot_groups: 12 }) > 80
}

test "misalignment merges red bars, and leaves green ones" {
  skewed = Television { ..monitor, misalignment: Misalignment { right: 0.5 } }
  expect percent_flagged(picture.parse(["R.R.R."]), skewed) == 100
  expect percent_flagged(picture.parse(["G.G.G."]), skewed) == 0
}

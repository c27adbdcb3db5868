import ./picture { Cell }
import ./samples { AnyPicture, AnyTiers, plan_lines, tiers_of }

const full_plan = """
  # Colors may come before the picture, or after it.
  color o rgb(255, 128, 0)
  blend o # W
  picture
    #o
    R.

  color # #123456
  color R maroon
  set Grandma's  console
    sharpness 35
    beam 120
    blend R o
    dots triads 48
    misalignment -0.5 .25
    curve 100
    glow 0
    size 27
    cabinet cream
    fill 75
  beside Spare
    keep 1-2 2 Right \t side
    dots stripes
  set Base
  keep 1 1-1 7
  """

test "every part of a plan is read" {
  plan = parse(each(full_plan, full_plan.replace("\n", "\r\n")))
  console = Television {
    name: "Grandma's console",
    sharpness: 35,
    beam_width: 120,
    pattern: :triads,
    dot_groups: 48,
    misalignment: Misalignment { right: -0.5, down: 0.25 },
    curve: 100,
    glow: 0,
    diagonal: 27,
    cabinet: :cream,
    fill: 75,
  }

  spare = Television { name: "Spare", pattern: :stripes }
  expect plan.tiers == [[console, spare], [Television { name: "Base" }]]
  expect plan.blends.map((letter, lines) => (letter, lines.keys()))
    == [('o', [3, 13]), ('#', [3]), ('W', [3]), ('R', [13])]
  expect plan.parts == [
    Part {
      name: "Right side",
      rows: Span { first: 1, last: 2 },
      columns: Span { first: 2, last: 2 },
    },
    Part { name: "7", rows: Span { first: 1, last: 1 }, columns: Span { first: 1, last: 1 } },
  ]

  expect plan.picture.at(Cell { column: 0, row: 0 }).color == colors.rgb(0x12, 0x34, 0x56)
  expect plan.picture.at(Cell { column: 1, row: 0 }).color == colors.rgb(255, 128, 0)
  expect plan.picture.at(Cell { column: 0, row: 1 }).color == colors.rgb(128, 0, 0)
}

fn mistake_in(text: Str) -> Text {
  _ = parse(text) catch e {
    return if e.line is some(line) { "{line}: {e.message}" } else { e.message }
  }

  "none"
}

// The first of the lines is line 5.
fn mistake_after_set(lines: Str) -> Text { mistake_in("picture\nW\n\nset A\n{lines}") }

test "a number is taken at the ends of its range, and refused beyond them" {
  (start, low, high) = each(
    ("sharpness", 0, 100),
    ("beam", 10, 300),
    ("dots slots", 10, 600),
    ("misalignment 0", -4, 4),
    ("curve", 0, 100),
    ("glow", 0, 100),
    ("size", 5, 60),
    ("fill", 50, 100),
  )

  expect mistake_after_set("{start} {each(low, high)}") == "none"
  expect mistake_after_set("{start} {each(low - 1, high + 1)}").contains("from {low} to {high}")
}

test "a mistake is named, with its line" {
  (lines, expected) = each(
    ("beam", "5: beam must be a whole number"),
    ("beam 50 60", "5: beam must be a whole number"),
    ("beam 50\nbeam 60", "6: this set already has its beam"),
    ("fill", "5: fill must be a whole number"),
    ("fill 80.5", "5: fill must be a whole number"),
    ("fill 80%", "5: fill must be a whole number"),
    ("fill 49", "5: fill must be a whole number"),
    ("fill 80\nbeside Porch\nfill 101", "7: fill must be a whole number"),
    ("fill 80\nglow 0\nfill 80", "7: this set already has its fill"),
    ("dots hexagons", "5: dots must be one of stripes, slots, triads"),
    ("cabinet", "5: cabinet must be one of wood,"),
    ("misalignment nan 0", "5: misalignment must be two numbers"),
    ("sharpnes 3", "5: `sharpnes` isn't one of"),
    ("set", "5: a set needs a name"),
    ("set \u{1b}[2J", "5: this line holds a control character"),
    ("picture", "5: a plan has only one picture"),
    ("color ab red", "5: expected one letter and its color"),
    ("color a reddish", "5: `reddish` isn't a color"),
    ("color a transparent", "5: a tube can't show a transparent color"),
    ("color a red\ncolor a blue", "6: a was already given a color"),
    ("blend", "5: expected two or more single letters"),
    ("blend W", "5: expected two or more single letters"),
    ("blend W R GB", "5: expected two or more single letters"),
    ("blend W R W", "5: W is on this line twice"),
    ("blend W q\ncolor q tan\nblend W z\nblend y z", "7: z has no color"),
    ("blend W █\nblend █ W\ncolor █ tan", "none"),
    ("keep", "5: expected rows, columns and a name"),
    ("keep 1 1", "5: expected rows, columns and a name"),
    ("keep 1 1 A b\nkeep 1 1 A  b", "6: there's already a part named A b"),
    ("keep 2-1 1 A", "5: the range 2-1 runs backward"),
    ("keep 1 0-1 A", "5: rows and columns count from 1"),
    ("keep 1 1 A", "5: this part has no details"),
  )

  expect mistake_after_set(lines).starts_with(expected)
}

test "a range is one number, or two with a dash between them" {
  word = each(
    "x",
    "-",
    "-1",
    "1-",
    "+1",
    "1-+1",
    "1--1",
    "1-1-1",
    "1.0",
    "1,1",
    "1–1",
    "99999999999999999999",
  )
  expect mistake_after_set(each("keep {word} 1 A", "keep 1 {word} A"))
    == "5: `{word}` isn't a range like 2-4 or 3"
}

test "a part may reach the picture's last row and column, and no further" {
  rest = "A\npicture\nW.W\n.W.\n\nset A"
  expect mistake_in("keep {each("1-2 1-3", "2 3")} {rest}") == "none"
  expect mistake_in("keep {each("1-3 1-2", "1-2 1-4", "3 1", "1 9223372036854775807")} {rest}")
    == "1: this part isn't wholly in the picture, which has 2 rows and 3 columns"
}

test "a part needs one pixel of a detail that isn't left to blend" {
  (row, column) = (each(1..=3), each(1..=5))
  found = mistake_in("keep {row} {column} A\npicture\n....R\n.W..K\n....R\n\nset A\nblend . R")

  // K is as black as the dot, but it isn't on the blend line.
  if (row - 2).abs() + (column - 2).abs() <= 1 or column == 5 {
    expect found == "none"
  } else {
    expect found.starts_with("1: this part has no details")
  }
}

expect mistake_in("") == "there's no `picture` line"
expect mistake_in("picture\nW") == "there's no `set NAME` line"
expect mistake_in("picture WW") == "1: the picture's rows begin on the next line"
expect mistake_in("picture\n\nset A") == "1: the picture has no rows"
expect mistake_in("beam 50") == "1: beam belongs below a `set NAME` line"
expect mistake_in("picture\nW\n\nfill 80\nset A") == "4: fill belongs below a `set NAME` line"
expect mistake_in("beside A") == "1: there's no set to stand beside yet"
expect mistake_in("set A\npicture\nWW\nWx").starts_with("4: x has no color")

expect mistake_in("picture\nW\nset A")
  == "3: a row can't hold a space (a blank line ends the picture)"

test "a slanted line that's typed with spaces isn't read as an upright one" {
  expect mistake_in("picture\n  WW\n   WW\n    WW\n\nset A")
    == "3: this row isn't indented like the first (a space isn't a pixel)"
}

test "a damaged plan is read or refused, and never panics" (position: u16, new_byte: u8?) {
  var bytes = copy full_plan.bytes
  index = Int(position) % bytes.size
  if new_byte is some(byte) { bytes[index] = byte } else { bytes.truncate(index) }
  _ = mistake_in(bytes.utf8_lossy())
}

fn named_tiers(drawn: AnyTiers) -> List<Tier> {
  var tiers = tiers_of(drawn)
  for level, edit tier in tiers {
    for at, edit set in tier { set.name = "Set {level} {at}" }
  }

  tiers
}

fn typed(art: AnyPicture, lines: [Text]) -> Text {
  "picture\n{art.rows().join("\n")}\n\n{lines.join("\n")}"
}

test "every set that's described is read, in its own place" (art: AnyPicture, drawn: AnyTiers) {
  tiers = named_tiers(drawn)
  expect parse(typed(art, plan_lines(tiers))) == Plan { picture: art.picture(), tiers }
}

test "a mistake in any set is pointed out at its line" (
  art: AnyPicture,
  drawn: AnyTiers,
  position: u8,
) {
  var lines = plan_lines(named_tiers(drawn))
  at = Int(position) % lines.size
  (word, _) = lines[at].cut(' ')
  var slips: List<Text> = ["x{lines[at]}", word]
  if word is not "set" | "beside" { slips.append(["{lines[at]}x", "{lines[at]} 1"]) }
  for slip in slips {
    lines[at] = slip
    expect mistake_in(typed(art, lines)).starts_with("{art.height + 3 + at}: ")
  }
}

const indents: List<Text> = ["", " ", "  ", "\t", " \t", "\t "]

test "a picture is read only if its rows line up as they were typed" (
  art: AnyPicture,
  usual: u8,
  moved: List<(u8, u8)>,
  has_trailing_space: Bool,
) {
  var starts = List.filled(art.height, indents[Int(usual) % indents.size])
  for (row, indent) in moved {
    starts[Int(row) % art.height] = indents[Int(indent) % indents.size]
  }

  var text = "picture\n"
  for row, letters in art.rows() {
    text.add("{starts[row]}{letters}{if has_trailing_space { " ".repeat(row % 3) } else { "" }}\n")
  }

  text.add("\nset A")
  if starts.find_where(start => start != starts[0]) is some(row) {
    expect mistake_in(text).starts_with("{row + 2}: ")
  } else {
    expect parse(text).picture == art.picture()
  }
}

test "rows that begin with # aren't dropped as comments after a blank line" {
  expect mistake_in("picture\n#..#\n####\n\n#..#\n#..#\n\ncolor # white\nset Hall\n")
    .starts_with("5: this line could be a row or a comment")
}

// How a comment differs from a row of the picture.
type Difference = nothing | trailing_space | wider | narrower | indent | uncolored_letter | space

fn comment_like(row: Str, indent: Str, difference: Difference) -> Text {
  match difference {
    :nothing => "{indent}#o{row}"
    :trailing_space => "{indent}#o{row} \t"
    :wider => "{indent}#oo{row}"
    :narrower => "{indent}#{row}"
    :indent => "{if indent == " " { "\t" } else { " " }}#o{row}"
    :uncolored_letter => "{indent}#x{row}"
    :space => "{indent}# {row}"
  }
}

test "a comment is a mistake just if it's below the picture and could be one of its rows" (
  art: AnyPicture,
  usual: u8,
  comments: List<(u8, Difference)>,
  has_hash_color: Bool,
) {
  (rows, indent) = (art.rows(), indents[Int(usual) % indents.size])
  var above: List<Text> = [comment_like(rows[0], indent, :nothing), "picture"]
  above.append(rows.map(row => "{indent}WW{row}"))
  above.push("")

  var below: List<(Text, Bool)> = [("set A", false), ("color o tan", false)]
  if has_hash_color { below.push(("color # white", false)) }
  for (place, difference) in comments {
    comment = comment_like(rows[Int(place) % rows.size], indent, difference)
    could_be_row = has_hash_color and difference is :nothing | :trailing_space
    below.insert(Int(place) % (below.size + 1), (comment, could_be_row))
  }

  text = (above + below.map(((line, _)) => line)).join("\n")
  if below.find_where(((_, could_be_row)) => could_be_row) is some(at) {
    expect mistake_in(text)
      .starts_with("{above.size + at + 1}: this line could be a row or a comment")
  } else {
    expect parse(text).picture.height() == art.height
  }
}

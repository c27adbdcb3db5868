// Reads the artist's plan: one picture, its colors, what to blend and to keep, and the sets.
import colors
import ./details { Blends }
import ./parts { Part, Span }
import ./picture { Palette, Picture }
import ./television { Cabinet, Misalignment, Pattern, Range, Television, Tier, max_misalignment }

// The tiers run from the top of the tower to the floor.
pub data Plan {
  picture: Picture,
  tiers: List<Tier>,
  blends: Blends = Map(),
  parts: List<Part> = [],
} where tiers.size > 0

// `line` counts from 1, and is none if the mistake is that something is missing.
pub data Mistake { line: Int?, message: Text }

// A mistake in the line that's being read.
type BadLine { message: Text }

type Comment { line: Int, text: Text }
type BlendLine { line: Int, letters: Set<Char> }
type KeepLine { line: Int, part: Part }

// What has been read so far. The picture stays as text, since its colors may come after it.
type Draft {
  picture_line: Int? = none,
  rows: List<Text> = [],
  is_in_picture: Bool = false,
  comments_below: List<Comment> = [],  // Those below the picture.
  palette: Palette = Map(),
  blend_lines: List<BlendLine> = [],
  keeps: Map<Text, KeepLine> = Map(),  // By the part's name.
  tiers: List<List<Television>> = [],
  settings_given: Set<Text> = Set(),  // For the latest set.
}

pub fn parse(text: Str) -> Plan {
  var draft = Draft {}
  for index, line in text.lines() {
    draft.read_line(line, index + 1) catch e {
      fail Mistake { line: index + 1, message: e.message }
    }
  }

  draft.finish()
}

fn Draft.read_line(edit self, typed: Str, line_number: Int) {
  line = typed.trim()
  if line.is_empty() {
    @is_in_picture = false
    return
  }

  // In a picture, # is a letter like any other.
  if line.starts_with("#") and not @is_in_picture {
    if @picture_line is not none {
      @comments_below.push(Comment { line: line_number, text: typed.trim_end() })
    }

    return
  }

  // Names and letters are printed in the report.
  if line.char_list().any(c => c != '\t' and c.is_unsafe_to_print()) {
    fail BadLine { message: "this line holds a control character" }
  }

  if @is_in_picture {
    @rows.push(typed.trim_end())
    return
  }

  words = line.words().list()
  values = words[1..]
  match words[0] {
    "picture" => @start_picture(values, line_number)
    "color" => @add_color(values)
    "blend" => @add_blend(values, line_number)
    "keep" => @add_part(values, line_number)
    "set" => {
      @tiers.push([])
      @add_set(values.join(" "))
    }
    "beside" => @add_set(values.join(" "))
    else => @change_setting(words[0], values)
  }
}

fn Draft.start_picture(edit self, values: [Str], line_number: Int) {
  if @picture_line is not none { fail BadLine { message: "a plan has only one picture" } }
  if values.size > 0 {
    fail BadLine { message: "the picture's rows begin on the next line" }
  }

  @picture_line = line_number
  @is_in_picture = true
}

fn Draft.add_color(edit self, values: [Str]) {
  if values.size < 2 or values[0].char_count() != 1 {
    fail BadLine { message: "expected one letter and its color, as in `color o #ff8800`" }
  }

  letter = values[0].char_list()[0]
  name = values[1..].join(" ")
  color = colors.parse(name) else fail BadLine { message: "`{name}` isn't a color" }
  if color.alpha() != 255 {
    fail BadLine { message: "a tube can't show a transparent color" }
  }

  if @palette.has(letter) {
    fail BadLine { message: "{letter} was already given a color" }
  }

  @palette[letter] = color
}

fn Draft.add_blend(edit self, values: [Str], line_number: Int) {
  if values.size < 2 or values.any(word => word.char_count() != 1) {
    fail BadLine { message: "expected two or more single letters, as in `blend a b c`" }
  }

  var letters = Set<Char>()
  for word in values {
    letter = word.char_list()[0]
    if letters.has(letter) { fail BadLine { message: "{word} is on this line twice" } }
    letters.add(letter)
  }

  @blend_lines.push(BlendLine { line: line_number, letters })
}

fn Draft.add_part(edit self, values: [Str], line_number: Int) {
  if values.size < 3 {
    fail BadLine { message: "expected rows, columns and a name, as in `keep 2-4 7-9 Red bars`" }
  }

  name = values[2..].join(" ")
  part = Part { name, rows: span(values[0]), columns: span(values[1]) }
  if @keeps.has(name) {
    fail BadLine { message: "there's already a part named {name}" }
  }

  @keeps[name] = KeepLine { line: line_number, part }
}

fn span(word: Str) -> Span {
  (start, end) = word.cut('-')
  if start.parse_digits(10) is some(first) and (end else start).parse_digits(10) is some(last) {
    if first > last { fail BadLine { message: "the range {word} runs backward" } }
    if first < 1 { fail BadLine { message: "rows and columns count from 1" } }
    return Span { first, last }
  }

  fail BadLine { message: "`{word}` isn't a range like 2-4 or 3" }
}

fn Draft.add_set(edit self, name: Str) {
  if name.is_empty() { fail BadLine { message: "a set needs a name" } }
  edit tier = @tiers.last() else fail BadLine { message: "there's no set to stand beside yet" }
  tier.push(Television { name })
  @settings_given = Set()
}

type Setting = sharpness | beam | dots | misalignment | curve | glow | size | cabinet | fill

fn Draft.change_setting(edit self, word: Str, values: [Str]) {
  setting = Setting.from_name(word) else {
    known = Setting.all.map(each => each.name).join(", ")
    fail BadLine {
      message: "`{word}` isn't one of picture, color, blend, keep, set, beside, {known}",
    }
  }

  edit tier = @tiers.last() else fail BadLine { message: "{word} belongs below a `set NAME` line" }
  if @settings_given.has(word) { fail BadLine { message: "this set already has its {word}" } }
  @settings_given.add(word)

  edit set = tier[tier.size - 1]
  match setting {
    :sharpness => set.sharpness = whole_number(word, values, television.percents)
    :beam => set.beam_width = whole_number(word, values, television.beam_widths)
    :dots => {
      set.pattern = pattern(values)
      if values.size > 1 {
        set.dot_groups = whole_number("the count of dots", values[1..], television.group_counts)
      }
    }
    :misalignment => set.misalignment = misalignment(values)
    :curve => set.curve = whole_number(word, values, television.percents)
    :glow => set.glow = whole_number(word, values, television.percents)
    :size => set.diagonal = whole_number(word, values, television.diagonals)
    :cabinet => set.cabinet = cabinet(values)
    :fill => set.fill = whole_number(word, values, television.fills)
  }
}

fn whole_number(what: Str, values: [Str], range: Range) -> Int {
  claim if succeeds { range.low <= result <= range.high }

  Range { low, high } = range
  if values is [word] and word.to_int() is some(number) and low <= number <= high { return number }
  fail BadLine { message: "{what} must be a whole number from {low} to {high}" }
}

fn pattern(values: [Str]) -> Pattern {
  if values is [word, ..] and Pattern.from_name(word) is some(found) { return found }
  fail BadLine { message: "dots must be one of {Pattern.all.map(each => each.name).join(", ")}" }
}

fn cabinet(values: [Str]) -> Cabinet {
  if values is [word] and Cabinet.from_name(word) is some(found) { return found }
  fail BadLine { message: "cabinet must be one of {Cabinet.all.map(each => each.name).join(", ")}" }
}

fn misalignment(values: [Str]) -> Misalignment {
  if values is [x, y] and shift(x) is some(right) and shift(y) is some(down) {
    return Misalignment { right, down }
  }

  range = "from -{max_misalignment} to {max_misalignment}"
  fail BadLine { message: "misalignment must be two numbers {range}: right, then down" }
}

fn shift(word: Str) -> F32? {
  pixels = try word.to_f32()
  if pixels.abs() <= max_misalignment { pixels } else { none }
}

// Checks what depends on the whole plan, in the order that NOTES.md gives.
fn Draft.finish(self) -> Plan {
  palette = @whole_palette()
  art = @read_picture(palette)
  @check_comments(palette)
  @check_blends(palette)
  blends = @blends()
  @check_parts(art, blends)
  @check_sets()

  kept = @keeps.map((_, keep) => keep.part)
  Plan { picture: art, tiers: @tiers.map(tier => Tier(tier)), blends, parts: kept }
}

fn Draft.whole_palette(self) -> Palette {
  var palette = picture.standard_palette
  for letter, color in @palette { palette[letter] = color }
  palette
}

fn Draft.read_picture(self, palette: Palette) -> Picture {
  start = @picture_line else fail Mistake { line: none, message: "there's no `picture` line" }
  if @rows.is_empty() {
    fail Mistake { line: start, message: "the picture has no rows" }
  }

  picture.parse(@rows.map(row => row[..]), palette) catch e {
    fail Mistake { line: start + 1 + e.row, message: e.message }
  }
}

fn Draft.check_comments(self, palette: Palette) {
  for comment in @comments_below {
    if could_be_row(comment.text, @rows[0], palette) {
      fail Mistake {
        line: comment.line,
        message: "this line could be a row or a comment: join it to the picture, or reword it",
      }
    }
  }
}

fn could_be_row(line: Str, first_row: Str, palette: Palette) -> Bool {
  _ = picture.parse([first_row, line], palette) catch _ { return false }
  true
}

fn Draft.check_blends(self, palette: Palette) {
  for BlendLine { line, letters } in @blend_lines {
    for letter in letters {
      if not palette.has(letter) {
        fail Mistake { line, message: picture.no_color_message(letter) }
      }
    }
  }
}

fn Draft.blends(self) -> Blends {
  var blends: Blends = Map()
  for BlendLine { line, letters } in @blend_lines {
    for letter in letters { blends.get_or_insert(letter, Set()).add(line) }
  }

  blends
}

fn Draft.check_parts(self, art: Picture, blends: Blends) {
  if @keeps.is_empty() { return }
  checked = details.find_checked(art, blends)
  for _, KeepLine { line, part } in @keeps {
    if not part.fits(art) {
      size = "{art.height().with_noun("row")} and {art.width().with_noun("column")}"
      fail Mistake { line, message: "this part isn't wholly in the picture, which has {size}" }
    }

    if not checked.any(edge => part.touches(edge)) {
      fail Mistake { line, message: "this part has no details, apart from any left to blend" }
    }
  }
}

fn Draft.check_sets(self) {
  if @tiers.is_empty() {
    fail Mistake { line: none, message: "there's no `set NAME` line" }
  }
}

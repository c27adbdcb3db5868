// Pictures and sets for tests to draw, which are small enough to be shown quickly.
import random
import shading { Rgb }
import ./details { Blends }
import ./picture { Picture }
import ./television { Misalignment, Television, Tier }

type Tenths = Int where -40 <= it <= 40
type FewDots = Int where 10 <= it <= 24  // test/largest.sh tries the most.

pub data AnySet { drawn: Television, dot_groups: FewDots, shift: (Tenths, Tenths) }

pub fn AnySet.set(self) -> Television {
  misalignment = Misalignment { right: F32(@shift.0) / 10, down: F32(@shift.1) / 10 }
  Television { ..@drawn, dot_groups: @dot_groups, misalignment }
}

type AnyTier = List<AnySet> where 1 <= it.size <= 3
pub type AnyTiers = List<AnyTier> where 1 <= it.size <= 3

pub fn tiers_of(drawn: AnyTiers) -> List<Tier> { drawn.map(tier => Tier(tier.map(AnySet.set))) }

// The lines of a plan that describe these sets.
pub fn plan_lines(tiers: [Tier]) -> List<Text> {
  var lines = List<Text>()
  for tier in tiers {
    for at, set in tier {
      lines.append([
        "{if at == 0 { "set" } else { "beside" }} {set.name}",
        "sharpness {set.sharpness}",
        "beam {set.beam_width}",
        "dots {set.pattern.name} {set.dot_groups}",
        "misalignment {set.misalignment.right} {set.misalignment.down}",
        "curve {set.curve}",
        "glow {set.glow}",
        "size {set.diagonal}",
        "cabinet {set.cabinet.name}",
        "fill {set.fill}",
      ])
    }
  }

  lines
}

// K and . are two letters for one color.
const letters = "W.RKBGYCM"

type Length = Int where 1 <= it <= 12
type LetterCount = Int where 2 <= it <= 9

pub data AnyPicture { width: Length, height: Length, letter_count: LetterCount, seed: u16 }

pub fn AnyPicture.rows(self) -> List<Text> {
  var rng = random.new(u64(@seed)), rows = List.filled(@height, Text(""))
  for edit row in rows {
    for _ in 0..@width { row.push(letters[rng.below(@letter_count)]) }
  }

  rows
}

pub fn AnyPicture.picture(self) -> Picture { picture_of(@rows()) }
pub fn picture_of(rows: [Text]) -> Picture { picture.parse(rows.map(row => row[..])) }

type LineCount = Int where 0 <= it <= 3

pub data AnyBlends { line_count: LineCount, seed: u16 }

// The letters of each `blend` line.
pub fn AnyBlends.lines(self) -> List<List<Char>> {
  var rng = random.new(u64(@seed)), shuffled = letters[..6].char_list()
  List.filled_by(@line_count, _ => {
    rng.shuffle(edit shuffled)
    copy shuffled[..2 + rng.below(3)]
  })
}

pub fn AnyBlends.blends(self) -> Blends {
  var blends: Blends = Map()
  for number, line in @lines() {
    for letter in line { blends.get_or_insert(letter, Set()).add(number) }
  }

  blends
}

// Allows for the rounding of sums that are added up in another order.
pub fn is_same_light(a: Rgb, b: Rgb) -> Bool {
  a.r.is_near(b.r, 0.0001) and a.g.is_near(b.g, 0.0001) and a.b.is_near(b.b, 0.0001)
}

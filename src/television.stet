// What the artist can say about one set. The defaults are those of an ordinary living-room set.

// The whole numbers that a setting may have, including both ends.
pub data Range { low: Int, high: Int }

pub const percents = Range { low: 0, high: 100 }
pub const beam_widths = Range { low: 10, high: 300 }
pub const group_counts = Range { low: 10, high: 600 }
pub const diagonals = Range { low: 5, high: 60 }
pub const fills = Range { low: 50, high: 100 }

pub type Percent = Int where percents.low <= it <= percents.high
pub type BeamWidth = Int where beam_widths.low <= it <= beam_widths.high
pub type DotGroups = Int where group_counts.low <= it <= group_counts.high
pub type Diagonal = Int where diagonals.low <= it <= diagonals.high
pub type Fill = Int where fills.low <= it <= fills.high

pub type Pattern = stripes | slots | triads

// A cabinet with dials has a panel for them beside its screen.
pub table Cabinet | has_dials: Bool {
  wood            | true
  black           | false
  silver          | false
  cream           | true
  red             | true
}

// How far the red beam lands from the green one, in pixels of the picture. The blue beam misses by
// as much the other way.
pub data Misalignment { right: F32 = 0, down: F32 = 0 }

pub const max_misalignment: F32 = 4

pub const default_fill: Fill = 92

pub data Television {
  name: Text,
  sharpness: Percent = 70,     // At 100 the signal isn't smeared at all.
  beam_width: BeamWidth = 60,  // At full brightness, as a percentage of one row's height.
  pattern: Pattern = :slots,
  dot_groups: DotGroups = 90,  // How many groups of red, green and blue fit across the screen.
  misalignment: Misalignment = Misalignment {},
  curve: Percent = 40,
  glow: Percent = 40,
  diagonal: Diagonal = 20,  // In inches.
  cabinet: Cabinet = :wood,
  fill: Fill = default_fill,  // The picture's percentage of the screen's width or height.
}

// Sets that stand side by side, from left to right.
pub type Tier = List<Television> where it.size > 0

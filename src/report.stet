// Says in words which details each set blurs together, and which sets keep each part whole.
import colors { Color }
import ./details { Blends, Edge }
import ./parts { Part }
import ./picture { Cell, Picture }
import ./television { Percent, Television }
import ./trials { Verdict }

pub fn heading(picture: Picture, blends: Blends, min_contrast: Percent) -> Text {
  total = details.find(picture).size
  count = total.with_noun("detail", "details")
  var text = """
    The picture is {picture.width()} by {picture.height()}, with {count} (neighbors that differ).
    A detail is blurred if its contrast on a set is below {min_contrast}.

    """
  if not blends.is_empty() {
    blended = total - details.find_checked(picture, blends).size
    text.add("Left to blend: {blended.with_noun("detail", "details")}.\n")
  }

  text
}

pub fn section(title: Str, picture: Picture, seen: [List<Color>], flagged: [Edge]) -> Text {
  if flagged.is_empty() { return "\n{title}: keeps every detail\n" }
  "\n{title}: blurs {flagged.size.with_noun("detail", "details")}\n"
    + letter_pairs(picture, seen, flagged)
    + letter_map(picture, flagged)
}

// `checked` is the picture's details, less those left to blend. There's a verdict for each set.
pub fn part_section(part: Part, checked: [Edge], sets: [Television], verdicts: [Verdict]) -> Text {
  count = part.count_in(checked).with_noun("detail", "details")
  whole = verdicts.count(verdict => verdict.blurred == 0).with_commas()
  var text = "\nKeep {part.name} ({count}): whole on {whole} of {sets.size.with_noun("set")}\n"
  for at, set in sets {
    Verdict { blurred, fewest, best } = verdicts[at]
    if blurred == 0 { continue }
    advice = match best {
      some(trial) => "or {fewest.with_commas()} with {trial.line_for(set)}"
      none => "and no trial helps"
    }

    text.add("  {at + 1}. {set.name}: blurs {blurred.with_commas()}, {advice}\n")
  }

  text
}

data Tally { typed: Int, lowest: Int, places: Int = 0 }

// A line for each two letters that blur together, with the commonest first.
fn letter_pairs(picture: Picture, seen: [List<Color>], flagged: [Edge]) -> Text {
  var tallies = Map<Text, Tally>()
  for edge in flagged {
    (a, b) = (picture.at(edge.cell), picture.at(edge.neighbor()))
    letters = "{min(a.letter, b.letter)} and {max(a.letter, b.letter)}"
    shown = edge.contrast_in(seen)
    typed = details.contrast(a.color, b.color)
    edit tally = tallies.get_or_insert(letters, Tally { typed, lowest: shown })
    tally.places += 1
    tally.lowest = min(tally.lowest, shown)
  }

  var text = ""
  for entry in tallies.entry_list().sorted_by(each => -each.value.places) {
    Tally { typed, lowest, places } = entry.value
    count = places.with_noun("place", "places")
    text.add("  {entry.key} in {count}: contrast {typed} as typed, {lowest} at worst\n")
  }

  text
}

// Repeats each row that has a blurred detail, with only the letters that take part in one.
fn letter_map(picture: Picture, flagged: [Edge]) -> Text {
  blurred = Set.of(flagged.flat_map(edge => [edge.cell, edge.neighbor()]))
  digits = "{picture.height()}".size
  var text = ""
  for row, pixels in picture.rows {
    var letters = ""
    for column, pixel in pixels {
      letters.push_char(if blurred.has(Cell { column, row }) { pixel.letter } else { ' ' })
    }

    if not letters.is_blank() {
      text.add("  row {"{row + 1}".pad_start(digits)} |{letters}|\n")
    }
  }

  text
}

// The report, worked out slowly from README.md and NOTES.md. It shares no code with details.stet,
// parts.stet, trials.stet or report.stet, and has to stay that way.
import colors { Color }
import ./picture { Picture }
import ./television { Television }

// The largest whole percent that's at most √(0.3 Δr² + 0.6 Δg² + 0.1 Δb²), out of 255.
pub fn contrast(a: Color, b: Color) -> Int {
  tenths = [(3, a.red(), b.red()), (6, a.green(), b.green()), (1, a.blue(), b.blue())].sum(
    ((weight, x, y)) => weight * (Int(x) - Int(y)).pow(2)
  )
  var percent = 100
  while (percent * 255).pow(2) * 10 > tenths * 100 * 100 { percent -= 1 }
  percent
}

// `first` and `second` are places in reading order.
data Detail { first: Int, second: Int, letters: List<Char>, typed: Int, shown: Int }

fn all_details(art: Picture, seen: [List<Color>]) -> List<Detail> {
  (pixels, shown) = (art.rows.flat_map(row => row), seen.flat_map(row => row))
  width = art.rows[0].size
  var found = List<Detail>()
  for first, a in pixels {
    for second, b in pixels {
      steps = (first % width - second % width).abs() + (first / width - second / width).abs()
      if first < second and steps == 1 and a.color != b.color {
        found.push(Detail {
          first,
          second,
          letters: [a.letter, b.letter].sorted(),
          typed: contrast(a.color, b.color),
          shown: contrast(shown[first], shown[second]),
        })
      }
    }
  }

  found
}

fn Detail.is_blended(self, blend_lines: [List<Char>]) -> Bool {
  blend_lines.any(line => @letters.all(letter => line.has(letter)))
}

fn counted(count: Int, noun: Str) -> Text {
  if count == 1 { "1 {noun}" } else { "{count} {noun}s" }
}

pub fn heading(art: Picture, blend_lines: [List<Char>], min_contrast: Int) -> Text {
  all = all_details(art, art.rows.map(row => row.map(pixel => pixel.color)))
  blended = all.count(detail => detail.is_blended(blend_lines))
  "The picture is {art.rows[0].size} by {art.rows.size}, "
    + "with {counted(all.size, "detail")} (neighbors that differ).\n"
    + "A detail is blurred if its contrast on a set is below {min_contrast}.\n"
    + if blend_lines.is_empty() { "" } else { "Left to blend: {counted(blended, "detail")}.\n" }
}

fn checked_details(art: Picture, blend_lines: [List<Char>], seen: [List<Color>]) -> List<Detail> {
  all_details(art, seen).filter(detail => not detail.is_blended(blend_lines))
}

pub fn section(
  title: Str,
  art: Picture,
  blend_lines: [List<Char>],
  seen: [List<Color>],
  min_contrast: Int,
) -> Text {
  lost = checked_details(art, blend_lines, seen).filter(detail => detail.shown < min_contrast)
  verdict = if lost == [] { "keeps every detail" } else { "blurs {counted(lost.size, "detail")}" }
  "\n{title}: {verdict}\n{pair_lines(lost)}{row_lines(art, lost)}"
}

// A `keep` line, whose ranges list every row and column that they include.
pub data Keep { name: Text, rows: List<Int>, columns: List<Int> }

// What's seen on a set as it's described, and then with each trial's line typed into it.
pub data Viewing { title: Text, seen: List<List<Color>>, trials: List<(Text, List<List<Color>>)> }

pub fn trial_lines(set: Television) -> List<Text> {
  [
    "sharpness 100",
    "beam {if set.beam_width < 20 { 10 } else { set.beam_width.floor_div(2) }}",
    "misalignment 0 0",
    "glow 0",
    "dots {set.pattern.name} {if set.dot_groups > 300 { 600 } else { set.dot_groups * 2 }}",
  ]
}

fn Keep.details(
  self,
  art: Picture,
  blend_lines: [List<Char>],
  seen: [List<Color>],
) -> List<Detail> {
  width = art.rows[0].size
  checked_details(art, blend_lines, seen).filter(detail => {
    [detail.first, detail.second].any(
      at => @rows.has(at / width + 1) and @columns.has(at % width + 1)
    )
  })
}

pub fn Keep.detail_count(self, art: Picture, blend_lines: [List<Char>]) -> Int {
  @details(art, blend_lines, art.rows.map(row => row.map(pixel => pixel.color))).size
}

pub fn Keep.section(
  self,
  art: Picture,
  blend_lines: [List<Char>],
  sets: [Viewing],
  min_contrast: Int,
) -> Text {
  var lines = List<Text>()
  for set in sets {
    lost = @details(art, blend_lines, set.seen).count(detail => detail.shown < min_contrast)
    if lost == 0 { continue }
    counts = set.trials.map(((_, seen)) => {
      @details(art, blend_lines, seen).count(detail => detail.shown < min_contrast)
    })

    best = counts.find(counts.sorted()[0]) else panic("the least is one of them")
    advice = if counts[best] < lost {
      "or {counts[best]} with {set.trials[best].0}"
    } else {
      "and no trial helps"
    }

    lines.push("  {set.title}: blurs {lost}, {advice}\n")
  }

  "\nKeep {@name} ({counted(@detail_count(art, blend_lines), "detail")}): "
    + "whole on {sets.size - lines.size} of {counted(sets.size, "set")}\n{lines.join("")}"
}

fn pair_lines(lost: [Detail]) -> Text {
  var text = ""
  for places in reverse 1..lost.size + 1 {
    for at, detail in lost {
      if lost[..at].any(earlier => earlier.letters == detail.letters) { continue }
      shown = lost.filter(other => other.letters == detail.letters).map(other => other.shown)
      if shown.size != places { continue }
      text.add("  {detail.letters[0]} and {detail.letters[1]} in {counted(places, "place")}: ")
      text.add("contrast {detail.typed} as typed, {shown.sorted()[0]} at worst\n")
    }
  }

  text
}

fn row_lines(art: Picture, lost: [Detail]) -> Text {
  require art.rows.size < 100

  var text = ""
  for y, row in art.rows {
    letters = List.filled_by(row.size, x => {
      at = y * row.size + x
      if lost.any(detail => detail.first == at or detail.second == at) {
        "{row[x].letter}"
      } else {
        " "
      }
    })

    padding = if art.rows.size >= 10 and y + 1 < 10 { " " } else { "" }
    if letters.any(letter => letter != " ") {
      text.add("  row {padding}{y + 1} |{letters.join("")}|\n")
    }
  }

  text
}

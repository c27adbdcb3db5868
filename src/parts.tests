// On any plan, a trial's count is what a new run gets, and neither `blend` nor `keep` changes the
// light (rules 12 and 13 in NOTES.md).
import colors { Color }
import ./from_plan { preview_of }
import ./plan
import ./preview { Preview }
import ./report_model { Keep, Viewing }
import ./samples { AnyBlends, AnyPicture, AnySet }
import ./television { Percent, Television }
import ./tube

data AnyPart { rows: (u8, u8), columns: (u8, u8) }
type FewParts = List<AnyPart> where it.size <= 3
type FewSets = List<AnySet> where 1 <= it.size <= 2

data AnyPlan { art: AnyPicture, meant: AnyBlends, parts: FewParts, sets: FewSets }

fn range_between(ends: (u8, u8), length: Int) -> List<Int> {
  (a, b) = (Int(ends.0) % length, Int(ends.1) % length)
  List.filled_by((a - b).abs() + 1, at => min(a, b) + at + 1)
}

// The last part is the whole picture. Those with no details are left out, since they're mistakes.
fn AnyPlan.keeps(self) -> List<Keep> {
  whole = AnyPart { rows: (0, u8(@art.height - 1)), columns: (0, u8(@art.width - 1)) }
  var keeps = List<Keep>()
  for at, part in @parts + [whole] {
    rows = range_between(part.rows, @art.height)
    keeps.push(Keep { name: "Part {at}", rows, columns: range_between(part.columns, @art.width) })
  }

  keeps.filter(keep => keep.detail_count(@art.picture(), @meant.lines()) > 0)
}

fn AnyPlan.keep_text(self) -> Text {
  @keeps()
    .map(keep => "keep {range_text(keep.rows)} {range_text(keep.columns)} {keep.name}\n")
    .join("")
}

fn range_text(range: [Int]) -> Text { "{range[0]}-{range[range.size - 1]}" }

fn AnyPlan.blend_text(self) -> Text {
  @meant.lines().map(line => "blend {line.map(letter => "{letter}").join(" ")}\n").join("")
}

// The plan with neither kind of line.
fn AnyPlan.plain_text(self) -> Text { @with_sets(@sets.flat_map(set => lines_of(set))) }

fn AnyPlan.with_sets(self, lines: [Text]) -> Text {
  "picture\n{@art.rows().join("\n")}\n\n{lines.join("\n")}\n"
}

fn lines_of(drawn: AnySet) -> List<Text> {
  samples.plan_lines([[Television { ..drawn.set(), name: "Set" }]])
}

fn AnyPlan.seen_on(self, lines: [Text]) -> List<List<Color>> {
  parsed = plan.parse(@with_sets(lines))
  tube.show(parsed.picture, parsed.tiers[0][0]).seen
}

test "a part's section agrees with typing each trial into each set, and running again" (
  drawn: AnyPlan,
  min_contrast: Percent,
) {
  set_time_limit(120s)
  var sets = List<Viewing>()
  for at, set in drawn.sets {
    trials = report_model.trial_lines(set.set()).map(trial => {
      others = lines_of(set).filter(line => not line.starts_with(trial.cut(' ').0))
      (trial, drawn.seen_on(others + [trial]))
    })

    sets.push(Viewing { title: "{at + 1}. Set", seen: drawn.seen_on(lines_of(set)), trials })
  }

  typed = drawn.keep_text() + drawn.plain_text() + drawn.blend_text()
  expect preview_of(typed, min_contrast).part_sections == drawn.keeps().map(keep => {
    keep.section(drawn.art.picture(), drawn.meant.lines(), sets, min_contrast)
  })
}

test "neither line changes the light, and a keep line changes no mark and no set's section" (
  drawn: AnyPlan,
  min_contrast: Percent,
) {
  set_time_limit(120s)
  blended = drawn.plain_text() + drawn.blend_text()
  kept = blended + drawn.keep_text()
  expect preview_of(kept, min_contrast, has_marks: false).image
    == preview_of(drawn.plain_text(), min_contrast, has_marks: false).image
  expect Preview { ..preview_of(kept, min_contrast), part_sections: [] }
    == preview_of(blended, min_contrast)
}

// These tests go from a typed plan to its report.
import colors { Color }
import ./from_plan { preview_of, report_of }
import ./plan
import ./preview { Preview }
import ./report_model { Keep, Viewing }
import ./samples { AnyBlends, AnyPicture, AnySet }
import ./television { Percent, Television }
import ./tube

test "each part names the sets that blur it, and the setting that's to blame" {
  typed = """
    picture
    ..........
    .WWW..R.R.
    .W.W..R.R.
    .WWW..R.R.
    ..........

    keep 3 3 The hole
    keep 2-4 7-9 Red bars
    set Studio
    sharpness 100
    dots stripes 40
    set Soft
    sharpness 0
    dots stripes 40
    beside Fat
    sharpness 100
    beam 185
    dots stripes 40
    set Dropped
    sharpness 100
    dots stripes 40
    misalignment 0.5 0
    beside Coarse
    sharpness 100
    glow 0
    dots slots 10
    """
  expect report_of(typed, 20) == """
    The picture is 10 by 5, with 32 details (neighbors that differ).
    A detail is blurred if its contrast on a set is below 20.

    1. Studio: keeps every detail

    2. Soft: blurs 14 details
      . and R in 12 places: contrast 54 as typed, 3 at worst
      . and W in 2 places: contrast 100 as typed, 3 at worst
      row 2 |     .R.R.|
      row 3 | W.W .R.R.|
      row 4 |     .R.R.|

    3. Fat: blurs 7 details
      . and R in 4 places: contrast 54 as typed, 17 at worst
      . and W in 3 places: contrast 100 as typed, 1 at worst
      row 1 |      . . |
      row 2 |  W   R R |
      row 3 |  .W      |
      row 4 |  W   R R |
      row 5 |      . . |

    4. Dropped: blurs 9 details
      . and R in 9 places: contrast 54 as typed, 0 at worst
      row 2 |      R.R.|
      row 3 |      R.R.|
      row 4 |      R.R.|

    5. Coarse: blurs 4 details
      . and R in 3 places: contrast 54 as typed, 14 at worst
      . and W in 1 place: contrast 100 as typed, 17 at worst
      row 2 |  W  .R   |
      row 3 |  .  .R   |
      row 4 |     .R   |

    Keep The hole (4 details): whole on 2 of 5 sets
      2. Soft: blurs 2, or 0 with sharpness 100
      3. Fat: blurs 3, or 0 with beam 92
      5. Coarse: blurs 1, or 0 with beam 30

    Keep Red bars (16 details): whole on 1 of 5 sets
      2. Soft: blurs 12, or 0 with sharpness 100
      3. Fat: blurs 4, or 0 with beam 92
      4. Dropped: blurs 9, or 0 with misalignment 0 0
      5. Coarse: blurs 3, or 0 with dots slots 20

    """
}

test "a part leaves out what blends, wherever the lines stand" {
  typed = """
    keep 1-3 2-8 Word
    color a #b05038
    color b #a04430
    color c #903828
    picture
    aYaYaYaYacab
    cYcYYYcYcabc
    aYaYaYaYacab
    cacacacacabc

    set Pocket
    sharpness 30
    blend a b c
    keep 1 5 Notch
    dots triads 12
    beside Lounge
    sharpness 95
    dots stripes 48
    """
  expect report_of(typed, 15) == """
    The picture is 12 by 4, with 70 details (neighbors that differ).
    A detail is blurred if its contrast on a set is below 15.
    Left to blend: 42 details.

    1. Pocket: blurs 18 details
      Y and a in 14 places: contrast 56 as typed, 2 at worst
      Y and c in 4 places: contrast 65 as typed, 1 at worst
      row 1 | YaYaYaYa   |
      row 2 | YcY  cYc   |
      row 3 | YaYaYaYa   |

    2. Lounge: keeps every detail

    Keep Word (28 details): whole on 1 of 2 sets
      1. Pocket: blurs 18, or 3 with sharpness 100

    Keep Notch (3 details): whole on 1 of 2 sets
      1. Pocket: blurs 2, and no trial helps

    """
}

test "one detail on one set is counted in the singular" {
  typed = """
    color a #808080
    color b #848484
    picture
    aabb

    blend W Y
    keep 1 2 Faint edge
    set Hall
    dots stripes 30
    """
  expect report_of(typed, 10) == """
    The picture is 4 by 1, with 1 detail (neighbors that differ).
    A detail is blurred if its contrast on a set is below 10.
    Left to blend: 0 details.

    1. Hall: blurs 1 detail
      a and b in 1 place: contrast 1 as typed, 1 at worst
      row 1 | ab |

    Keep Faint edge (1 detail): whole on 0 of 1 set
      1. Hall: blurs 1, and no trial helps

    """
}

test "a part that's whole on every set has just its heading" {
  typed = """
    picture
    ....
    ....
    ....
    WWWW
    WWWW
    WWWW
    WWWW
    WWWW
    ....
    WWWW
    ....
    WWWW
    ....
    WWWW

    keep 3 1-4 Roof
    keep 10-12 2-3 Blinds
    set Misty
    sharpness 90
    glow 100
    dots stripes 10
    """
  expect report_of(typed, 22) == """
    The picture is 4 by 14, with 28 details (neighbors that differ).
    A detail is blurred if its contrast on a set is below 22.

    1. Misty: blurs 21 details
      . and W in 21 places: contrast 100 as typed, 13 at worst
      row  8 |   W|
      row  9 |....|
      row 10 |WWWW|
      row 11 |....|
      row 12 |WWWW|
      row 13 |....|
      row 14 |WWWW|

    Keep Roof (4 details): whole on 1 of 1 set

    Keep Blinds (8 details): whole on 0 of 1 set
      1. Misty: blurs 8, or 0 with glow 0

    """
}

test "a part's counts have commas" {
  rows = "{"ab".repeat(20)}\n".repeat(30) + "{"W.".repeat(20)}\n".repeat(5)
  typed =
    "color a #808080\ncolor b #848484\npicture\n{rows}\nkeep 1-35 1-40 All\nset A\nsharpness 0"
  expect report_of(typed, 15).ends_with("""
    Keep All (1,405 details): whole on 0 of 1 set
      1. A: blurs 1,400, or 1,180 with sharpness 100

    """)
}

data AnyPart { rows: (u8, u8), columns: (u8, u8) }
type FewParts = List<AnyPart> where it.size <= 3
type FewSets = List<AnySet> where 1 <= it.size <= 2

data AnyPlan { art: AnyPicture, meant: AnyBlends, parts: FewParts, sets: FewSets }

fn range_between(ends: (u8, u8), length: Int) -> List<Int> {
  (a, b) = (Int(ends.0) % length, Int(ends.1) % length)
  List.filled_by((a - b).abs() + 1, at => min(a, b) + at + 1)
}

// The last part is the whole picture. Those with no details are left out, since they're mistakes.
fn AnyPlan.keeps(self) -> List<Keep> {
  whole = AnyPart { rows: (0, u8(@art.height - 1)), columns: (0, u8(@art.width - 1)) }
  var keeps = List<Keep>()
  for at, part in @parts + [whole] {
    rows = range_between(part.rows, @art.height)
    keeps.push(Keep { name: "Part {at}", rows, columns: range_between(part.columns, @art.width) })
  }

  keeps.filter(keep => keep.detail_count(@art.picture(), @meant.lines()) > 0)
}

fn AnyPlan.keep_text(self) -> Text {
  @keeps()
    .map(keep => "keep {range_text(keep.rows)} {range_text(keep.columns)} {keep.name}\n")
    .join("")
}

fn range_text(range: [Int]) -> Text { "{range[0]}-{range[range.size - 1]}" }

fn AnyPlan.blend_text(self) -> Text {
  @meant.lines().map(line => "blend {line.map(letter => "{letter}").join(" ")}\n").join("")
}

// The plan with neither kind of line.
fn AnyPlan.plain_text(self) -> Text { @with_sets(@sets.flat_map(set => lines_of(set))) }

fn AnyPlan.with_sets(self, lines: [Text]) -> Text {
  "picture\n{@art.rows().join("\n")}\n\n{lines.join("\n")}\n"
}

fn lines_of(drawn: AnySet) -> List<Text> {
  samples.plan_lines([[Television { ..drawn.set(), name: "Set" }]])
}

fn AnyPlan.seen_on(self, lines: [Text]) -> List<List<Color>> {
  parsed = plan.parse(@with_sets(lines))
  tube.show(parsed.picture, parsed.tiers[0][0]).seen
}

test "a part's section agrees with typing each trial into each set, and running again" (
  drawn: AnyPlan,
  min_contrast: Percent,
) {
  set_time_limit(120s)
  var sets = List<Viewing>()
  for at, set in drawn.sets {
    trials = report_model.trial_lines(set.set()).map(trial => {
      others = lines_of(set).filter(line => not line.starts_with(trial.cut(' ').0))
      (trial, drawn.seen_on(others + [trial]))
    })

    sets.push(Viewing { title: "{at + 1}. Set", seen: drawn.seen_on(lines_of(set)), trials })
  }

  typed = drawn.keep_text() + drawn.plain_text() + drawn.blend_text()
  expect preview_of(typed, min_contrast).part_sections == drawn.keeps().map(keep => {
    keep.section(drawn.art.picture(), drawn.meant.lines(), sets, min_contrast)
  })
}

test "neither line changes the light, and a keep line changes no mark and no set's section" (
  drawn: AnyPlan,
  min_contrast: Percent,
) {
  set_time_limit(120s)
  blended = drawn.plain_text() + drawn.blend_text()
  kept = blended + drawn.keep_text()
  expect preview_of(kept, min_contrast, has_marks: false).image
    == preview_of(drawn.plain_text(), min_contrast, has_marks: false).image
  expect Preview { ..preview_of(kept, min_contrast), part_sections: [] }
    == preview_of(blended, min_contrast)
}

import ./samples { AnySet }

fn all_advice(set: Television) -> Text { Trial.all.map(trial => trial.line_for(set)).join(", ") }

expect all_advice(Television { name: "A", beam_width: 185 })
  == "sharpness 100, beam 92, misalignment 0 0, glow 0, dots slots 180"

expect all_advice(Television { name: "A", beam_width: 19, pattern: :triads, dot_groups: 301 })
  == "sharpness 100, beam 10, misalignment 0 0, glow 0, dots triads 600"

test "typing a trial's line in place of the set's own gives the set that was tried" (
  drawn: AnySet,
  trial: Trial,
) {
  set = Television { ..drawn.set(), name: "A", dot_groups: drawn.drawn.dot_groups }
  lines = samples.plan_lines([[set]]).filter(line => not line.starts_with(trial.name))
  typed = "picture\nW\n\n{lines.join("\n")}\n{trial.line_for(set)}"
  expect plan.parse(typed).tiers == [[trial.applied_to(set)]]
}

fn verdicts_for(typed: Str, min_contrast: Percent) -> List<Verdict> {
  whole = plan.parse(typed)
  set = whole.tiers[0][0]
  judge(whole, set, flagged_on(whole, set, min_contrast), min_contrast)
}

test "each part gets its own best trial, and each trial starts from the set as it was typed" {
  typed = """
    picture
    W.W.W.W.WWWWWWWW
    W.W.W.W.........
    W.W.W.W.WWWWWWWW
    W.W.W.W.........
    W.W.W.W.WWWWWWWW

    keep 3 3 Upright
    keep 3 13 Level
    keep 3 3-13 Both
    set Soft and fat
    sharpness 0
    beam 200
    dots stripes 60
    """
  [upright, level, both] = verdicts_for(typed, 20) else panic("there are three parts")
  expect upright == Verdict { blurred: 2, fewest: 0, best: :sharpness }
  expect level == Verdict { blurred: 2, fewest: 0, best: :beam }
  expect 0 < both.fewest < both.blurred
}

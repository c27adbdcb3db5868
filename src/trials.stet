// Finds the one change of setting that does most for each part on a set.
import ./details { Edge }
import ./plan { Plan }
import ./television { Misalignment, Percent, Television }
import ./tube

// The earlier one wins a tie.
pub type Trial = sharpness | beam | misalignment | glow | dots

fn Trial.applied_to(self, set: Television) -> Television {
  match self {
    :sharpness => Television { ..set, sharpness: 100 }
    :beam => Television { ..set, beam_width: max(set.beam_width / 2, 10) }
    :misalignment => Television { ..set, misalignment: Misalignment {} }
    :glow => Television { ..set, glow: 0 }
    :dots => Television { ..set, dot_groups: min(2 * set.dot_groups, 600) }
  }
}

// What to type into the set, to make this change.
pub fn Trial.line_for(self, set: Television) -> Text {
  tried = @applied_to(set)
  match self {
    :sharpness => "sharpness {tried.sharpness}"
    :beam => "beam {tried.beam_width}"
    :misalignment => "misalignment {tried.misalignment.right} {tried.misalignment.down}"
    :glow => "glow {tried.glow}"
    :dots => "dots {tried.pattern.name} {tried.dot_groups}"
  }
}

// How one part fares on one set.
pub data Verdict {
  blurred: Int,  // How many of the part's details the set flags.
  fewest: Int,   // How many the best trial does, or the set itself if none helps.
  best: Trial? = none,
}

// Returns a verdict for each of the plan's parts, given what the set itself has `flagged`.
pub fn judge(plan: Plan, set: Television, flagged: [Edge], min_contrast: Percent) -> List<Verdict> {
  var verdicts = plan.parts.map(part => {
    blurred = part.count_in(flagged)
    Verdict { blurred, fewest: blurred }
  })

  // Showing a picture is slow, so each trial is shown once for all the parts, and only if it can
  // help.
  for trial in Trial.all {
    tried = trial.applied_to(set)
    if tried == set or verdicts.all(verdict => verdict.fewest == 0) { continue }
    still_flagged = flagged_on(plan, tried, min_contrast)
    for at, edit verdict in verdicts {
      count = plan.parts[at].count_in(still_flagged)
      if count < verdict.fewest { verdict = Verdict { ..verdict, fewest: count, best: trial } }
    }
  }

  verdicts
}

fn flagged_on(plan: Plan, set: Television, min_contrast: Percent) -> List<Edge> {
  details.flag(plan.picture, plan.blends, tube.show(plan.picture, set).seen, min_contrast)
}

// Finds the one change of setting that does most for each part on a set.
import ./details { Edge }
import ./parts { Part }
import ./plan { Plan }
import ./television { Misalignment, Percent, Television, beam_widths, group_counts }
import ./tube

// The earlier one wins a tie.
pub type Trial = sharpness | beam | misalignment | glow | dots

fn Trial.applied_to(self, set: Television) -> Television {
  claim result.fill == set.fill  // Every trial shows the picture at the set's own size.

  match self {
    :sharpness => Television { ..set, sharpness: 100 }
    :beam => Television { ..set, beam_width: max(set.beam_width / 2, beam_widths.low) }
    :misalignment => Television { ..set, misalignment: Misalignment {} }
    :glow => Television { ..set, glow: 0 }
    :dots => Television { ..set, dot_groups: min(2 * set.dot_groups, group_counts.high) }
  }
}

// What to type into the set, to make this change.
pub fn Trial.line_for(self, set: Television) -> Text {
  tried = @applied_to(set)
  match self {
    :sharpness => "sharpness {tried.sharpness}"
    :beam => "beam {tried.beam_width}"
    :misalignment => "misalignment {tried.misalignment.right} {tried.misalignment.down}"
    :glow => "glow {tried.glow}"
    :dots => "dots {tried.pattern.name} {tried.dot_groups}"
  }
}

// How one part fares on one set.
pub data Verdict {
  blurred: Int,  // How many of the part's details the set flags.
  fewest: Int,   // How many the best trial does, or the set itself if none helps.
  best: Trial? = none,
}

// Returns a verdict for each of the plan's parts, given what the set itself has `flagged`.
pub fn judge(plan: Plan, set: Television, flagged: [Edge], min_contrast: Percent) -> List<Verdict> {
  claim result.size == plan.parts.size
  claim every at, part in plan.parts { result[at].blurred == part.count_in(flagged) }

  // A trial is named only if it helps, and its count is what the changed set would get.
  claim every at, verdict in result {
    if verdict.best is some(best) {
      verdict.fewest < verdict.blurred
        and verdict.fewest == best.count_for(plan, plan.parts[at], set, min_contrast)
    } else {
      verdict.fewest == verdict.blurred
    }
  }

  // No trial that changes the set does better, and no earlier one does as well.
  claim every at, verdict in result {
    every other: Trial {
      if other.applied_to(set) != set {
        verdict.beats(other, other.count_for(plan, plan.parts[at], set, min_contrast))
      }
    }
  }

  var verdicts = plan.parts.map(part => {
    blurred = part.count_in(flagged)
    Verdict { blurred, fewest: blurred }
  })

  // Showing a picture is slow, so a trial is shown once for all the parts, and only if it can help.
  for index, trial in Trial.all {
    invariant every verdict in verdicts {
      verdict.fewest >= 0 and if verdict.best is some(best) { Int(best) < index }
    }

    invariant every at, verdict in verdicts {
      every other: Trial {
        if Int(other) < index and other.applied_to(set) != set {
          verdict.beats(other, other.count_for(plan, plan.parts[at], set, min_contrast))
        }
      }
    }

    tried = trial.applied_to(set)
    if tried == set or verdicts.all(verdict => verdict.fewest == 0) { continue }
    flagged_in_trial = flagged_on(plan, tried, min_contrast)
    verdicts = List.filled_by(verdicts.size, at => {
      verdicts[at].after(trial, plan.parts[at].count_in(flagged_in_trial))
    })
  }

  verdicts
}

fn Verdict.after(self, trial: Trial, count: Int) -> Verdict {
  if count < @fewest { Verdict { ..self, fewest: count, best: trial } } else { self }
}

// What a new run would count. This is for the claims on `judge`, which mustn't call it.
fn Trial.count_for(self, plan: Plan, part: Part, set: Television, min_contrast: Percent) -> Int {
  seen = tube.show(plan.picture, @applied_to(set)).seen
  part.count_in(details.flag(plan.picture, plan.blends, seen, min_contrast))
}

spec fn Verdict.beats(self, other: Trial, count: Int) -> Bool {
  if @best is some(best) and Int(other) < Int(best) { @fewest < count } else { @fewest <= count }
}

fn flagged_on(plan: Plan, set: Television, min_contrast: Percent) -> List<Edge> {
  details.flag(plan.picture, plan.blends, tube.show(plan.picture, set).seen, min_contrast)
}

// Shows a plan's picture on each of its sets.
import ./details
import ./plan { Plan }
import ./report
import ./television { Percent }
import ./tube
import ./viewer

pub data Preview { report: Text }

pub fn make(plan: Plan, min_contrast: Percent) -> Preview {
  var text = report.heading(plan.picture, min_contrast)

  // A face is large, so only one is held at a time.
  for index, set in plan.sets() {
    face = tube.show(plan.picture, set)
    seen = viewer.see(plan.picture, face, set.pattern)
    flagged = details.flag(plan.picture, seen, min_contrast)
    title = "{index + 1}. {set.name}"
    text.add(report.section(title, plan.picture, seen, flagged))
  }

  Preview { report: text }
}

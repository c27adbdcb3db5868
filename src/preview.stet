// Shows a plan's picture on each of its sets.
import ./cabinet
import ./details
import ./image { Image }
import ./label
import ./marks
import ./plan { Plan }
import ./report
import ./room
import ./television { Percent }
import ./tower
import ./tube { Showing }

pub data Preview { image: Image, report: Text }

pub fn make(plan: Plan, min_contrast: Percent, longer_side: Int, has_marks: Bool) -> Preview {
  stacked = tower.stack(plan.tiers)
  var canvas = room.draw(stacked, longer_side)
  cabinet.draw_aerial(edit canvas, stacked.sets[0])
  var text = report.heading(plan.picture, min_contrast)

  // A face is large, so only one is held at a time.
  for index, placed in stacked.sets {
    set = placed.set
    Showing { face, seen } = tube.show(plan.picture, set)
    flagged = details.flag(plan.picture, seen, min_contrast)
    title = "{index + 1}. {set.name}"
    text.add(report.section(title, plan.picture, seen, flagged))

    glass = cabinet.glass_of(placed)
    cabinet.draw(edit canvas, placed, face.light.mean())
    label.draw(edit canvas, cabinet.label_area(placed), title)
    glass.draw(edit canvas, face)
    if has_marks { marks.draw(edit canvas, glass, face, flagged) }
  }

  Preview { image: canvas.image, report: text }
}

// Shows a plan's picture on each of its sets.
import ./cabinet
import ./details
import ./image { Image }
import ./label
import ./marks
import ./plan { Plan }
import ./report
import ./room
import ./television { Percent, Television }
import ./tower
import ./trials { Verdict }
import ./tube { Showing }

// The report has a section for each set, and then one for each part.
pub data Preview { image: Image, heading: Text, sections: List<Text>, part_sections: List<Text> }

pub fn Preview.report(self) -> Text { @heading + @sections.join("") + @part_sections.join("") }

pub fn make(plan: Plan, min_contrast: Percent, longer_side: Int, has_marks: Bool) -> Preview {
  // Neither the image's size, nor the marks, nor any other set has a part in a set's section.
  spec sets = plan.tiers.flat_map(tier => tier)
  claim result.heading == report.heading(plan.picture, plan.blends, min_contrast)
  claim result.sections.size == sets.size
  claim every at, set in sets {
    result.sections[at] == section_for(plan, set, at + 1, min_contrast)
  }

  stacked = tower.stack(plan.tiers)
  var canvas = room.draw(stacked, longer_side)
  cabinet.draw_aerial(edit canvas, stacked.sets[0])
  var sections = List<Text>(), verdicts = List<List<Verdict>>()

  // A face is large, so only one is held at a time.
  for index, placed in stacked.sets {
    invariant sections.size == index
    invariant every at in 0..index {
      sections[at] == section_for(plan, stacked.sets[at].set, at + 1, min_contrast)
    }

    set = placed.set
    Showing { face, seen } = tube.show(plan.picture, set)
    flagged = details.flag(plan.picture, plan.blends, seen, min_contrast)
    title = "{index + 1}. {set.name}"
    sections.push(report.section(title, plan.picture, seen, flagged))

    (glass, raster) = (cabinet.glass_of(placed), face.scan.raster)
    cabinet.draw(edit canvas, placed, raster, face.light.mean())
    label.draw(edit canvas, cabinet.label_area(placed), title)
    glass.draw(edit canvas, face)
    if has_marks { marks.draw(edit canvas, glass, raster, flagged) }

    _ = take face  // Each trial makes a face of its own.
    verdicts.push(trials.judge(plan, set, flagged, min_contrast))
  }

  heading = report.heading(plan.picture, plan.blends, min_contrast)
  Preview { image: canvas.image, heading, sections, part_sections: part_sections(plan, verdicts) }
}

// `verdicts` has a row for each set, and a column for each part.
fn part_sections(plan: Plan, verdicts: [List<Verdict>]) -> List<Text> {
  if plan.parts.is_empty() { return [] }
  checked = details.find_checked(plan.picture, plan.blends)
  sets = plan.tiers.flat_map(tier => tier)
  List.filled_by(plan.parts.size, at => {
    report.part_section(plan.parts[at], checked, sets, verdicts.map(row => row[at]))
  })
}

// What the report has to say of one set. This is for the claim on `make`, which mustn't call it.
fn section_for(plan: Plan, set: Television, number: Int, min_contrast: Percent) -> Text {
  seen = tube.show(plan.picture, set).seen
  flagged = details.flag(plan.picture, plan.blends, seen, min_contrast)
  report.section("{number}. {set.name}", plan.picture, seen, flagged)
}

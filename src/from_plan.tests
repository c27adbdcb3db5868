// Helpers that go from a typed plan to its preview.
import ./cabinet
import ./canvas { Canvas }
import ./geometry { Rect }
import ./plan
import ./preview { Preview }
import ./room
import ./television { Percent }
import ./tower

pub fn preview_of(
  typed: Str,
  min_contrast: Percent,
  pixels: Int = 100,
  has_marks: Bool = true,
) -> Preview {
  preview.make(plan.parse(typed), min_contrast, pixels, has_marks)
}

pub fn report_of(typed: Str, min_contrast: Percent, pixels: Int = 100) -> Text {
  preview_of(typed, min_contrast, pixels).report()
}

pub data Shown { drawn: Canvas, screen: Rect, dot_groups: Int, report: Text }

// Makes the preview of a plan that has one set.
pub fn show_one(typed: Str, pixels: Int) -> Shown {
  one_set = plan.parse(typed)
  stacked = tower.stack(one_set.tiers)
  made = preview.make(one_set, 10, pixels, has_marks: true)
  Shown {
    drawn: Canvas { ..room.draw(stacked, pixels), image: made.image },
    screen: cabinet.glass_of(stacked.sets[0]).area,
    dot_groups: stacked.sets[0].set.dot_groups,
    report: made.report(),
  }
}

// What `show_one` reports for a picture of one color.
pub fn plain_report(width: Int, height: Int, set_name: Str) -> Text {
  """
    The picture is {width} by {height}, with 0 details (neighbors that differ).
    A detail is blurred if its contrast on a set is below 10.

    1. {set_name}: keeps every detail

    """
}

// Close shades above red and an equally bright green, on a set with no smear and no glow.
pub const perfect_set = """
  color a #808080
  color b #888888
  color r #ff0000
  color g #009400
  picture
  aabb
  rrgg

  set Perfect
  dots stripes 60
  sharpness 100
  beam 30
  glow 0
  """

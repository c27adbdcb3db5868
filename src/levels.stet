// Converts between light and a file's sRGB levels, from 0 to 255, by tables. The formulas take
// several times as long.
import colors
import shading

const lights: List<F32> = List.filled_by(256, level => light_at(F64(level)))

// From this much light on, a level rounds up to the next.
const limits: List<F32> = List.filled_by(256, level => light_at(F64(level) + 0.5))

// The steps are so fine that none holds two limits.
const steps = 4096

const step_levels: List<Int> = List.filled_by(steps + 1, step => {
  limits.partition_point(limit => limit <= F32(step) / F32(steps))
})

fn light_at(level: F64) -> F32 { F32(colors.srgb_to_linear(level / 255)) }

pub fn to_light(level: Int) -> F32 { lights[level] }

// Any light above 1 is cut off.
pub fn from_light(light: F32) -> Int {
  shown = shading.saturate(light)
  level = step_levels[(shown * F32(steps)).to_int_clamped(0, steps)]
  if shown < limits[level] { level } else { level + 1 }
}

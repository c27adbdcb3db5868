// Sweeps the three electron beams along each row's signal. Places and lengths here are in pixels
// of the picture, from its top left corner.
import colors { Color }
import shading { Vec2, vec2 }
import ./geometry { round_down, round_up }
import ./levels
import ./signal { Line, blanking, samples_per_pixel }
import ./television { BeamWidth, Misalignment }
import ./window { share_below }

// Each primary has its own gun and its own phosphor. `drift` is its share of the misalignment.
pub table Primary | drift: F32 {
  red             | 1
  green           | 0
  blue            | -1
}

pub data Sweep { lines: List<Line>, beam_width: BeamWidth, misalignment: Misalignment }

// Returns one gun's mean power on a patch of the screen. Over a wide white area, that's 1.
pub fn Sweep.power(self, gun: Primary, center: Vec2, size: Vec2) -> F32 {
  aim = center - vec2(@misalignment.right, @misalignment.down) * gun.drift

  // A tall picture leaves most of the screen beyond the ends of its lines.
  length = F32(@lines[0].size / samples_per_pixel)
  if not (-size.x < aim.x + F32(blanking) < length + size.x) { return 0 }

  reach = 3.5 * spot_radius(@beam_width, 1) + size.y / 2
  var total: F32 = 0
  for row in max(round_up(aim.y - 0.5 - reach), 0)..min(
    round_up(aim.y - 0.5 + reach),
    @lines.size,
  ) {
    brightness = mean_brightness(@lines[row], gun, aim.x, size.x)
    if brightness > 0 {
      distance = aim.y - (F32(row) + 0.5)
      total += brightness * spot_density(distance, size.y, spot_radius(@beam_width, brightness))
    }
  }

  total
}

// The standard deviation of the faintest spot, which is the smallest.
pub fn Sweep.min_spot_radius(self) -> F32 { spot_radius(@beam_width, 0) }

// The spot is a bell curve, and this is its standard deviation. The faintest spot is half as wide
// as the brightest.
fn spot_radius(beam_width: BeamWidth, brightness: F32) -> F32 {
  // A beam's width is measured where the curve is at half of its peak.
  deviations_per_width: F32 = 2.355
  F32(beam_width) / 100 / deviations_per_width * (0.5 + 0.5 * brightness.sqrt())
}

// The curve's mean over a band. Reading it at one point could miss a thin beam altogether.
fn spot_density(distance: F32, band: F32, radius: F32) -> F32 {
  (share_below((distance + band / 2) / radius) - share_below((distance - band / 2) / radius)) / band
}

fn mean_brightness(line: Line, gun: Primary, x: F32, length: F32) -> F32 {
  readings = round_up(length * F32(samples_per_pixel))
  var total: F32 = 0
  for index in 0..readings {
    total += brightness_at(line, gun, x + length * ((F32(index) + 0.5) / F32(readings) - 0.5))
  }

  total / F32(readings)
}

// The gun is off beyond the ends of the line.
fn brightness_at(line: Line, gun: Primary, x: F32) -> F32 {
  place = (x + F32(blanking)) * F32(samples_per_pixel) - 0.5
  before = round_down(place)
  if not (0 <= before < line.size - 1) { return 0 }
  shading.mix(gun.brightness(line[before]), gun.brightness(line[before + 1]), shading.fract(place))
}

fn Primary.brightness(self, drive: Color) -> F32 {
  level = match self {
    :red => drive.red()
    :green => drive.green()
    :blue => drive.blue()
  }

  levels.to_light(level)
}

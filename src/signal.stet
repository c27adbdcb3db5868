// Sends each row of the picture down the cable as a signal, which smears it.
//
// As in a broadcast, brightness and color travel apart, and color gets far less bandwidth. That's
// what makes it bleed past edges that still look sharp.
import colors { Color }
import ./picture { Picture, Pixel }
import ./television { Percent }

pub const samples_per_pixel = 8

// The black that's sent before and after each row, in pixels. The longest smear fades out in it.
pub const blanking = 12

// One row's samples, from left to right, with its blanking.
pub type Line = List<Color>

pub fn transmit(picture: Picture, sharpness: Percent) -> List<Line> {
  claim result.size == picture.rows.size
  claim every y, row in picture.rows { result[y] == transmit_row(row, sharpness) }

  picture.rows.map(row => transmit_row(row, sharpness))
}

// Nothing that's typed in another row can change a row's signal.
pub proof fn smear_never_wraps(a: Picture, b: Picture, y: Size, sharpness: Percent) {
  require y < a.rows.size and y < b.rows.size and a.rows[y] == b.rows[y]

  claim transmit(a, sharpness)[y] == transmit(b, sharpness)[y]
}

// How far a level spreads to each side at a sharpness of 0, in hundredths of a pixel. It trails
// further to the right, which is the way that the beam travels.
data Spread { left: Int, right: Int }

const brightness_spread = Spread { left: 60, right: 85 }
const color_spread = Spread { left: 90, right: 200 }

// Levels are counted in 256ths of a color's byte.
const level_scale = 256

fn transmit_row(row: [Pixel], sharpness: Percent) -> Line {
  // Smear never gives gray a color.
  claim if every pixel in row { is_gray(pixel.color) } {
    every color in result { is_gray(color) }
  }

  samples = sample(row)
  brightness = smear(samples.map(luma), brightness_spread, sharpness)
  red = receive_channel(samples, color => color.red(), brightness, sharpness)
  green = receive_channel(samples, color => color.green(), brightness, sharpness)
  blue = receive_channel(samples, color => color.blue(), brightness, sharpness)
  List.filled_by(samples.size, at => colors.rgb(red[at], green[at], blue[at]))
}

spec fn is_gray(color: Color) -> Bool {
  color.red() == color.green() and color.green() == color.blue()
}

fn sample(row: [Pixel]) -> Line {
  claim if every pixel in row { is_gray(pixel.color) } {
    every color in result { is_gray(color) }
  }

  blank = List.filled(blanking * samples_per_pixel, colors.rgb(0, 0, 0))
  blank + row.flat_map(pixel => List.filled(samples_per_pixel, pixel.color)) + blank
}

// These are the weights of Rec. 601, which add up to `level_scale`.
fn luma(color: Color) -> Int {
  77 * Int(color.red()) + 150 * Int(color.green()) + 29 * Int(color.blue())
}

// A channel travels as its difference from the brightness, and the set adds the two up again.
fn receive_channel(
  samples: [Color],
  channel: fn(Color) -> u8,
  brightness: [Int],
  sharpness: Percent,
) -> List<u8> {
  sent = samples.map(color => Int(channel(color)) * level_scale - luma(color))
  difference = smear(sent, color_spread, sharpness)

  // Near an edge the sum can be out of range, where a gun is simply off or at full power.
  List.filled_by(samples.size, at => {
    u8(((brightness[at] + difference[at] + level_scale / 2) / level_scale).clamp(0, 255))
  })
}

fn smear(take levels: List<Int>, spread: Spread, sharpness: Percent) -> List<Int> {
  claim result.size == (old levels).size
  claim if is_silent(old levels) { is_silent(result) }

  softness = 100 - sharpness
  lag(edit levels, spread.right * samples_per_pixel * softness / 100)
  levels.reverse()
  lag(edit levels, spread.left * samples_per_pixel * softness / 100)
  levels.reverse()
  levels
}

spec fn is_silent(levels: [Int]) -> Bool {
  every level in levels { level == 0 }
}

// A one-pole low-pass filter, whose time constant is in hundredths of a sample.
fn lag(edit levels: [Int], time_constant: Int) {
  claim if is_silent(old levels) { is_silent(levels) }

  var held = 0
  for edit level in levels {
    held = (held * time_constant + level * 100) / (time_constant + 100)
    level = held
  }
}

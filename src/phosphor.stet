// The colored dots on the inside of the glass. They're laid out on a grid of texels, and no texel
// is shared between two dots.
import shading { Rgb, rgb }
import ./beam { Primary }
import ./television { Pattern }

pub const dot_width = 4
pub const dots_per_group = 3
pub const group_width = dots_per_group * dot_width
const slot_height = 12

// Any window that's this tall and a group wide holds the same amount of each phosphor.
pub table repeat_height(pattern: Pattern) -> Int {
  :stripes => 1
  :slots   => slot_height
  :triads  => dot_width
}

// A row of texels repeats after this many.
pub table repeat_width(pattern: Pattern) -> Int {
  :stripes or :triads => group_width
  :slots              => 2 * group_width
}

// Returns none for the black between the dots.
pub fn dot_at(pattern: Pattern, x: Int, y: Int) -> Primary? {
  match pattern {
    :stripes => stripe_at(x)
    :slots => {
      // Every other column of slots is half a slot lower, like bricks on end.
      stagger = x / group_width % 2 * slot_height / 2
      if (y + stagger) % slot_height < slot_height - 2 { stripe_at(x) } else { none }
    }
    :triads => {
      // Every other row is half a group over, so that the three colors meet in triangles.
      shifted = x + y / dot_width % 2 * group_width / 2
      if is_rim(shifted) and is_rim(y) { none } else { column_color(shifted) }
    }
  }
}

fn stripe_at(x: Int) -> Primary? {
  if x % dot_width < dot_width - 1 { column_color(x) } else { none }
}

fn column_color(x: Int) -> Primary { Primary.all[x.floor_mod(group_width) / dot_width] }
fn is_rim(place: Int) -> Bool { place % dot_width == 0 or place % dot_width == dot_width - 1 }

pub spec fn is_own_color(light: Rgb, dot: Primary?) -> Bool {
  (light.r == 0 or dot == :red)
    and (light.g == 0 or dot == :green)
    and (light.b == 0 or dot == :blue)
}

// Lights each dot in row `y` of the texels, by the power of its own gun there.
pub fn light_row(
  pattern: Pattern,
  width: Int,
  y: Int,
  power: pure fn(Primary, Int) -> F32,
) -> List<Rgb> {
  // A set makes up for what its mask blocks, so that all patterns are equally bright from afar.
  gain = 1 / coverage(pattern)
  List.filled_by(width, x => {
    dot = dot_at(pattern, x, y) else return shading.black
    emit(dot, gain * power(dot, x))
  })
}

fn emit(dot: Primary, amount: F32) -> Rgb {
  match dot {
    :red => rgb(amount, 0, 0)
    :green => rgb(0, amount, 0)
    :blue => rgb(0, 0, amount)
  }
}

// The share of the screen that each of the three phosphors covers.
fn coverage(pattern: Pattern) -> F32 {
  var texels = 0
  for y in 0..repeat_height(pattern) {
    for x in 0..group_width {
      if dot_at(pattern, x, y) == :green { texels += 1 }
    }
  }

  F32(texels) / F32(group_width * repeat_height(pattern))
}

// Fades crowded marks to a diagonal hatch, so that the picture shows through them.
//
// A pixel's *ink* is how far the marks move its red, its green and its blue in the file, up or
// down, out of 255. Lengths are in pixels of the image.
import parallel
import shading { Rgb, Vec2 }
import ./geometry { round_down }
import ./image { Image, strongest }
import ./levels
import ./window

// No square of `min_side` or more may have more ink than this on average.
const most_ink: F32 = 50

// The mean ink that a crowd is faded to. It's about what `limit_squares` allows a wide one.
const crowd_ink: F32 = 27

// However small the screen is, a lone mark has this many pixels to share its ink among.
const lone_mark_area: F32 = 64

// The smallest square is at most this many tiles across. `limit_squares` pads a square by up to two
// tiles, so with fewer it would fade marks more than it has to. With more it would take longer, and
// the hatch would be harder to see.
const tiles_per_square = 7

const hatch_spacing = 4  // In tiles.

// The hatch's lines keep this many times a crowd's mean strength. That leaves half of the mean for
// the tiles between them, so the lines stand out, and the marks between them still show.
const hatch_gain: F32 = 2.5

// Ink is added up, and marks are faded, in square tiles of pixels.
type Tiles { side: Int, ink: Image }

// For each tile, the share of its ink that's kept.
type Strengths = List<List<F32>>

// `clean` is `marked` without its marks. They show a screen of this size.
pub fn fade(edit marked: Image, clean: Image, screen_size: Vec2, min_side: Int) {
  side = min_side.ceil_div(tiles_per_square)
  darken_merged(edit marked, clean, side)
  tiles = Tiles { side, ink: mean_ink(marked, clean, side) }
  var strengths = tiles.fade_crowds(screen_size, min_side)
  tiles.limit_squares(edit strengths, min_side)
  marked.rows.parallel_each((y, edit row) => {
    for x, edit light in row {
      (under, strength) = (clean.rows[y][x], strengths[y / side][x / side])
      if strength < 1 and light != under { light = faded(light, under, strength) }
    }
  })
}

// Dashes that run together cover each other's black rims, and white alone doesn't show on a pale
// picture. So midway between the hatch's lines they turn black, where they cover all the tiles
// around.
fn darken_merged(edit marked: Image, clean: Image, side: Int) {
  dark_tiles = parallel.filled_by(marked.height().ceil_div(side), y => {
    List.filled_by(marked.width().ceil_div(side), x => {
      (x + y) % hatch_spacing == hatch_spacing / 2
        and is_covered(marked, clean, (x - 1) * side, (y - 1) * side, 3 * side)
    })
  })

  marked.rows.parallel_each((y, edit row) => {
    for tile, is_dark in dark_tiles[y / side] {
      if not is_dark { continue }
      for x in tile * side..(tile + 1) * side { row[x] = shading.black }
    }
  })
}

// The marks touch every pixel of this square.
fn is_covered(marked: Image, clean: Image, left: Int, top: Int, side: Int) -> Bool {
  if not (0 <= left <= marked.width() - side and 0 <= top <= marked.height() - side) {
    return false
  }

  for y in top..top + side {
    for x in left..left + side {
      if marked.rows[y][x] == clean.rows[y][x] { return false }
    }
  }

  true
}

fn mean_ink(marked: Image, clean: Image, side: Int) -> Image {
  rows = parallel.filled_by(marked.height().ceil_div(side), band => {
    var means = List.filled(marked.width().ceil_div(side), shading.black)
    for y in band * side..min((band + 1) * side, marked.height()) {
      for x, light in marked.rows[y] {
        under = clean.rows[y][x]
        if light == under { continue }
        means[x / side] += (levels_of(light) - levels_of(under)).map(F32.abs) / F32(side * side)
      }
    }

    means
  })

  Image { rows }
}

// Fades each tile by the ink that's close around it, so a crowd fades and a mark near it doesn't.
fn Tiles.fade_crowds(self, screen_size: Vec2, min_side: Int) -> Strengths {
  span = F32(min_side)
  on_screen = max(min(span, screen_size.x) * min(span, screen_size.y), lone_mark_area)
  count = span / F32(@side)
  allowed = crowd_ink * on_screen / (span * span)
  var strengths = strengths_for(@ink, offset: (1 - count) / 2, count: count, allowed: allowed)
  strengths.parallel_each((y, edit row) => {
    for x, edit strength in row { strength = hatched(strength, x, y) }
  })

  strengths
}

// An even fade would look like a paler color. So the tiles on the hatch's lines keep more than the
// mean strength, and those between them make up for it.
fn hatched(mean: F32, x: Int, y: Int) -> F32 {
  on_line = min(hatch_gain * mean, 1)
  if (x + y) % hatch_spacing == 0 { return on_line }
  mean - (on_line - mean) / F32(hatch_spacing - 1)
}

// Fades whatever more it takes to keep every square within `most_ink`. A square lies in a block of
// tiles that's less than two tiles wider, so each block gets the allowance of the smallest such
// square. A square of twice `min_side` or more can be cut into smaller ones.
fn Tiles.limit_squares(self, edit strengths: Strengths, min_side: Int) {
  ink = Image.filled_by(@ink.width(), @ink.height(), (x, y) => @ink.rows[y][x] * strengths[y][x])
  var limits = List.filled(ink.height(), List.filled(ink.width(), F32(1)))
  for count in min_side.ceil_div(@side) + 1..=(2 * min_side).ceil_div(@side) + 1 {
    square = max(min_side, (count - 2) * @side)
    allowed = most_ink * (F32(square) / F32(count * @side)).powi(2)
    blocks = strengths_for(ink, offset: 0, count: F32(count), allowed: allowed)
    limits.parallel_each(
      (y, edit row) => limit_row(edit row, blocks[..y + 1].last_items(count), count)
    )
  }

  for y, edit row in strengths {
    for x, edit strength in row { strength *= limits[y][x] }
  }
}

// Lowers each tile of a row to the weakest block that it's in, given the blocks that reach the row.
fn limit_row(edit limits: [F32], blocks: [List<F32>], count: Size) {
  var weakest = List.filled(limits.size, F32(1))
  for row in blocks {
    for left, strength in row { weakest[left] = min(weakest[left], strength) }
  }

  for x, edit limit in limits {
    for strength in weakest[..x + 1].last_items(count) { limit = min(limit, strength) }
  }
}

// For each tile, what would bring the mean ink of its block down to `allowed`. The block is `count`
// tiles each way, and starts `offset` tiles right of it and below it.
fn strengths_for(ink: Image, offset: F32, count: F32, allowed: F32) -> Strengths {
  columns = List.filled_by(ink.width(), x => window.box(F32(x) + offset, count))
  parallel.filled_by(ink.height(), y => {
    means = window.weighted_means(ink, columns, window.box(F32(y) + offset, count))
    means.map(mean => allowed / max(allowed, strongest(mean)))
  })
}

// This rounds toward `under`, so that rounding adds no ink.
fn faded(light: Rgb, under: Rgb, strength: F32) -> Rgb {
  start = levels_of(under)
  moved = start + ((levels_of(light) - start) * strength).map(F32.trunc)
  moved.map(level => levels.to_light(round_down(level)))
}

fn levels_of(light: Rgb) -> Rgb { light.map(part => F32(levels.from_light(part))) }

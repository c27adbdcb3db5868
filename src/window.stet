// Weighted means of an image's light. The weights are worked out for each axis apart.
//
// Lengths are in *cells* of that image, which may be texels, strips, grains or tiles.
import shading { Rgb }
import ./geometry { round_down, round_up }
import ./image { Image }

// How much each cell from `first` on counts toward one mean, along one axis.
pub type Window { first: Int, weights: List<F32> }

// Weighs a span evenly. With a `repeat`, it's the mean of that many such spans, a cell apart and
// centered on this one. That evens out any pattern that repeats after so many cells, wherever the
// span falls on it.
pub fn box(start: F32, length: F32, repeat: Int = 1) -> Window {
  span = max(length, 1)  // An image holds nothing finer than a cell.
  from = start + (length - span - F32(repeat - 1)) / 2
  first = round_down(from)
  covered = round_up(from + span) - first
  var weights = List.filled(covered + repeat - 1, F32(0))
  for at in 0..covered {
    share = geometry.overlap(first + at, from, from + span) / span / F32(repeat)
    for shift in 0..repeat { weights[at + shift] += share }
  }

  Window { first, weights }
}

// A bell curve is cut off this many standard deviations from its center.
pub const bell_reach: F32 = 4

// A bell curve, whose standard deviation is `radius`.
pub fn bell(center: F32, radius: F32) -> Window {
  first = round_down(center - bell_reach * radius)
  weights = List.filled_by(round_up(center + bell_reach * radius) - first, at => {
    from = F32(first + at) - center
    share_below((from + 1) / radius) - share_below(from / radius)
  })

  Window { first, weights }
}

// How much of a bell curve lies below a place.
pub fn share_below(deviations: F32) -> F32 {
  F32(0.5 + 0.5 * (F64(deviations) / F64(2).sqrt()).erf())
}

// For one of a line of samples that are `spacing` apart. It keeps the detail that they can hold,
// and takes out finer patterns, which would beat against them.
pub fn cubic(center: F32, spacing: F32) -> Window {
  require spacing >= 1

  first = round_up(center - 0.5 - 2 * spacing)
  count = round_up(center - 0.5 + 2 * spacing) - first
  (start, step) = ((F32(first) + 0.5 - center) / spacing, 1 / spacing)
  var weights = List.filled_by(count, at => cubic_weight((start + F32(at) * step).abs()))
  scale = 1 / weights.sum()
  for edit weight in weights { weight *= scale }
  Window { first, weights }
}

// Keys's curve, with a = -0.6. It dips below 0 between 1 and 2, which keeps edges sharp. A deeper
// dip would tint small dots, because a file can't hold the overshoot beside them.
fn cubic_weight(x: F32) -> F32 {
  if x < 1 { (1.4 * x - 2.4) * x * x + 1 } else { -0.6 * (x - 1) * (x - 2) * (x - 2) }
}

// There's no light beyond the edges of the image.
pub fn weighted_mean(source: Image, across: Window, down: Window) -> Rgb {
  var total = shading.black
  for y in max(down.first, 0)..min(down.end(), source.height()) {
    (row, row_weight) = (source.rows[y][..], down.weights[y - down.first])
    for x in max(across.first, 0)..min(across.end(), row.size) {
      total += row[x] * (across.weights[x - across.first] * row_weight)
    }
  }

  total
}

// The weighted means for a row of windows. They share the sums down each column, which is faster,
// and keeps an F32 total from losing count over millions of cells.
pub fn weighted_means(source: Image, columns: [Window], down: Window) -> List<Rgb> {
  means_along(merge_rows(source, down), columns)
}

// The weighted mean of one line's cells, for each window. There's no light beyond its ends.
pub fn means_along(line: [Rgb], columns: [Window]) -> List<Rgb> {
  columns.map(across => {
    var total = shading.black
    for x in max(across.first, 0)..min(across.end(), line.size) {
      total += line[x] * across.weights[x - across.first]
    }

    total
  })
}

// The weighted mean of each column.
pub fn merge_rows(source: Image, down: Window) -> List<Rgb> {
  var line = List.filled(source.width(), shading.black)
  for y in max(down.first, 0)..min(down.end(), source.height()) {
    weight = down.weights[y - down.first]
    for x, light in source.rows[y] { line[x] += light * weight }
  }

  line
}

fn Window.end(self) -> Int { @first + @weights.size }

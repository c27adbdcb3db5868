// Weighted means of an image's light. The weights are worked out for each axis apart.
import shading { Rgb }
import ./image { Image, round_down, round_up }

// How much each texel from `first` on counts toward one mean, along one axis.
pub type Window { first: Int, weights: List<F32> }

// Weighs a span evenly, and slides it over one repeat of the dot pattern. An evenly lit area then
// looks even, however the span falls on the dots.
pub fn box(start: F32, length: F32, repeat: Int) -> Window {
  span = max(length, 1)  // Nothing finer than a texel is on the face.
  from = start + (length - span - F32(repeat - 1)) / 2
  first = round_down(from)
  covered = round_up(from + span) - first
  var weights = List.filled(covered + repeat - 1, F32(0))
  for at in 0..covered {
    share = image.overlap(first + at, from, from + span) / span / F32(repeat)
    for shift in 0..repeat { weights[at + shift] += share }
  }

  Window { first, weights }
}

// There's no light beyond the edges of the image.
pub fn weighted_mean(source: Image, across: Window, down: Window) -> Rgb {
  var total = shading.black
  for y in max(down.first, 0)..min(down.end(), source.height()) {
    (row, row_weight) = (source.rows[y][..], down.weights[y - down.first])
    for x in max(across.first, 0)..min(across.end(), row.size) {
      total += row[x] * (across.weights[x - across.first] * row_weight)
    }
  }

  total
}

fn Window.end(self) -> Int { @first + @weights.size }

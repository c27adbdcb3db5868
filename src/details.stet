// Finds the details that a set blurs together.
import colors { Color }
import ./picture { Cell, Picture }
import ./television { Percent }

// Each pair of neighbors is named once, from its left or upper pixel.
pub type Side = right | below
pub data Edge { cell: Cell, side: Side }

pub fn Edge.neighbor(self) -> Cell {
  match @side {
    :right => Cell { column: @cell.column + 1, row: @cell.row }
    :below => Cell { column: @cell.column, row: @cell.row + 1 }
  }
}

// The distance between two sRGB colors, rounded down, where black to white is 100. The channels are
// weighted roughly as the eye weighs them.
pub fn contrast(a: Color, b: Color) -> Int {
  claim if a == b { result == 0 }
  claim 0 <= result <= 100 and are_apart_by(a, b, result) and not are_apart_by(a, b, result + 1)

  red = Int(a.red()) - Int(b.red())
  green = Int(a.green()) - Int(b.green())
  blue = Int(a.blue()) - Int(b.blue())
  ((3000 * red * red + 6000 * green * green + 1000 * blue * blue) / (255 * 255)).isqrt()
}

// √(0.3 Δr² + 0.6 Δg² + 0.1 Δb²) is at least this percentage of 255.
spec fn are_apart_by(a: Color, b: Color, percent: Int) -> Bool {
  red = Int(a.red()) - Int(b.red())
  green = Int(a.green()) - Int(b.green())
  blue = Int(a.blue()) - Int(b.blue())
  tenths = 3 * red * red + 6 * green * green + blue * blue
  tenths * 100 * 100 >= 10 * 255 * 255 * percent * percent
}

// `seen` has a color for each pixel, row by row.
pub fn Edge.contrast_in(self, seen: [List<Color>]) -> Int {
  neighbor = @neighbor()
  contrast(seen[@cell.row][@cell.column], seen[neighbor.row][neighbor.column])
}

// The edge lies between two pixels of the picture that were typed in different colors.
pub spec fn is_detail(picture: Picture, edge: Edge) -> Bool {
  (x, y) = (edge.cell.column, edge.cell.row)
  (next_x, next_y) = if edge.side == :right { (x + 1, y) } else { (x, y + 1) }
  0 <= x
    and next_x < picture.rows[0].size
    and 0 <= y
    and next_y < picture.rows.size
    and picture.rows[y][x].color != picture.rows[next_y][next_x].color
}

// Lists the picture's details in reading order.
pub fn find(picture: Picture) -> List<Edge> {
  claim every edge: Edge { result.has(edge) == is_detail(picture, edge) }
  claim has_no_repeats(result)

  var edges = List<Edge>()
  for row in 0..picture.height() {
    for column in 0..picture.width() {
      invariant every edge: Edge {
        edges.has(edge) == (is_detail(picture, edge) and comes_before(edge.cell, column, row))
      }

      invariant has_no_repeats(edges)

      cell = Cell { column, row }
      right = Edge { cell, side: :right }
      below = Edge { cell, side: :below }
      if column + 1 < picture.width() and differs(picture, right) { edges.push(right) }
      if row + 1 < picture.height() and differs(picture, below) { edges.push(below) }
    }
  }

  edges
}

spec fn has_no_repeats(edges: [Edge]) -> Bool {
  every edge: Edge { edges.count(other => other == edge) <= 1 }
}

spec fn comes_before(cell: Cell, column: Int, row: Int) -> Bool {
  cell.row < row or (cell.row == row and cell.column < column)
}

fn differs(picture: Picture, edge: Edge) -> Bool {
  picture.at(edge.cell).color != picture.at(edge.neighbor()).color
}

// For each letter, the numbers of the plan's `blend` lines that name it.
pub type Blends = Map<Char, Set<Int>>

// The edge is a detail, and no one `blend` line has both its letters.
pub spec fn is_checked(picture: Picture, blends: Blends, edge: Edge) -> Bool {
  (x, y) = (edge.cell.column, edge.cell.row)
  (next_x, next_y) = if edge.side == :right { (x + 1, y) } else { (x, y + 1) }
  is_detail(picture, edge)
    and not share_a_line(blends, picture.rows[y][x].letter, picture.rows[next_y][next_x].letter)
}

spec fn share_a_line(blends: Blends, a: Char, b: Char) -> Bool {
  blends.get(a) is some(lines)
    and blends.get(b) is some(others)
    and any line in lines { others.has(line) }
}

// Lists the details that aren't left to blend, in reading order.
pub fn find_checked(picture: Picture, blends: Blends) -> List<Edge> {
  claim every edge: Edge { result.has(edge) == is_checked(picture, blends, edge) }
  claim has_no_repeats(result)

  var edges = find(picture)
  if not blends.is_empty() {
    edges.retain(edge => not is_left_to_blend(picture, blends, edge))
  }

  edges
}

fn is_left_to_blend(picture: Picture, blends: Blends, edge: Edge) -> Bool {
  lines = blends.get(picture.at(edge.cell).letter) else return false
  others = blends.get(picture.at(edge.neighbor()).letter) else return false
  lines.has_any(others)
}

// Lists the checked details whose contrast, in the colors that are `seen`, is below the chosen one.
pub fn flag(
  picture: Picture,
  blends: Blends,
  seen: [List<Color>],
  min_contrast: Percent,
) -> List<Edge> {
  claim every edge: Edge {
    result.has(edge)
      == (is_checked(picture, blends, edge) and edge.contrast_in(seen) < min_contrast)
  }

  // A detail that has vanished altogether is never missed, unless it's meant to blend.
  claim every edge: Edge {
    if is_checked(picture, blends, edge) and min_contrast > 0 and has_vanished(edge, seen) {
      result.has(edge)
    }
  }

  // The same rule in terms of the formula, with none of the helpers that the code uses.
  claim every edge: Edge {
    if is_checked(picture, blends, edge) {
      result.has(edge) != stands_out(edge, seen, min_contrast)
    }
  }

  // The report counts these, so none may be listed twice.
  claim has_no_repeats(result)

  find_checked(picture, blends).filter(edge => is_blurred(edge, seen, min_contrast))
}

fn is_blurred(edge: Edge, seen: [List<Color>], min_contrast: Percent) -> Bool {
  claim result != stands_out(edge, seen, min_contrast)

  edge.contrast_in(seen) < min_contrast
}

spec fn has_vanished(edge: Edge, seen: [List<Color>]) -> Bool {
  seen[edge.cell.row][edge.cell.column] == seen[edge.neighbor().row][edge.neighbor().column]
}

spec fn stands_out(edge: Edge, seen: [List<Color>], percent: Int) -> Bool {
  (x, y) = (edge.cell.column, edge.cell.row)
  (next_x, next_y) = if edge.side == :right { (x + 1, y) } else { (x, y + 1) }
  are_apart_by(seen[y][x], seen[next_y][next_x], percent)
}

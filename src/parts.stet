// The parts of the picture that the artist wants to keep.
import ./details { Edge }
import ./picture { Cell, Picture }

// Rows or columns as they're typed: counted from 1, and including both ends.
pub data Span { first: Int, last: Int } where 1 <= first <= last

pub data Part { name: Text, rows: Span, columns: Span }

pub fn Part.fits(self, picture: Picture) -> Bool {
  @rows.last <= picture.height() and @columns.last <= picture.width()
}

// At least one of the edge's two pixels is inside the part.
pub fn Part.touches(self, edge: Edge) -> Bool {
  claim result == @overlaps(edge)

  @holds(edge.cell) or @holds(edge.neighbor())
}

// The same rule another way: the two pixels form a rectangle, which overlaps the part's.
spec fn Part.overlaps(self, edge: Edge) -> Bool {
  (top, left) = (edge.cell.row + 1, edge.cell.column + 1)
  (bottom, right) = if edge.side == :right { (top, left + 1) } else { (top + 1, left) }
  top <= @rows.last and @rows.first <= bottom and left <= @columns.last and @columns.first <= right
}

pub fn Part.count_in(self, edges: [Edge]) -> Int { edges.count(edge => @touches(edge)) }

fn Part.holds(self, cell: Cell) -> Bool { @rows.holds(cell.row) and @columns.holds(cell.column) }

// `index` counts from 0.
fn Span.holds(self, index: Int) -> Bool { @first - 1 <= index < @last }

// Draws the box around a screen.
import shading { srgb, vec2 }
import ./canvas { Canvas }
import ./glass { Glass }
import ./image { Rect }
import ./room
import ./tower { Placed }

// A part of a cabinet, from its top left corner, in units of which it's 16 high.
fn part(placed: Placed, x: F32, y: F32, width: F32, height: F32) -> Rect {
  unit = F32(placed.set.diagonal)
  size = vec2(width, height) * unit
  Rect { center: room.outline(placed.block).top_left() + vec2(x, y) * unit + size / 2, size }
}

pub fn glass_of(placed: Placed) -> Glass {
  Glass { area: part(placed, 1.5, 1.4, 16, 12), curve: placed.set.curve }
}

pub fn draw(edit target: Canvas, placed: Placed) {
  target.fill(room.outline(placed.block), F32(placed.set.diagonal) / 2, srgb(0x303034))
}

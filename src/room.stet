// The dark gallery around the sets, and the timber that holds them up.
import shading { Rgb, Vec2, exp, noise, rgb, smoothstep, srgb, vec2 }
import ./canvas { Canvas }
import ./geometry { Rect, point }
import ./tower { Block, Tower }

pub fn outline(block: Block) -> Rect {
  size = point(block.width, block.height)
  Rect { center: point(block.left, block.top) + size / 2, size }
}

// Draws everything but the sets, on a canvas with this many pixels on its longer side.
pub fn draw(tower: Tower, longer_side: Int) -> Canvas {
  floor = F32(tower.height)
  margin = F32(tower.boards[0].top) * 0.22
  bounds = Rect { center: vec2(0, floor / 2), size: point(tower.width, tower.height) }

  // There's a second margin at the top, for the aerial.
  view = Rect {
    center: bounds.center - vec2(0, margin / 2),
    size: bounds.size + vec2(2, 3) * margin,
  }

  var target = Canvas(view, longer_side)
  target.paint(view, (place, _) => {
    offset = place - bounds.center
    spill = exp(-8 * vec2(offset.x / view.size.x, offset.y / view.size.y).length_squared())
    surface = if place.y < floor { rgb(0.014, 0.017, 0.028) } else { rgb(0.03, 0.027, 0.028) }
    surface * (0.1 + spill)
  })

  for crate in tower.crates { draw_crate(edit target, outline(crate)) }
  for board in tower.boards {
    target.fill_with(outline(board), 2, (place, _) => wood_grain(srgb(0x6b5438), place))
  }

  target
}

fn draw_crate(edit target: Canvas, area: Rect) {
  target.fill_with(area, 1, (place, depth) => {
    is_frame = depth < 12
    slat = 0.15 + 0.4 * smoothstep(0, 4, shading.modulo(place.y - area.top_left().y - 12, 26))
    wood_grain(srgb(0x54432e), place) * if is_frame { 1 } else { slat }
  })
}

pub fn wood_grain(color: Rgb, place: Vec2) -> Rgb {
  wander = 6 * noise(place / 70)
  color * (0.65 + 0.6 * noise(vec2(place.x / 90, (place.y + wander) / 1.6)))
}

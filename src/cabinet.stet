// Draws the box around a screen.
import shading { Rgb, Vec2, exp, gray, smoothstep, srgb, vec2 }
import ./canvas { Canvas, coverage }
import ./geometry { Rect }
import ./glass { Glass }
import ./raster { Raster }
import ./room
import ./television { Cabinet }
import ./tower { Placed }

// A part of a cabinet, from its top left corner, in units of which it's 16 high.
fn part(placed: Placed, x: F32, y: F32, width: F32, height: F32) -> Rect {
  unit = F32(placed.set.diagonal)
  size = vec2(width, height) * unit
  Rect { center: room.outline(placed.block).top_left() + vec2(x, y) * unit + size / 2, size }
}

pub fn glass_of(placed: Placed) -> Glass {
  Glass { area: part(placed, 1.5, 1.4, 16, 12), curve: placed.set.curve }
}

pub fn label_area(placed: Placed) -> Rect { part(placed, 1.2, 14.35, 13, 1.15) }

// The colors are as they look in a dim room.
table paint_of(cabinet: Cabinet) -> u32 {
  :wood   => 0x54341e
  :black  => 0x222226
  :silver => 0x56595e
  :cream  => 0x766e5a
  :red    => 0x7c241c
}

table corner_radius(cabinet: Cabinet) -> F32 {
  :wood or :black => 0.25
  :silver         => 0.5
  :cream or :red  => 1.2
}

// The screen's mean light falls on the frame around it.
pub fn draw(edit target: Canvas, placed: Placed, raster: Raster, screen_light: Rgb) {
  draw_body(edit target, placed)
  draw_bezel(edit target, placed, raster, screen_light)
  if placed.set.cabinet.has_dials {
    draw_panel(edit target, placed)
  } else {
    draw_buttons(edit target, placed)
  }
}

fn draw_body(edit target: Canvas, placed: Placed) {
  (body, unit, cabinet) = (room.outline(placed.block), F32(placed.set.diagonal), placed.set.cabinet)
  paint = srgb(paint_of(cabinet))
  target.fill_with(body, corner_radius(cabinet) * unit, (place, depth) => {
    surface = if cabinet == :wood { room.wood_grain(paint, place) } else { paint }
    bevel = 1 - smoothstep(0.1 * unit, 0.35 * unit, depth)
    surface * (1 + (0.25 + 0.6 * bevel) * height_in(body, place) - 0.1 * bevel)
  })
}

// Runs from 1 at the top of an area to -1 at its bottom. The room is lit from above.
fn height_in(area: Rect, place: Vec2) -> F32 { (area.center.y - place.y) * 2 / area.size.y }

fn draw_bezel(edit target: Canvas, placed: Placed, raster: Raster, screen_light: Rgb) {
  (unit, glass, pixel_size) = (F32(placed.set.diagonal), glass_of(placed), target.pixel_size)
  bezel = part(placed, 0.9, 0.8, 17.2, 13.2)
  target.fill_with(bezel, 0.8 * unit, (place, depth) => {
    spill = screen_light * 0.14 * exp(-glass.depth(raster, place).abs() * 2.5 / unit)
    recess = gray(0.007 - 0.004 * height_in(bezel, place)) + spill
    gray(0.11).mix(recess, coverage(depth - 0.08 * unit, pixel_size))
  })
}

fn draw_panel(edit target: Canvas, placed: Placed) {
  unit = F32(placed.set.diagonal)
  target.fill(part(placed, 18.6, 0.8, 3.6, 13.2), 0.4 * unit, gray(0.022))

  // The angles only have to differ from set to set.
  draw_dial(edit target, part(placed, 19.2, 1.5, 2.4, 2.4), F32(placed.set.sharpness))
  draw_dial(edit target, part(placed, 19.55, 4.9, 1.7, 1.7), F32(placed.set.beam_width))
  for slot in 0..10 {
    target.fill(part(placed, 19.1, 7.7 + 0.6 * F32(slot), 2.6, 0.28), 0.14 * unit, gray(0.002))
  }
}

fn draw_dial(edit target: Canvas, area: Rect, angle: F32) {
  (center, radius) = (area.center, area.size.x / 2)
  for tick in 0..12 {
    outward = shading.direction(F32(tick * 30).to_radians()) * radius
    target.stroke(center + outward * 1.13, center + outward * 1.25, radius / 35, gray(0.2))
  }

  target.fill_with(area, radius, (place, depth) => {
    gray(0.16 - 0.12 * smoothstep(0.1, 0.2, depth / radius)) * (1 + 0.6 * height_in(area, place))
  })

  grip = shading.direction(angle) * radius * 0.68
  target.stroke(center - grip, center + grip, radius / 7, gray(0.24))
}

fn draw_buttons(edit target: Canvas, placed: Placed) {
  unit = F32(placed.set.diagonal)
  for button in 0..3 {
    target.fill(part(placed, 14.6 + 0.95 * F32(button), 14.7, 0.7, 0.45), 0.1 * unit, gray(0.004))
  }

  target.fill(part(placed, 17.6, 14.77, 0.3, 0.3), 0.15 * unit, srgb(0x50ff70))
}

// This stands above the set, so it's only for one in the top tier.
pub fn draw_aerial(edit target: Canvas, placed: Placed) {
  unit = F32(placed.set.diagonal)
  base = part(placed, 10, -0.7, 2.4, 0.7)
  for reach in [vec2(-5, -4.2), vec2(3.4, -5.2)] {
    tip = base.center + reach * unit
    target.stroke(base.center, tip, 0.06 * unit, gray(0.2))
    target.stroke(tip, tip, 0.15 * unit, gray(0.3))
  }

  target.fill(base, 0.3 * unit, gray(0.05))
}

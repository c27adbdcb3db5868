// Places and rectangles, and how they fall on a grid of pixels.
import shading { Vec2, vec2 }

pub data Rect { center: Vec2, size: Vec2 }

pub fn Rect.top_left(self) -> Vec2 { @center - @size / 2 }
pub fn Rect.bottom_right(self) -> Vec2 { @center + @size / 2 }

pub fn point(x: Int, y: Int) -> Vec2 { vec2(F32(x), F32(y)) }

// The pixel (x, y) reaches from the point (x, y) to the point (x + 1, y + 1).
pub fn center_of(x: Int, y: Int) -> Vec2 { point(x, y) + vec2(0.5, 0.5) }

pub fn round_down(x: F32) -> Int { x.floor().to_int() else panic("a coordinate isn't finite") }
pub fn round_up(x: F32) -> Int { -round_down(-x) }

// How much of a pixel lies in a span that touches it.
pub fn overlap(pixel: Int, from: F32, to: F32) -> F32 {
  min(F32(pixel + 1), to) - max(F32(pixel), from)
}

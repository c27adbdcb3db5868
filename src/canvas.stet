// Paints smooth-edged shapes on an image, in the tower's units and not in pixels.
import shading { Rgb, Vec2, saturate, vec2 }
import ./geometry { Rect, center_of, point, round_down, round_up }
import ./image { Image }

pub data Canvas { image: Image, top_left: Vec2, pixel_size: F32 }

// A black canvas that shows `view`, with this many pixels on its longer side.
pub fn Canvas.new(view: Rect, longer_side: Int) -> Canvas {
  pixel_size = max(view.size.x, view.size.y) / F32(longer_side)
  width = max(round_down(view.size.x / pixel_size + 0.5), 1)
  height = max(round_down(view.size.y / pixel_size + 0.5), 1)
  blank = Image.filled_by(width, height, (_, _) => shading.black)
  Canvas { top_left: view.center - blank.size() * pixel_size / 2, image: blank, pixel_size }
}

// Repaints each pixel that touches the area. `shade` gets its place and its present color.
pub fn Canvas.paint(edit self, area: Rect, shade: pure fn(Vec2, Rgb) -> Rgb) {
  (origin, pixel_size) = (@top_left, @pixel_size)
  ((left, right), (top, bottom)) = @pixels_of(area)
  @image.rows[top..bottom].parallel_chunks(16, (first, edit rows) => {
    for y, edit row in rows {
      for x in left..right {
        row[x] = shade(origin + center_of(x, top + first + y) * pixel_size, row[x])
      }
    }
  })
}

// Paints a new canvas on the same grid, with the pixels that touch the area and `border` more all
// round.
pub fn Canvas.sample(self, area: Rect, border: Size, shade: pure fn(Vec2) -> Rgb) -> Canvas {
  ((left, top), (right, bottom)) = (@pixel_at(area.top_left()), @pixel_at(area.bottom_right()))
  top_left = @top_left + point(left - border, top - border) * @pixel_size
  (width, height) = (right - left + 1 + 2 * border, bottom - top + 1 + 2 * border)
  painted =
    Image.filled_by(width, height, (x, y) => shade(top_left + center_of(x, y) * @pixel_size))
  Canvas { image: painted, top_left, pixel_size: @pixel_size }
}

// The column and the row that a place is in.
pub fn Canvas.pixel_at(self, place: Vec2) -> (Int, Int) {
  pixel = (place - @top_left) / @pixel_size
  (round_down(pixel.x), round_down(pixel.y))
}

// Copies the pixels that touch an area.
pub fn Canvas.crop(self, area: Rect) -> Image {
  ((left, right), (top, bottom)) = @pixels_of(area)
  Image.filled_by(right - left, bottom - top, (x, y) => @image.rows[top + y][left + x])
}

// Puts back pixels that were cropped from this area.
pub fn Canvas.paste(edit self, area: Rect, cropped: Image) {
  ((left, _), (top, bottom)) = @pixels_of(area)
  @image.rows[top..bottom].parallel_each((y, edit row) => {
    for x, light in cropped.rows[y] { row[left + x] = light }
  })
}

// The columns and the rows that touch an area.
fn Canvas.pixels_of(self, area: Rect) -> ((Int, Int), (Int, Int)) {
  from = (area.top_left() - @top_left) / @pixel_size
  to = (area.bottom_right() - @top_left) / @pixel_size
  (visible_span(from.x, to.x, @image.width()), visible_span(from.y, to.y, @image.height()))
}

fn visible_span(from: F32, to: F32, size: Size) -> (Int, Int) {
  (round_down(from).clamp(0, size), round_up(to).clamp(0, size))
}

// Fills a rectangle with round corners. `shade` gets a place and its depth inside the outline.
pub fn Canvas.fill_with(edit self, area: Rect, radius: F32, shade: pure fn(Vec2, F32) -> Rgb) {
  pixel_size = @pixel_size
  @paint(area, (place, under) => {
    depth = depth_inside(area, radius, place)
    under.mix(shade(place, depth), coverage(depth, pixel_size))
  })
}

pub fn Canvas.fill(edit self, area: Rect, radius: F32, color: Rgb) {
  @fill_with(area, radius, (_, _) => color)
}

// Draws a line with round ends.
pub fn Canvas.stroke(edit self, from: Vec2, to: Vec2, radius: F32, color: Rgb) {
  (path, pixel_size) = (to - from, @pixel_size)
  area = Rect { center: (from + to) / 2, size: path.map(F32.abs) + vec2(radius, radius) * 2 }
  @paint(area, (place, under) => {
    along = if from == to { 0 } else { saturate((place - from).dot(path) / path.length_squared()) }
    under.mix(color, coverage(radius - (place - from - path * along).length(), pixel_size))
  })
}

// How far a place is inside a rectangle with round corners. It's negative outside.
pub fn depth_inside(area: Rect, radius: F32, place: Vec2) -> F32 {
  past = (place - area.center).map(F32.abs) - area.size / 2 + vec2(radius, radius)
  radius - past.map(length => max(length, 0)).length() - min(max(past.x, past.y), 0)
}

// How much of a pixel a shape covers, if the pixel's center is at this depth in it.
pub fn coverage(depth: F32, pixel_size: F32) -> F32 { saturate(0.5 + depth / pixel_size) }

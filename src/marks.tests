import shading { Rgb, gray, rgb }
import ./face { Face }
import ./from_plan { preview_of, show_one }
import ./geometry { Rect, center_of, round_down }
import ./image { Image }
import ./picture { Cell }
import ./samples { AnyPicture }
import ./television { Fill, Percent, Television, default_fill }
import ./tube

const screen = Rect { center: vec2(-300, 500), size: vec2(320, 240) }

fn marks_on_gray(glass: Glass, raster: Raster, flagged: [Edge], border: Int = 0) -> Canvas {
  view = Rect { ..screen, size: screen.size + point(border, border) * screen.size.x / 120 }
  var target = Canvas(view, 240 + 2 * border)
  target.paint(view, (_, _) => gray(0.25))
  draw(edit target, glass, raster, flagged)
  target
}

fn light_at(drawn: Canvas, pixel: Vec2) -> Rgb {
  drawn.image.rows[round_down(pixel.y)][round_down(pixel.x)]
}

// Shows one pixel of the picture in solid red, and another in solid green.
fn two_pixels(glass: Glass, face: Face, red: Cell, green: Cell) -> Canvas {
  light = Image.filled_by(face.light.width(), face.light.height(), (x, y) => {
    place = face.scan.raster.to_picture(center_of(x, y))
    cell = Cell { column: round_down(place.x), row: round_down(place.y) }
    if cell == red { rgb(1, 0, 0) } else if cell == green { rgb(0, 1, 0) } else { shading.black }
  })

  var target = Canvas(screen, 240)
  glass.draw(edit target, Face { ..face, light })
  target
}

test "a dash runs along the middle of the boundary that's drawn, anywhere on any glass" {
  set_time_limit(120s)
  art = picture.parse(List.filled(6, "WWWWWWWW"))
  face = tube.show(art, Television { name: "A", dot_groups: 16 }).face
  glass = Glass { area: screen, curve: each(0, 40, 100) }
  (side, right, down) = each((details.Side.right, 1, 0), (details.Side.below, 0, 1))
  cell = Cell { column: each(0, 2, 7 - right), row: each(0, 3, 5 - down) }
  shown = two_pixels(glass, face, cell, Cell { column: cell.column + right, row: cell.row + down })

  var white = List<Vec2>(), black = List<Vec2>()
  for y, row in marks_on_gray(glass, face.scan.raster, [Edge { cell, side }]).image.rows {
    for x, light in row {
      if light.g > 0.5 { white.push(center_of(x, y)) }
      if light.g < 0.25 { black.push(center_of(x, y)) }
    }
  }

  // A pixel of the picture is 22 to 31 pixels of this image.
  (across, along) = (point(right, down), point(down, right))
  expect white.all(pixel => is_between(shown, pixel, across * 2))
  expect black.size > white.size and black.all(pixel => is_between(shown, pixel, across * 4))

  in_order = white.sorted_by(pixel => pixel.dot(along))
  (first, last) = (in_order[0], in_order[white.size - 1])
  expect (last - first).dot(along) >= 8
  expect [first - along * 4, last + along * 4].all(pixel => is_between(shown, pixel, across * 4))
}

fn is_between(shown: Canvas, pixel: Vec2, step: Vec2) -> Bool {
  light_at(shown, pixel - step).r > 0.6 and light_at(shown, pixel + step).g > 0.6
}

test "every flagged boundary has a dash, and no other has" (
  art: AnyPicture,
  curve: Percent,
  fill: Fill,
) {
  set_time_limit(120s)
  glass = Glass { area: screen, curve }
  raster = Raster.fit(point(art.width, art.height), 192, 144, fill)
  flagged = details.find(art.picture())
  marked = marks_on_gray(glass, raster, flagged, border: 3)  // The picture may end on the rim.
  for row in 0..art.height {
    for column in 0..art.width {
      cell = Cell { column, row }
      for (offset, is_marked) in [
        (vec2(0.5, 0.5), false),
        (vec2(1, 0.5), flagged.has(Edge { cell, side: :right })),
        (vec2(0.5, 1), flagged.has(Edge { cell, side: :below })),
      ] {
        place = glass.place_of(raster, point(column, row) + offset)
        light = light_at(marked, (place - marked.top_left) / marked.pixel_size)
        expect if is_marked { light.g > 0.4 } else { light == gray(0.25) }
      }
    }
  }
}

// Where a 4:3 picture lies.
fn raster_of(columns: Int, fill: Fill = default_fill) -> Raster {
  Raster.fit(vec2(1, 0.75) * F32(columns), 4, 3, fill)
}

fn plain_screen(color: u32, pixels: Int) -> Canvas {
  var target = Canvas(screen, pixels)
  light = shading.srgb(color & 0xffffff)
  target.paint(screen, (_, _) => light)
  target
}

// How far the marks move each pixel of a plain screen in the file: its red, its green and its blue.
fn moves(
  color: u32,
  pixels: Int,
  columns: Int,
  curve: Percent,
  flagged: [Edge],
  fill: Fill = default_fill,
) -> List<List<List<Int>>> {
  var target = plain_screen(color, pixels)
  plain = levels(target.image.rows[0][0])
  draw(edit target, Glass { area: screen, curve }, raster_of(columns, fill), flagged)
  marked = target.image.rows.map(row => row.map(levels))
  List.filled_by(3, gun => marked.map(row => row.map(pixel => pixel[gun] - plain[gun])))
}

fn levels(light: Rgb) -> [Int; 3] {
  color = image.to_color(light)
  [Int(color.red()), Int(color.green()), Int(color.blue())]
}

// Both boundaries of each chosen pixel of a 4:3 picture.
fn edges_where(columns: Int, is_chosen: fn(Int, Int) -> Bool) -> List<Edge> {
  var edges = List<Edge>()
  for row in 0..columns * 3 / 4 - 1 {
    for column in 0..columns - 1 {
      if not is_chosen(column, row) { continue }
      for side in details.Side.all { edges.push(Edge { cell: Cell { column, row }, side }) }
    }
  }

  edges
}

// The largest mean, up or down, of all the squares that are at least this wide.
fn worst_square(moved: [List<Int>], min_side: Int) -> F64 {
  (width, height) = (moved[0].size, moved.size)
  var sums = List.filled(height + 1, List.filled(width + 1, 0))
  for y, row in moved {
    for x, move in row {
      sums[y + 1][x + 1] = move + sums[y][x + 1] + sums[y + 1][x] - sums[y][x]
    }
  }

  var worst: F64 = 0
  for side in min_side..=height {
    for y in 0..=height - side {
      for x in 0..=width - side {
        total = sums[y + side][x + side] - sums[y][x + side] - sums[y + side][x] + sums[y][x]
        worst = max(worst, F64(total.abs()) / F64(side * side))
      }
    }
  }

  worst
}

fn expect_colors_show(
  color: u32,
  pixels: Int,
  columns: Int,
  curve: Percent,
  flagged: [Edge],
  fill: Fill = default_fill,
) {
  // The picture's pixels are smallest in its corners.
  (glass, raster) = (Glass { area: screen, curve }, raster_of(columns, fill))
  four_across = (glass.place_of(raster, vec2(4, 0)) - glass.place_of(raster, vec2(0, 0))).x
  min_side = max(16, round_down(four_across * F32(pixels) / screen.size.x))
  for moved in moves(color, pixels, columns, curve, flagged, fill) {
    expect worst_square(moved, min_side) <= 50
  }
}

type Pixels = Int where 24 <= it <= 100
type Columns = Int where 4 <= it <= 100
type Step = Int where 1 <= it <= 4

// Every so many pixels of a rectangle, whose middle and reach are in percent of the picture's
// width.
data Crowd { middle: (Percent, Percent), reach: (Percent, Percent), step: (Step, Step) }

fn Crowd.has(self, columns: Int, x: Int, y: Int) -> Bool {
  (100 * x / columns - @middle.0).abs() <= @reach.0
    and x % @step.0 == 0
    and (100 * y / columns - @middle.1).abs() <= @reach.1
    and y % @step.1 == 0
}

test "marks move no square's average color by more than 50" (
  color: u32,
  pixels: Pixels,
  columns: Columns,
  curve: Percent,
  crowds: List<Crowd>,
  fill: Fill,
) {
  set_time_limit(120s)
  flagged = edges_where(columns, (x, y) => crowds.any(crowd => crowd.has(columns, x, y)))
  expect_colors_show(color, pixels, columns, curve, flagged, fill)
}

test "clumps of marks don't add up to too much in the corners of a larger square" {
  set_time_limit(120s)
  (size, spacing) = (each(1, 3, 5, 8), each(5, 12, 16, 21, 28))
  expect_colors_show(
    0,
    87,
    80,
    0,
    edges_where(80, (x, y) => x % spacing < size and y % spacing < size),
  )
}

fn full_radius(target: Canvas, columns: Int) -> F32 {
  picture_pixel = F32(default_fill) / 100 * screen.size.x / F32(columns)
  max(picture_pixel / 28, 0.6 * target.pixel_size)
}

test "a lone mark is drawn in full, on a screen of any size, and beside a crowd" {
  (pixels, columns) = (each(4, 8, 12, 44, 87, 160), each(5, 8, 20, 40, 120))
  (glass, raster) = (Glass { area: screen, curve: 0 }, raster_of(columns))
  lone = Edge { cell: Cell { column: columns * 3 / 4, row: columns / 4 }, side: :right }
  crowd = edges_where(columns, (x, _) => (lone.cell.column - x) * pixels > 12 * columns)
  var marked = plain_screen(each(0, 0xb05038, 0xe7e7e7), pixels)
  var wanted = copy marked
  draw(edit marked, glass, raster, crowd + [lone])

  (from, to) = (glass.place_of(raster, dash(lone).0), glass.place_of(raster, dash(lone).1))
  radius = full_radius(wanted, columns)
  wanted.stroke(from, to, 2.2 * radius, shading.black)
  wanted.stroke(from, to, radius, shading.white)
  left = max(round_down((from.x - wanted.top_left.x) / wanted.pixel_size) - 3, 0)
  for y, row in wanted.image.rows {
    for x in left..row.size {
      expect samples.is_same_light(row[x], marked.image.rows[y][x])
    }
  }
}

test "the four marks around a lone pixel aren't a crowd" (
  color: u32,
  pixels: Pixels,
  columns: Columns,
  place: u8,
) {
  (glass, raster) = (Glass { area: screen, curve: 40 }, raster_of(columns))
  cell = Cell { column: 1 + Int(place) % (columns - 2), row: columns / 3 }
  around = [
    Edge { cell, side: :right },
    Edge { cell, side: :below },
    Edge { cell: Cell { ..cell, column: cell.column - 1 }, side: :right },
    Edge { cell: Cell { ..cell, row: cell.row - 1 }, side: :below },
  ]

  var marked = plain_screen(color, pixels), wanted = plain_screen(color, pixels)
  draw(edit marked, glass, raster, around)
  draw_dashes(edit wanted, glass, raster, around, full_radius(wanted, columns))
  for y, row in wanted.image.rows {
    for x, light in row { expect samples.is_same_light(light, marked.image.rows[y][x]) }
  }
}

test "a crowded area looks marked all over" {
  (color, columns) = (each(u32(0), 0xb05038, 0x949494, 0xe7e7e7), each(12, 20, 32, 48, 80, 200))
  moved = moves(color, 87, columns, 40, edges_where(columns, (_, _) => true))
  for top in [8, 24, 38] {
    for left in [10, 35, 58] {
      squares = moved.map(rows => rows[top..top + 16].flat_map(row => copy row[left..left + 16]))
      expect squares.any(square => square.sum(move => move.abs()) >= 15 * square.size)

      // It has a pattern, and isn't just paler: its lightest eighth stands out from its darkest.
      expect squares.any(square => square.sorted()[224] - square.sorted()[31] >= 25)
    }
  }
}

fn dithered_brick(width: Int, height: Int) -> Text {
  rows = "{"ac".repeat(width / 2)}\n{"ca".repeat(width / 2)}\n".repeat(height / 2)
  "color a #b05038\ncolor c #903828\npicture\n{rows}\n"
}

test "dithered brick stays brick red under its marks" {
  shown = show_one("{dithered_brick(32, 24)}set Brick\nglow 0\n", 100)
  var expected = """
    The picture is 32 by 24, with 1,480 details (neighbors that differ).
    A detail is blurred if its contrast on a set is below 10.

    1. Brick: blurs 1,468 details
      a and c in 1,468 places: contrast 10 as typed, 1 at worst

    """
  for row in 1..=24 {
    expected.add("  row {"{row}".pad_start(2)} |{["ca", "ac"][row % 2].repeat(16)}|\n")
  }

  expect shown.report == expected

  middle = shown.drawn.image.rows[38..54].flat_map(row => row[36..52].map(image.to_color))
  expect (middle.sum(color => Int(color.red())) / middle.size - 176).abs() < 50
  expect (middle.sum(color => Int(color.green())) / middle.size - 86).abs() < 50
  expect (middle.sum(color => Int(color.blue())) / middle.size - 64).abs() < 50
}

test "brick that's left to blend has no marks, and its light is as it was" {
  brick = "{dithered_brick(32, 24)}set Brick\ndots slots 20\n"
  made = preview_of("{brick}blend a c", 10)
  expect made.image == preview_of(brick, 10, has_marks: false).image
  expect made.report().ends_with("Left to blend: 1,480 details.\n\n1. Brick: keeps every detail\n")
}

// On stripes, identical rows measure alike wherever they fall (rule 15 in NOTES.md).
import shading { vec2 }
import ./details
import ./from_plan { Shown, report_of, show_one }
import ./geometry { Rect }
import ./picture { Picture }
import ./samples { AnyPicture, AnySet }
import ./television { Television }
import ./tube

type Place = Int where 0 <= it <= 1000

// The contrast of each of a motif's details, when it lies this far down a black picture.
fn contrasts(motif: AnyPicture, set: Television, height: Int, place: Place) -> List<Int> {
  top = 12 + (height - 36) * place / 1000
  var rows = List.filled(height, ".".repeat(motif.width))
  for y, row in motif.rows() { rows[top + y] = row }
  art = samples.picture_of(rows)
  seen = tube.show(art, set).seen
  details.find(art).map(edge => edge.contrast_in(seen))
}

type Height = Int where 40 <= it <= 720

test "on stripes, a detail measures alike wherever its surroundings are moved to" (
  motif: AnyPicture,
  drawn: AnySet,
  height: Height,
  place: Place,
) {
  set_time_limit(120s)
  set = Television { ..drawn.set(), pattern: :stripes }
  in_middle = contrasts(motif, set, height, 500)
  for at, moved in contrasts(motif, set, height, place) {
    expect (moved - in_middle[at]).abs() <= 3
  }
}

fn blinds() -> Picture {
  picture.parse(List.filled_by(60, row => if row % 2 == 0 { "WWWWWWWW" } else { "........" }))
}

test "identical stripes measure alike, under any glow" {
  set_time_limit(120s)
  set = Television { name: "A", pattern: :stripes, sharpness: 100, glow: each(100, 70, 40, 10, 0) }
  seen = tube.show(blinds(), set).seen
  for column in 0..8 {
    contrasts =
      List.filled_by(39, at => details.contrast(seen[10 + at][column], seen[11 + at][column]))
    [lowest, .., highest] = contrasts.sorted() else panic("there are 39")
    expect highest - lowest <= 2
    if set.glow == 100 and column is 3 | 4 { expect 25 <= lowest and highest <= 29 }
  }
}

test "identical stripes get the same verdict" {
  rows = "WWWWWWWW\n........\n".repeat(30)
  typed = "picture\n{rows}\nset Blinds\ndots stripes\nsharpness 100\nglow 100\n"
  expect report_of(typed, 22, pixels: 400) == """
    The picture is 8 by 60, with 472 details (neighbors that differ).
    A detail is blurred if its contrast on a set is below 22.

    1. Blinds: keeps every detail

    """
}

test "rows that are as fine as the texels get the same verdict on stripes" {
  set_time_limit(120s)
  rows = "WWWWWWWW\n........\n".repeat(200)
  parts = "keep 159-162 4-5 Higher\nkeep 199-202 4-5 Middle"
  set = "set Hall\ndots stripes\nsharpness 100\nglow 0\nfill 50"
  expect report_of("picture\n{rows}\n{parts}\n{set}", 10) == """
    The picture is 8 by 400, with 3,192 details (neighbors that differ).
    A detail is blurred if its contrast on a set is below 10.

    1. Hall: keeps every detail

    Keep Higher (10 details): whole on 1 of 1 set

    Keep Middle (10 details): whole on 1 of 1 set

    """
}

test "fine rows on coarse stripes are kept, and show all the way down the image" {
  set_time_limit(120s)
  rows = "{"W".repeat(160)}\n{".".repeat(160)}\n".repeat(60)
  typed = "picture\n{rows}\nset Hall\ndots stripes 27\nsharpness 100\nfill 50\n"
  expect report_of(typed, 20) == """
    The picture is 160 by 120, with 19,040 details (neighbors that differ).
    A detail is blurred if its contrast on a set is below 20.

    1. Hall: keeps every detail

    """

  // The picture is about 250 pixels high, so any five of them span a white row and a black one.
  Shown { drawn, screen, .. } = show_one(typed, 1200)
  middle = (screen.center - drawn.top_left) / drawn.pixel_size
  levels = List.filled_by(230, y => {
    center = vec2(middle.x, middle.y.floor() + F32(y) - 114.5)
    drawn.image.mean_over(Rect { center, size: vec2(50, 1) }).g
  })

  for top in 0..=225 {
    span = levels[top..top + 5]
    expect span.any(bright => span.any(dark => bright > 1.3 * dark))
  }
}

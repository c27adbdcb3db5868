import shading { gray }
import ./beam { Sweep }
import ./raster { Raster }
import ./scan { Scan }
import ./television { Misalignment, Pattern }

// A face with this light, and no scan lines to speak of.
fn face_of(take light: Image, pattern: Pattern) -> Face {
  raster = Raster.fit(light.size() / 24, light.width(), light.height(), fill: 100)
  sweep = Sweep { lines: [[]], beam_width: 300, misalignment: Misalignment {} }
  Face { scan: Scan { raster, pattern, sweep }, glow: none, light }
}

test "an even face is even on film, however large or small a pixel is" {
  pixel_size = each(F32(0.3), 1, 2.7, 9, 10, 19, 30)
  face = Image.filled_by(240, 180, (_, _) => gray(0.5))
  pixel = Rect { center: vec2(118.3, 91.1), size: vec2(0.9, 1.2) * pixel_size }
  expect expose(face_of(face, :stripes), pixel_size)
    .light_for(pixel).g
    .is_near(highlights.curve(0.5), 0.0001)
}

test "the film treats red, green and blue dots alike" {
  pixel_size = each(F32(0.7), 1.5, 2.4, 3, 6, 9, 12, 20, 30)
  pattern = each(Pattern.all)
  dots = phosphor.light_dots(pattern, 144, 48, (_, _, _) => 1)
  Film { grains, grain_size } = expose(face_of(dots, pattern), pixel_size)
  scale = vec2(1 / grain_size.x, 1 / grain_size.y)
  mean =
    grains.mean_over(Rect { center: vec2(72, 24).times(scale), size: vec2(48, 24).times(scale) })
  expect mean.g > 0.2 and mean.r.is_near(mean.g, 0.0001) and mean.b.is_near(mean.g, 0.0001)
}

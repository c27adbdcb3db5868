// Draws a tube's face as it looks through the curved glass.
import shading { Rgb, Vec2, exp, rgb, vec2 }
import ./canvas { Canvas, coverage, depth_inside }
import ./face { Face }
import ./film
import ./geometry { Rect }
import ./raster { Raster }
import ./television { Percent }

// Flat glass would fill `area`. Curved glass draws back from its corners.
pub data Glass { area: Rect, curve: Percent }

// Offsets from the center run from -1 to 1 each way.
fn Glass.offset_of(self, place: Vec2) -> Vec2 {
  from_center = (place - @area.center) * 2
  vec2(from_center.x / @area.size.x, from_center.y / @area.size.y)
}

fn Glass.bulge(self) -> F32 { 0.13 * F32(@curve) / 100 }

// Toward the rim the face turns away from the viewer, so the part that's seen at an offset lies
// this many times further out.
fn Glass.stretch(self, offset: Vec2) -> F32 {
  (1 + @bulge() * offset.length_squared()) / (1 + @bulge())
}

// The offset on the face that's seen at a place in the tower.
fn Glass.look_through(self, place: Vec2) -> Vec2 {
  offset = @offset_of(place)
  offset * @stretch(offset)
}

// How much of the face a small step covers along each axis, where flat glass gives 1. This is the
// slope of `look_through`. The glass ends with its area, so it gets no steeper past that.
fn Glass.slope(self, place: Vec2) -> Vec2 {
  offset = @offset_of(place).map(part => part.clamp(-1, 1))
  vec2(1, 1) * @stretch(offset) + offset.times(offset) * (2 * @bulge() / (1 + @bulge()))
}

// Where in the tower a place in the picture is seen. This undoes `look_through`, by iteration.
pub fn Glass.place_of(self, raster: Raster, in_picture: Vec2) -> Vec2 {
  (texel, size) = (raster.to_face(in_picture), raster.face_size())
  on_face = vec2(texel.x / size.x, texel.y / size.y) * 2 - vec2(1, 1)
  var offset = on_face
  for _ in 0..12 { offset = on_face / @stretch(offset) }
  @area.center + offset.times(@area.size) / 2
}

// How far a place is inside the rim. The rim bends with the picture, so no curve crops it.
pub fn Glass.depth(self, raster: Raster, place: Vec2) -> F32 {
  flat = @area.center + @look_through(place).times(@area.size) / 2
  depth_inside(@area, @area.size.x * @corner_radius(raster), flat)
}

// As a share of the width. More curve makes rounder corners, but never so round that they'd hide
// any of the picture.
fn Glass.corner_radius(self, raster: Raster) -> F32 {
  // Rounding can leave a picture that runs from rim to rim with a margin just below 0.
  margin = raster.top_left.map(texels => max(texels, 0)) / raster.face_size().x

  // An arc of this radius passes through the picture's corner.
  touching = margin.x + margin.y + (2 * margin.x * margin.y).sqrt()
  min(0.03 + 0.07 * F32(@curve) / 100, touching)
}

// film.stet says how the face's light gets to the pixels.
pub fn Glass.draw(self, edit target: Canvas, face: Face) {
  (pixel_size, face_size) = (target.pixel_size, face.light.size())
  texels_per_pixel = pixel_size * face_size.x / @area.size.x
  exposed = film.expose(face, texels_per_pixel)

  // Settling a pixel reads its neighbors, so those just outside the area are lit too.
  lit = target.sample(@area, border: film.settle_border, place => {
    center = (@look_through(place) + vec2(1, 1)).times(face_size) / 2
    exposed.light_for(Rect { center, size: @slope(place) * texels_per_pixel })
  })

  target.paint(@area, (place, under) => {
    (x, y) = lit.pixel_at(place)
    light = film.settle(lit.image, x, y) + reflection(@look_through(place))
    under.mix(light, coverage(@depth(face.scan.raster, place), pixel_size))
  })
}

// The gray of the unlit tube, and a faint gleam from the room.
fn reflection(offset: Vec2) -> Rgb {
  gleam = exp(-(offset - vec2(-0.55, -0.75)).times(vec2(2.4, 5)).length_squared())
  rgb(0.8, 1, 1) * (0.005 - 0.002 * offset.length_squared() + 0.03 * gleam)
}

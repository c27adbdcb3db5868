// Where the picture lies on a tube's face. Lengths are in texels of the face.
import shading { Vec2 }
import ./geometry { point }
import ./television { Fill }

pub data Raster { face_width: Int, face_height: Int, top_left: Vec2, pixel_size: F32 }

// Centers a picture, whose size is in its own pixels.
pub fn Raster.fit(picture_size: Vec2, face_width: Int, face_height: Int, fill: Fill) -> Raster {
  face_size = point(face_width, face_height)
  pixel_size = F32(fill) / 100 * min(face_size.x / picture_size.x, face_size.y / picture_size.y)
  top_left = (face_size - picture_size * pixel_size) / 2
  Raster { face_width, face_height, top_left, pixel_size }
}

pub fn Raster.face_size(self) -> Vec2 { point(@face_width, @face_height) }
pub fn Raster.to_face(self, place: Vec2) -> Vec2 { @top_left + place * @pixel_size }
pub fn Raster.to_picture(self, place: Vec2) -> Vec2 { (place - @top_left) / @pixel_size }

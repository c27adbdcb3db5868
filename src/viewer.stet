// What color each pixel of the picture has on a tube, to someone who stands just far enough away
// for the dots to merge.
import colors { Color }
import parallel
import ./face { Face }
import ./image
import ./phosphor
import ./picture { Picture }
import ./window { weighted_mean }

// Returns a color for each pixel, row by row.
pub fn see(picture: Picture, face: Face) -> List<List<Color>> {
  (corner, size) = (face.scan.raster.top_left, face.scan.raster.pixel_size)
  columns = List.filled_by(picture.width(), column => {
    window.box(corner.x + F32(column) * size, size, phosphor.group_width)
  })

  parallel.filled_by(picture.height(), row => {
    top = corner.y + F32(row) * size
    if face.scan.pattern == :stripes {
      // Nothing divides a stripe, so where a row falls on the texels mustn't count.
      window.means_along(face.strip(top, size), columns).map(image.to_color)
    } else {
      down = window.box(top, size, phosphor.repeat_height(face.scan.pattern))
      columns.map(across => image.to_color(weighted_mean(face.light, across, down)))
    }
  })
}

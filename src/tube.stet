// Shows a picture on one set's tube, and measures what a viewer sees there.
import colors { Color }
import ./face { Face }
import ./picture { Picture }
import ./scan { Scan }
import ./television { Television }
import ./viewer

// `seen` has the color that a viewer sees for each pixel of the picture, row by row.
pub data Showing { face: Face, seen: List<List<Color>> }

pub fn show(picture: Picture, set: Television) -> Showing {
  // Colors are measured on the very light that's returned to be drawn.
  claim result.seen == viewer.see(picture, result.face) and result.face.scan.pattern == set.pattern

  face = Face(Scan(picture, set), set.glow)
  seen = viewer.see(picture, face)
  Showing { face, seen }
}

// The box and the glass around a tube don't change what's seen on it.
pub proof fn looks_are_not_measured(picture: Picture, a: Television, b: Television) {
  require identical(b, Television {
    ..a,
    name: b.name,
    diagonal: b.diagonal,
    curve: b.curve,
    cabinet: b.cabinet,
  })

  claim show(picture, a).seen == show(picture, b).seen
}

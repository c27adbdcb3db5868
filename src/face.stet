// The light on a tube's face: its dots, with their glow. The face is still flat here, and its
// resolution depends only on the set, so what's measured on it doesn't change with the image's
// size.
import shading { Rgb }
import ./glow { Glow }
import ./image { Image }
import ./scan { Scan }
import ./television { Percent }

// `scan` and `glow` give the light of any strip. `light` holds that for each row of texels, which
// is what most readers want.
pub data Face { scan: Scan, glow: Glow?, light: Image }

pub fn Face.new(take scan: Scan, glow_strength: Percent) -> Face {
  var light = scan.texels()
  scattered = glow.scatter(light, glow_strength)
  if scattered is some(added) { added.add_to(edit light) }
  Face { scan, glow: scattered, light }
}

// Like `Scan.strip`, but with the glow. It's for scan lines that are finer than the texels.
pub fn Face.strip(self, top: F32, height: F32) -> List<Rgb> {
  var row = @scan.strip(top, height)
  if @glow is some(added) { added.add_to_strip(edit row, top, height) }
  row
}

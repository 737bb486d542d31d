// Cuts the sky into patches, by where the halfway vector between the light and the viewer lies.
//
// A ring runs from one knot of the gloss curve to the next, so even the sharpest highlight has
// patches of its own size. Each ring is cut into sectors, by the azimuth from the viewer's. The
// surface has no grain, so a patch is one sector on the viewer's left and its twin on the right.

import math { pi }
import ./angles { Direction, locate, position_of }
import ./term { gloss_knots }

const ring_count = gloss_knots - 1
const sector_count = 12
const sector_angle = pi / F64(sector_count)

pub const patch_count = ring_count * sector_count

pub type Patch = Int where 0 <= it < patch_count
pub type Fraction = F64 where 0.0 <= it <= 1.0

// A halfway vector's sag is 1 minus its height. Equal steps of it sweep equal solid angles.
data Ring { inner_sag: F64, width: F64 where 1e-7 <= it <= 1.0 }

const rings: List<Ring> = List.filled_by(ring_count, ring => {
  Ring { inner_sag: sag_at(ring), width: sag_at(ring + 1) - sag_at(ring) }
})

fn sag_at(knot: Int) -> F64 {
  tangent_squared = (F64(knot) / F64(ring_count)).powi(4)
  2.0 * tangent_squared / (1.0 + tangent_squared)
}

// Returns a light in a patch, or none if it isn't above the horizon. Uniform fractions spread its
// halfway vector evenly over the patch.
pub fn light_in(patch: Patch, view: Direction, outward: Fraction, around: Fraction) -> Direction? {
  claim if result is some(light) { light.z > 0.0 }

  ring = rings[patch / sector_count]
  sag = ring.inner_sag + outward * ring.width
  side = 2.0 * around - 1.0
  azimuth = ((F64(patch % sector_count) + side.abs()) * sector_angle).copysign(side)
  level = (sag * (2.0 - sag)).sqrt()
  (ahead, left) = (level * azimuth.cos(), level * azimuth.sin())
  (east, north) = heading_of(view)
  (x, y, z) = (ahead * east - left * north, ahead * north + left * east, 1.0 - sag)

  // The light is the viewer's reflection in the halfway vector.
  reach = 2.0 * (x * view.x + y * view.y + z * view.z)
  light =
    try Direction.of(F32(reach * x - view.x), F32(reach * y - view.y), F32(reach * z - view.z))
  if light.z > 0.0 { light } else { none }
}

// The ring is found just as a lookup finds its knot. If they rounded differently, a light at the
// edge of a highlight could be both bright and unlikely, and would weigh far too much.
pub fn patch_of(light: Direction, view: Direction) -> Patch {
  ring = Int(locate(position_of(light, view).gloss, gloss_knots).knot)
  (x, y) = (F64(light.x) + view.x, F64(light.y) + view.y)
  (east, north) = heading_of(view)
  azimuth = (y * east - x * north).abs().atan2(x * east + y * north)
  ring * sector_count + (azimuth / sector_angle).to_int_clamped(0, sector_count - 1)
}

// Keeps a density finite when the two directions are opposite, on the horizon.
const tiny = 1e-12

// The density per steradian with which `light_in` gives a light that's in the patch.
pub fn density_in(patch: Patch, light: Direction, view: Direction) -> F64 {
  claim 0.1 <= result <= 1e20

  (x, y, z) = (F64(light.x) + view.x, F64(light.y) + view.y, F64(light.z) + view.z)
  solid_angle = 2.0 * sector_angle * rings[patch / sector_count].width

  // Reflection stretches a solid angle by twice the length of the two directions' sum.
  stretch = 2.0 * (x * x + y * y + z * z).sqrt() + tiny
  1.0 / (solid_angle * stretch)
}

// The cosine and sine of the viewer's azimuth. Any will do for a viewer who's straight above.
fn heading_of(view: Direction) -> (F64, F64) {
  (x, y) = (F64(view.x), F64(view.y))
  level = (x * x + y * y).sqrt()
  if level > 0.0 { (x / level, y / level) } else { (1.0, 0.0) }
}

// Directions, and the three coordinates around the mirror direction that the curves run along.

pub type Unit = F32 where 0.0 <= it <= 1.0
type Component = F32 where -1.0 <= it <= 1.0

// A unit vector that points away from the surface, in a frame where the normal is +z.
pub type Direction {
  pub readonly x: Component,
  pub readonly y: Component,
  pub readonly z: Component,
}

// Returns the direction of a vector of any length, or none if it's zero or isn't finite.
pub fn Direction.of(x: F32, y: F32, z: F32) -> Direction? {
  // The square of an F32 can't overflow or vanish in an F64.
  scale = 1.0 / (F64(x) * F64(x) + F64(y) * F64(y) + F64(z) * F64(z)).sqrt()
  Direction {
    x: try Component.of(F32(F64(x) * scale)),
    y: try Component.of(F32(F64(y) * scale)),
    z: try Component.of(F32(F64(z) * scale)),
  }
}

// The zenith is measured from the normal, and the azimuth around it, from +x toward +y.
pub fn Direction.from_degrees(zenith: F64, azimuth: F64) -> Direction {
  require zenith.is_finite(), azimuth.is_finite()

  (level, z) = sine_and_cosine(zenith)
  (y, x) = sine_and_cosine(azimuth)
  Direction.of(F32(level * x), F32(level * y), F32(z))
    else panic("finite angles give a unit vector")
}

fn sine_and_cosine(degrees: F64) -> (F64, F64) {
  // Within half a turn of 0, both right angles round to just above the horizon, and not below it.
  turned = degrees.floor_mod(360.0)
  radians = (if turned > 180.0 { turned - 360.0 } else { turned }).to_radians()
  (radians.sin(), radians.cos())
}

pub fn Direction.is_below_surface(self) -> Bool { @z < 0.0 }

// Where a pair of directions lies. The halfway vector is the one midway between them.
pub data Position {
  // How far the viewer is from the mirror direction, where this is 0. It's sqrt(tan(a / 2)), for
  // the angle a between the halfway vector and the normal. The root gives the highlight more knots.
  gloss: Unit,

  // How far the viewer is from the light, which sets a pearl's color. It's tan(b / 2), for the
  // angle b between the halfway vector and either direction.
  spread: Unit,

  // The root of the lower direction's height over the higher one's, so 0 at the horizon. The usual
  // third coordinate is an azimuth, but that's undefined in the middle of the highlight.
  balance: Unit,
}

// Keeps a division defined when both directions lie on the horizon.
const tiny: F32 = 1e-12

// Each step is symmetric in the two directions, even in how it rounds.
pub inline fn position_of(light: Direction, view: Direction) -> Position {
  (x, y, z) = (light.x + view.x, light.y + view.y, light.z + view.z)
  level_squared = x * x + y * y
  length = (level_squared + z * z).sqrt()
  apart_squared =
    gap_squared(light.x, view.x) + gap_squared(light.y, view.y) + gap_squared(light.z, view.z)
  Position {
    gloss: to_unit((level_squared.sqrt() / (length + z + tiny)).sqrt()),
    spread: to_unit(apart_squared.sqrt() / (2.0 + length)),
    balance: to_unit(((min(light.z, view.z) + tiny) / (max(light.z, view.z) + tiny)).sqrt()),
  }
}

// Written this way, a swap only reorders a product.
inline fn gap_squared(a: F32, b: F32) -> F32 { -((a - b) * (b - a)) }

// Rounding can leave a ratio just outside its range.
pub inline fn to_unit(ratio: F32) -> Unit {
  raised = if ratio > 0.0 { ratio } else { 0.0 }
  if raised < 1.0 { raised } else { 1.0 }
}

// A place on a curve: the knot before it, and how far it is from there to the next knot.
pub data Spot { knot: u8, fraction: Unit }

// Finds a coordinate on a curve with evenly spaced knots.
pub inline fn locate(coordinate: Unit, knots: u8) -> Spot {
  require knots >= 2

  claim result.knot <= knots - 2

  scaled = coordinate * F32(knots - 1)
  knot = scaled.to_int_clamped(0, knots - 2)
  Spot { knot: u8(knot), fraction: to_unit(scaled - F32(knot)) }
}

pub proof fn position_is_symmetric(light: Direction, view: Direction) {
  claim identical(position_of(light, view), position_of(view, light))
}

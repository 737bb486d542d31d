// Draws light directions that follow a material's shine. A lottery picks a patch of the sky, and
// the light is drawn evenly from that patch.

import ./angles { Direction }
import ./lottery { Lottery }
import ./material { Material }
import ./patches { Fraction, density_in, light_in, patch_count, patch_of }
import ./survey { shares_for }
import ./term { spread_knots }

// A weight is an F64, since that of a very bright or very faint material may not fit in an F32.
pub data Ray {
  light: Direction,

  // Per steradian.
  density: F64,

  // In red, green and blue: the lookup, times the cosine of the light's zenith, over the density.
  weight: [F64; 3],
}

// Viewers at similar zeniths share a lottery. Within such a band, the highlight moves from one knot
// of the color curve to the next, so a survey of its two edges finds each of its colors.
const band_count = spread_knots - 1

// A material that's been prepared for drawing rays.
pub type Sampler {
  pub readonly material: Material,
  lotteries: List<Lottery> where it.size == band_count,
}

pub fn Sampler.new(take material: Material) -> Sampler {
  claim identical(result.material, material)
  claim never panics
  claim terminates

  edges = edge_viewers.map(view => shares_for(material, view))
  lotteries = List.filled_by(band_count, band => {
    var shares = [0.0; patch_count]
    for patch, edit share in shares { share = (edges[band][patch] + edges[band + 1][patch]) / 2.0 }
    Lottery(shares)
  })

  Sampler { material, lotteries }
}

// Draws a ray by three numbers from 0 to 1, which should be uniform and independent. No ray counts
// as a weight of zero, so don't draw again in its place.
pub fn Sampler.draw(self, view: Direction, numbers: [F64; 3]) -> Ray? {
  claim if view.z < 0.0 or not @material.has_terms() { result is none }
  claim if not numbers.all(number => 0.0 <= number <= 1.0) { result is none }
  claim if result is some(ray) { ray.light.z > 0.0 and 0.0 < ray.density < F64.infinity() }
  claim if result is some(ray) { identical(ray.density, @density(ray.light, view)) }
  claim if result is some(ray) {
    every channel, value in @material.reflectance(ray.light, view) {
      identical(ray.weight[channel], F64(value) * F64(ray.light.z) / ray.density)
    }
  }

  claim if result is some(ray) { ray.weight.all(weight => 0.0 <= weight < F64.infinity()) }
  claim never panics
  claim terminates
  claim never allocates

  if view.is_below_surface() or not @material.has_terms() { return none }
  patch = @lotteries[band_of(view)].pick(try Fraction.of(numbers[0]))
  light = try light_in(patch, view, try Fraction.of(numbers[1]), try Fraction.of(numbers[2]))

  // Rounding can move a light into the next patch, so its density is asked for like any other's.
  density = @density(light, view)
  [red, green, blue] = @material.reflectance(light, view)
  weight = [
    weigh(red, light.z, density),
    weigh(green, light.z, density),
    weigh(blue, light.z, density),
  ]
  Ray { light, density, weight }
}

fn weigh(value: F32, cosine: F32, density: F64) -> F64 {
  proved require 0.0 <= F64(value) <= 3.5e38, 0.0 <= cosine <= 1.0, 1e-12 <= density <= 1e31

  claim 0.0 <= result <= 1e51

  F64(value) * F64(cosine) / density
}

// Returns the density per steradian with which `draw` gives this light. Unlike a lookup, it changes
// if the light and the viewer are swapped.
pub fn Sampler.density(self, light: Direction, view: Direction) -> F64 {
  claim if light.z >= 0.0 and view.z >= 0.0 and @material.has_terms() {
    1e-12 <= result <= 1e31
  } else {
    result == 0.0
  }

  claim never panics
  claim terminates
  claim never allocates

  if light.is_below_surface() or view.is_below_surface() or not @material.has_terms() { return 0.0 }
  patch = patch_of(light, view)
  @lotteries[band_of(view)].chance_of(patch) * density_in(patch, light, view)
}

// Bands are even in the tangent of half the zenith, which is the spread at the mirror direction.
fn band_of(view: Direction) -> Int {
  spread = (view.x * view.x + view.y * view.y).sqrt() / (1.0 + view.z)
  (spread * F32(band_count)).to_int_clamped(0, band_count - 1)
}

const edge_viewers: List<Direction> = List.filled_by(band_count + 1, viewer_at)

fn viewer_at(edge: Size) -> Direction {
  spread = F32(edge) / F32(band_count)
  Direction.of(2.0 * spread, 0.0, 1.0 - spread * spread) else panic("its length is from 1 to 2")
}

// Checks the means, densities and noise of rays, over a million draws each. test/rays.sh runs this.

import luster { Direction, Sampler }
import math { pi, tau }
import parallel
import random
import /coder/container
import /demo/pearl
import ./made_terms { flat, needle }

const draw_count = 1_000_000

data Wrong { what: Text }

Wrong is Shown {
  fn text(self) -> Text { @what }
}

fn main() {
  the_pearl = Sampler(luster.decode(luster.encode(pearl.measure(18, 0.0), 1024).bytes))
  check_flat()
  check_pearl(the_pearl)
  check_lamp(the_pearl)
  check_needle()
  check_faint_colors()
  check_refusals(the_pearl)
  for sampler in [the_pearl, sampler_of(flat()), sampler_of(needle())] { check_ends(sampler) }
}

fn check_flat() {
  sampler = sampler_of(flat())
  for zenith in [0.0, 45.0, 88.0, 90.0] {
    drawn = tally(sampler, at(zenith))
    check_colors("flat at {zenith}", drawn.mean, [3.1416; 3], 0.01)
    if zenith <= 88.0 { check_noise("flat at {zenith}", drawn, 0.6) }
  }
}

fn check_pearl(sampler: Sampler) {
  for (zenith, mean) in [
    (0.0, [0.746, 0.552, 0.605]),
    (30.0, [0.764, 0.596, 0.546]),
    (60.0, [0.743, 0.700, 0.513]),
    (80.0, [0.816, 0.849, 0.678]),
  ] {
    for azimuth in [0.0, 217.0] {
      drawn = tally(sampler, Direction.from_degrees(zenith, azimuth))
      check_colors("the pearl at {zenith} and {azimuth}", drawn.mean, mean, 0.01)
    }
  }

  for zenith, drawn in parallel.filled_by(81, zenith => tally(sampler, at(F64(zenith)))) {
    check_noise("the pearl at {zenith}", drawn, 0.6)
  }
}

fn check_lamp(sampler: Sampler) {
  (view, mirror) = (at(60.0), Direction.from_degrees(60.0, 180.0))
  radius = 5.0.to_radians()
  hits = tally_within(sampler, view, mirror, radius)
  check_colors("the lamp", hits.mean, [0.0600, 0.0606, 0.0543], 0.02)
  over_lamp = sum_within(mirror, radius, light => [sampler.density(light, view)])
  check_near("the share that hit the lamp", hits.share, over_lamp[0], 0.02)
  over_sky = sum_within(mirror, pi, light => [sampler.density(light, view)])
  check_near("the share that give a ray", tally(sampler, view).share, over_sky[0], 0.01)
}

fn check_needle() {
  drawn = tally(sampler_of(needle()), at(45.0))
  check_colors("the needle", drawn.mean, [0.570; 3], 0.02)
  check_noise("the needle", drawn, 2.0)
}

fn check_faint_colors() {
  (red, blue) = ([true, false, false], [false, false, true])
  drawn = tally(sampler_of(needle(colors: red) + flat(-20, blue)), at(45.0))
  check_colors("a red needle on faint blue", drawn.mean, [0.570, 0.0, 0.000002996], 0.03)

  // Rays that only followed the brightness would seldom find this needle.
  hidden = tally(sampler_of(flat(colors: red) + needle(-32, blue)), at(45.0))
  check_colors("a faint blue needle on red", hidden.mean, [pi, 0.0, 0.570 * (-50.0).exp2()], 0.01)
}

fn check_refusals(sampler: Sampler) {
  check(sampler.draw(at(45.0), [0.5; 3]) is not none, "there's no ray for good numbers")
  check(sampler.draw(at(91.0), [0.5; 3]) is none, "a viewer below the surface gets a ray")
  for bad in [-0.1, 1.1, F64.infinity(), F64.nan()] {
    for numbers in [[bad, 0.5, 0.5], [0.5, bad, 0.5], [0.5, 0.5, bad]] {
      check(sampler.draw(at(45.0), numbers) is none, "{numbers} give a ray")
    }
  }

  check(sampler.density(at(91.0), at(45.0)) == 0.0, "a light below the surface has a density")
  check(sampler.density(at(45.0), at(91.0)) == 0.0, "a viewer below the surface has a density")
}

fn check_ends(sampler: Sampler) {
  for zenith in [0.0, 45.0, 90.0] {
    for i in 0..27 {
      numbers = [F64(i / 9) / 2.0, F64(i / 3 % 3) / 2.0, F64(i % 3) / 2.0]
      ray = sampler.draw(at(zenith), numbers) else continue
      name = "{numbers} at {zenith}"
      asked = sampler.density(ray.light, at(zenith))
      check(ray.density.bits() == asked.bits(), "{name} give {ray.density}, and not {asked}")
      for channel, value in sampler.material.reflectance(ray.light, at(zenith)) {
        check_near(name, ray.weight[channel], F64(value) * ray.light.z / asked, 1e-5)
      }
    }
  }
}

fn at(zenith: F64) -> Direction { Direction.from_degrees(zenith, 0.0) }
fn sampler_of(terms: [u8]) -> Sampler { Sampler(luster.decode(container.wrap(terms))) }

fn check(holds: Bool, otherwise: Str) {
  if not holds { fail Wrong { what: otherwise } }
}

fn check_near(name: Str, found: F64, expected: F64, share: F64) {
  check(found.is_near(expected, share * expected), "{name}: {found} should be {expected}")
}

fn check_colors(name: Str, found: [F64; 3], expected: [F64; 3], share: F64) {
  for channel in 0..3 {
    check_near("{name}, color {channel}", found[channel], expected[channel], share)
  }
}

fn check_noise(name: Str, drawn: Tally, most: F64) {
  check(drawn.noise <= most, "{name} has a noise of {drawn.noise}")
}

// `share` is that of the draws that were counted. Any other weighs zero.
data Tally { mean: [F64; 3], noise: F64, share: F64 }

fn tally(sampler: Sampler, view: Direction) -> Tally { tally_within(sampler, view, at(0.0), pi) }

// Counts only the rays within an angle of `center`.
fn tally_within(sampler: Sampler, view: Direction, center: Direction, radius: F64) -> Tally {
  var rng = random.new(1), mean = [0.0; 3], squares = 0.0, count = 0
  least_cosine = radius.cos()
  for _ in 0..draw_count {
    ray = sampler.draw(view, [rng.float(), rng.float(), rng.float()]) else continue
    light = ray.light
    if light.x * center.x + light.y * center.y + light.z * center.z < least_cosine { continue }
    for channel, weight in ray.weight { mean[channel] += weight / F64(draw_count) }
    squares += ray.weight.sum().powi(2) / F64(draw_count)
    count += 1
  }

  noise = (squares / mean.sum().powi(2) - 1.0).sqrt()
  Tally { mean, noise, share: F64(count) / F64(draw_count) }
}

// Sums values per steradian over the directions within an angle of `center`. Its grid knows nothing
// of the sampler's patches, and is finest in the middle.
fn sum_within<n>(center: Direction, radius: F64, values_at: fn(Direction) -> [F64; n]) -> [F64; n] {
  (circles, spokes) = (1000, 720)
  (height, level) = (F64(center.z), F64(center.x).hypot(center.y))
  heading = F64(center.y).atan2(center.x)
  (east, north) = (heading.cos(), heading.sin())
  var sums = [0.0; n], rng = random.new(1)
  for circle in 0..circles {
    inner = radius * (F64(circle) / F64(circles)).powi(2)
    outer = radius * (F64(circle + 1) / F64(circles)).powi(2)
    solid_angle = (inner.cos() - outer.cos()) * tau / F64(spokes)
    (sine, cosine) = (((inner + outer) / 2.0).sin(), ((inner + outer) / 2.0).cos())
    shift = rng.float()
    for spoke in 0..spokes {
      turn = tau * (F64(spoke) + shift) / F64(spokes)
      (down, left) = (sine * turn.cos(), sine * turn.sin())
      (ahead, z) = (cosine * level + down * height, cosine * height - down * level)
      light = Direction.of(
        F32(ahead * east - left * north),
        F32(ahead * north + left * east),
        F32(z),
      ) else panic("a rotation keeps the length")
      for i, value in values_at(light) { sums[i] += solid_angle * value }
    }
  }

  sums
}

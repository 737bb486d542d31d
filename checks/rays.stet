// Checks the means, densities and noise of rays, over a million draws each. test/rays.sh runs this.

import luster { Direction, Sampler }
import math { pi, tau }
import parallel
import random
import /coder/container
import /demo/pearl
import ./made_terms { flat, needle, rough }
import ./single_rays { check_ends, check_refusals }
import ./tables { Grid, at, coded }
import ./wrong { check }

const draw_count = 1_000_000

// An encoding of the same table as `pearl_bytes`. It's stored, so that the lamp's fixed figures
// don't depend on the encoder.
const stored_bytes: [u8] = embed "stored_pearl.bin"

fn main() {
  pearl_bytes = luster.encode(pearl.measure(18, 0.0), 1024).bytes
  the_pearl = Sampler(luster.decode(pearl_bytes))
  check_flat()
  check_matte()
  check_pearl(the_pearl)
  check_lamp(the_pearl, summed_over_lamp(the_pearl))
  check_lamp(Sampler(luster.decode(stored_bytes)), [0.0600, 0.0606, 0.0543])
  check_needle()
  check_faint_colors()
  check_fades(pearl_bytes)
  check_refusals(the_pearl)
  for sampler in [the_pearl, sampler_of(flat()), sampler_of(needle())] { check_ends(sampler) }

  // Noisy rays are allowed a wide miss, so most of these have to be quiet.
  noises = parallel.filled_by(60, seed => check_rough_material(seed))
  check(noises.count(noise => noise <= 2.0) >= 45, "the rough materials have the noises {noises}")
}

fn check_flat() {
  sampler = sampler_of(flat())
  for zenith in [0.0, 45.0, 88.0, 90.0] {
    drawn = tally(sampler, at(zenith, 0.0))
    check_colors("flat at {zenith}", drawn.mean, [3.1416; 3], 0.01)
    if zenith <= 88.0 { check_noise("flat at {zenith}", drawn, 0.6) }
  }
}

// An encoded matte table reflects pi times its color.
fn check_matte() {
  sampler = Sampler(coded(Grid { step: 30.0, last: 60.0 }.rows((_, _) => [0.3, 0.2, 0.1])))
  check_colors("the matte table", tally(sampler, at(45.0, 0.0)).mean, [0.942, 0.628, 0.314], 0.01)
}

fn check_pearl(sampler: Sampler) {
  for (zenith, mean) in [
    (0.0, [0.746, 0.552, 0.605]),
    (30.0, [0.764, 0.596, 0.546]),
    (60.0, [0.743, 0.700, 0.513]),
    (80.0, [0.816, 0.849, 0.678]),
  ] {
    for azimuth in [0.0, 217.0] {
      drawn = tally(sampler, at(zenith, azimuth))
      check_colors("the pearl at {zenith} and {azimuth}", drawn.mean, mean, 0.01)
    }
  }

  for zenith, drawn in parallel.filled_by(81, zenith => tally(sampler, at(F64(zenith), 0.0))) {
    check_noise("the pearl at {zenith}", drawn, 0.6)
  }
}

// The light that the material reflects from the lamp, without any rays.
fn summed_over_lamp(sampler: Sampler) -> [F64; 3] {
  var sum = [0.0; 3]
  sweep(at(60.0, 180.0), 5.0.to_radians(), (light, area) => {
    for channel, value in sampler.material.reflectance(light, at(60.0, 0.0)) {
      sum[channel] += area * value * light.z
    }
  })

  sum
}

fn check_lamp(sampler: Sampler, mean: [F64; 3]) {
  (view, mirror) = (at(60.0, 0.0), at(60.0, 180.0))
  radius = 5.0.to_radians()
  hits = tally_within(sampler, view, mirror, radius)
  check_colors("the lamp", hits.mean, mean, 0.02)
  var over_lamp = 0.0, over_sky = 0.0
  sweep(mirror, radius, (light, area) => { over_lamp += area * sampler.density(light, view) })
  sweep(mirror, pi, (light, area) => { over_sky += area * sampler.density(light, view) })
  check_near("the share that hit the lamp", hits.share, over_lamp, 0.02)
  check_near("the share that give a ray", tally(sampler, view).share, over_sky, 0.01)
}

fn check_needle() {
  drawn = tally(sampler_of(needle()), at(45.0, 0.0))
  check_colors("the needle", drawn.mean, [0.570; 3], 0.02)
  check_noise("the needle", drawn, 2.0)
}

fn check_faint_colors() {
  (red, blue) = ([true, false, false], [false, false, true])
  drawn = tally(sampler_of(needle(colors: red) + flat([-20.0, 0.0, 0.0], blue)), at(45.0, 0.0))
  check_colors("a red needle on faint blue", drawn.mean, [0.570, 0.0, 0.000002996], 0.03)

  // Rays that only followed the brightness would seldom find this needle.
  sampler = sampler_of(flat(colors: red) + needle(-32.0, blue))
  hits = tally_within(sampler, at(45.0, 0.0), at(45.0, 180.0), 0.003)
  check(hits.share > 0.1, "only {hits.share} of the draws find a faint needle")
  hidden = tally(sampler, at(45.0, 0.0))
  check_colors("a faint blue needle on red", hidden.mean, [pi, 0.0, 0.570 * (-50.0).exp2()], 0.01)
}

fn check_fades(pearl_bytes: [u8]) {
  hits = tally_within(sampler_of(flat(), 60.0), at(80.0, 0.0), at(0.0, 0.0), 30.0.to_radians())
  check_colors("flat, faded from 60", hits.mean, [0.2728; 3], 0.01)
  for angle in [0.0, 60.0, 80.0] {
    (faded_pearl, faded_flat) =
      (Sampler(luster.decode_faded(pearl_bytes, angle)), sampler_of(flat(), angle))
    for zenith in [0.0, 45.0, 80.0] {
      check_noise(
        "the pearl at {zenith}, faded from {angle}",
        tally(faded_pearl, at(zenith, 0.0)),
        0.6,
      )
    }

    check_noise("flat at 88, faded from {angle}", tally(faded_flat, at(88.0, 0.0)), 0.6)
    check_noise(
      "the needle, faded from {angle}",
      tally(sampler_of(needle(), angle), at(45.0, 0.0)),
      2.0,
    )
    check_ends(faded_pearl)
  }

  _ = parallel.filled_by(18, i => check_rough_material(60 + i, 5.0 * F64(i)))
}

// Under a lamp of any size, anywhere, the rays agree with a plain sum of lookups and of densities.
// Returns their noise over the whole sky.
fn check_rough_material(seed: Int, fade_angle: F64? = none) -> F64 {
  var rng = random.new(seed), terms = List<u8>()
  for _ in 0..=seed % 4 { terms.extend(rough(edit rng)) }
  sampler = sampler_of(terms, fade_angle)
  zenith = [0.0, 90.0 * rng.float(), 90.0 * rng.float(), 87.0 + 3.0 * rng.float(), 90.0][seed % 5]
  azimuth = 360.0 * rng.float()
  view = at(zenith, azimuth)
  lamp = at(90.0 * rng.float(), 360.0 * rng.float())
  radius = pi * (0.1 + 0.9 * rng.float())
  var colors = [Estimate {}; 3], share = Estimate {}
  sweep(at(zenith, azimuth + 180.0), pi, (light, area) => {
    if light.z < 0.0 or cosine_between(light, lamp) < radius.cos() { return }
    density = sampler.density(light, view)
    share.add(density, area, density)
    for channel, value in sampler.material.reflectance(light, view) {
      colors[channel].add(F64(value) * light.z, area, density)
    }
  })

  hits = tally_within(sampler, view, lamp, radius)
  share.check("the share of rough material {seed}", hits.share)
  for channel, color in colors {
    color.check("rough material {seed}, color {channel}", hits.mean[channel])
  }

  tally(sampler, view).noise
}

// A sum over a sweep. The variance is a bound on that of its difference from the rays' mean.
data Estimate { sum: F64 = 0.0, variance: F64 = 0.0 }

fn Estimate.add(edit self, value: F64, area: F64, density: F64) {
  @sum += value * area
  @variance += (value * area).powi(2) + value * value * area / (density * F64(draw_count))
}

fn Estimate.check(self, name: Str, found: F64) {
  tolerance = 5.0 * @variance.sqrt()
  check(
    tolerance.is_finite() and found.is_near(@sum, tolerance),
    "{name}: {found} should be within {tolerance} of {@sum}",
  )
}

fn cosine_between(a: Direction, b: Direction) -> F64 { a.x * b.x + a.y * b.y + a.z * b.z }

fn sampler_of(terms: [u8], fade_angle: F64? = none) -> Sampler {
  angle = fade_angle else return Sampler(luster.decode(container.wrap(terms)))
  Sampler(luster.decode_faded(container.wrap(terms), angle))
}

fn check_near(name: Str, found: F64, expected: F64, share: F64) {
  check(found.is_near(expected, share * expected), "{name}: {found} should be {expected}")
}

fn check_colors(name: Str, found: [F64; 3], expected: [F64; 3], share: F64) {
  for channel in 0..3 {
    check_near("{name}, color {channel}", found[channel], expected[channel], share)
  }
}

fn check_noise(name: Str, drawn: Tally, most: F64) {
  check(drawn.noise <= most, "{name} has a noise of {drawn.noise}")
}

// `share` is that of the draws that were counted. Any other weighs zero.
data Tally { mean: [F64; 3], noise: F64, share: F64 }

fn tally(sampler: Sampler, view: Direction) -> Tally {
  tally_within(sampler, view, at(0.0, 0.0), pi)
}

// Counts only the rays within an angle of `center`.
fn tally_within(sampler: Sampler, view: Direction, center: Direction, radius: F64) -> Tally {
  var rng = random.new(1), mean = [0.0; 3], squares = 0.0, count = 0
  least_cosine = radius.cos()
  for _ in 0..draw_count {
    ray = sampler.draw(view, [rng.float(), rng.float(), rng.float()]) else continue
    if cosine_between(ray.light, center) < least_cosine { continue }
    for channel, weight in ray.weight { mean[channel] += weight / F64(draw_count) }
    squares += ray.weight.sum().powi(2) / F64(draw_count)
    count += 1
  }

  noise = (squares / mean.sum().powi(2) - 1.0).sqrt()
  Tally { mean, noise, share: F64(count) / F64(draw_count) }
}

// Visits a light in each cell of a grid that covers an angle around `center`, with the cell's solid
// angle. The grid knows nothing of the sampler's patches, and is finest in the middle.
fn sweep(center: Direction, radius: F64, visit: fn(Direction, F64)) {
  (circles, spokes) = (1000, 720)
  (height, level) = (F64(center.z), F64(center.x).hypot(center.y))
  heading = F64(center.y).atan2(center.x)
  (east, north) = (heading.cos(), heading.sin())
  var rng = random.new(2)
  for circle in 0..circles {
    inner = (radius * (F64(circle) / F64(circles)).powi(2)).cos()
    outer = (radius * (F64(circle + 1) / F64(circles)).powi(2)).cos()
    for spoke in 0..spokes {
      cosine = inner + rng.float() * (outer - inner)
      sine = (1.0 - cosine * cosine).sqrt()
      turn = tau * (F64(spoke) + rng.float()) / F64(spokes)
      (down, left) = (sine * turn.cos(), sine * turn.sin())
      (ahead, z) = (cosine * level + down * height, cosine * height - down * level)
      (x, y) = (ahead * east - left * north, ahead * north + left * east)
      light = Direction.of(F32(x), F32(y), F32(z)) else panic("a rotation keeps the length")
      visit(light, (inner - outer) * tau / F64(spokes))
    }
  }
}

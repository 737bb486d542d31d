// What has to hold of each single draw. coder/sampler.tests checks it on hand-made materials, and
// rays.stet checks it in an optimized build, on the pearl too.

import luster { Direction, Ray, Sampler }
import ./tables { at }
import ./wrong { check }

// One viewer is in line with the axes, and the other isn't.
const azimuths = [0.0, 217.0]

pub fn check_ray(sampler: Sampler, view: Direction, ray: Ray) {
  light = ray.light
  name = "the ray to {[light.x, light.y, light.z]} from {[view.x, view.y, view.z]}"
  length_squared = light.x * light.x + light.y * light.y + light.z * light.z
  check(light.z > 0.0, "{name} isn't above the horizon")
  check(length_squared.is_near(1.0, 1e-6), "{name} doesn't have unit length")
  asked = sampler.density(light, view)
  check(0.0 < ray.density < F64.infinity(), "{name} has a density of {ray.density}")
  check(ray.density.bits() == asked.bits(), "{name} has a density of {ray.density}, not {asked}")
  for channel, value in sampler.material.reflectance(light, view) {
    (weight, expected) = (ray.weight[channel], F64(value) * F64(light.z) / asked)
    check(
      0.0 <= weight < F64.infinity() and weight.is_near(expected, 1e-12 * expected),
      "{name} weighs {weight}, not {expected}",
    )
  }
}

// Numbers at the ends and the middle of their range give a sound ray or none, and some give a ray.
pub fn check_ends(sampler: Sampler) {
  for zenith in [0.0, 45.0, 90.0] {
    for azimuth in azimuths {
      view = at(zenith, azimuth)
      var count = 0
      for i in 0..27 {
        numbers = [F64(i / 9) / 2.0, F64(i / 3 % 3) / 2.0, F64(i % 3) / 2.0]
        check_ray(sampler, view, sampler.draw(view, numbers) else continue)
        count += 1
      }

      check(count > 0, "the viewer at {zenith} and {azimuth} gets no ray")
    }
  }
}

// There's no ray for a viewer below the surface, or a number that's out of range.
pub fn check_refusals(sampler: Sampler) {
  bad_numbers = [-0.1, 1.1, -5e-324, 1.0.nextafter(2.0), F64.infinity(), -F64.infinity(), F64.nan()]
  for azimuth in azimuths {
    (above, below) = (at(45.0, azimuth), at(91.0, azimuth))
    check(sampler.draw(above, [0.5; 3]) is not none, "there's no ray for good numbers")
    check(sampler.draw(below, [0.5; 3]) is none, "a viewer below the surface gets a ray")
    check(sampler.density(below, above) == 0.0, "a light below the surface has a density")
    check(sampler.density(above, below) == 0.0, "a viewer below the surface has a density")
    for bad in bad_numbers {
      for numbers in [[bad, 0.5, 0.5], [0.5, bad, 0.5], [0.5, 0.5, bad]] {
        check(sampler.draw(above, numbers) is none, "{numbers} give a ray")
      }
    }
  }
}

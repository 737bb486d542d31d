import random
import /checks/made_terms { brightest, dimmest, flat, needle }
import /checks/single_rays { check_ends, check_ray, check_refusals }
import /checks/tables { at }
import ./fade { Fade }
import ./material { from_terms }
import ./term { term_size }

test "numbers at the ends of their range give a sound ray, or none" {
  all_black = List.filled(term_size, u8(255))
  sampler = Sampler(from_terms(each(flat(), needle(), brightest(), dimmest(), all_black)))
  expect check_ends(sampler) succeeds
}

test "any terms give sound rays, and a density for every light in the sky" {
  var rng = random.new(each(0..6))
  sampler = Sampler(from_terms(List.filled_by(9 * term_size, _ => u8(rng.below(256)))))

  // These parts make directions that are the same, opposite, on the horizon, or a hair from those.
  parts = [F32(0), -0.0, 1e-45, -1e-45, 1e-20, 1e-7, 0.6, -0.6, 1.0, -1.0]
  for _ in 0..2000 {
    light =
      Direction.of(parts[rng.below(10)], parts[rng.below(10)], parts[rng.below(10)]) else continue
    view =
      Direction.of(parts[rng.below(10)], parts[rng.below(10)], parts[rng.below(10)]) else continue
    density = sampler.density(light, view)
    expect if light.z < 0.0 or view.z < 0.0 { density == 0.0 } else { 0.0 < density < 1e30 }
    ray = sampler.draw(view, [rng.float(), rng.float(), rng.float()]) else continue
    expect view.z >= 0.0
    expect check_ray(sampler, view, ray) succeeds
  }
}

test "there's no ray for a viewer below the surface, or a number that's out of range" {
  expect check_refusals(Sampler(from_terms(flat()))) succeeds
}

test "a faded material's rays weigh nothing for a viewer on the horizon" {
  sampler = Sampler(from_terms(flat(), Fade.from_degrees(60.0)))
  view = Direction.of(1.0, 0.0, 0.0) else panic("it's a unit vector")
  ray = sampler.draw(view, [0.5; 3]) else panic("there's no ray")
  expect check_ray(sampler, view, ray) succeeds
  expect ray.weight == [0.0; 3]
}

test "a material with no terms gives no ray, and has no density" {
  sampler = Sampler(from_terms([]))
  expect sampler.draw(at(45.0, 217.0), [each(0.0, 0.5, 1.0); 3]) is none
  expect sampler.density(at(30.0, 217.0), at(45.0, 217.0)) == 0.0
}

test "a light has a density where it meets the viewer, and beside the horizon" {
  sampler = Sampler(from_terms(flat()))
  expect 0.0 < sampler.density(at(each(0.0, 89.9), 217.0), at(0.0, 217.0)) < F64.infinity()
}

test "a band's viewers lie between the two that were surveyed for it" {
  band = each(0..band_count)
  (low, high) = (viewer_at(band).z.acos().to_degrees(), viewer_at(band + 1).z.acos().to_degrees())
  expect band_of(at(low + 0.01, 217.0)) == band and band_of(at(high - 0.01, 217.0)) == band
}

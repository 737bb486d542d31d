// Draws a pearl under a sky with a bright window, by sending a few rays from each pixel.

import luster { Direction, Material, Ray, Sampler }
import math { pi, tau }
import random
import ./render { cloth, normal_at, seen_from, to_screen }

pub type Aim = by_cosine | by_shine

// Returns the pixel at (x, y), where the pearl is the unit disc and the camera looks down z.
pub fn pixel(
  x: F32,
  y: F32,
  sampler: Sampler,
  aim: Aim,
  ray_count: Size,
  edit rng: random.Rng,
) -> [u8; 3] {
  normal = normal_at(x, y) else return cloth
  camera = Direction.from_degrees(0.0, 0.0)
  view = seen_from(normal, camera)
  var color = [F32(0); 3]
  for _ in 0..ray_count {
    drawn = match aim {
      :by_cosine => draw_by_cosine(sampler.material, view, rng.float(), rng.float())
      :by_shine => sampler.draw(view, [rng.float(), rng.float(), rng.float()])
    }

    ray = drawn else continue

    // The camera's own frame is the one whose normal is `view`, so this turns the light back.
    radiance = radiance_from(seen_from(view, ray.light))
    for channel, weight in ray.weight { color[channel] += F32(weight * radiance / F64(ray_count)) }
  }

  [to_screen(color[0]), to_screen(color[1]), to_screen(color[2])]
}

fn draw_by_cosine(material: Material, view: Direction, outward: F64, around: F64) -> Ray? {
  (level, azimuth) = (outward.sqrt(), tau * around)
  (x, y, z) = (level * azimuth.cos(), level * azimuth.sin(), (1.0 - outward).sqrt())
  light = try Direction.of(F32(x), F32(y), F32(z))
  [red, green, blue] = material.reflectance(light, view)
  Ray { light, density: z / pi, weight: [pi * F64(red), pi * F64(green), pi * F64(blue)] }
}

// The sky is brightest overhead. The window has four panes, above the camera and to its left.
fn radiance_from(direction: Direction) -> F64 {
  (across, up) = (direction.x / direction.z + 0.9, direction.y / direction.z - 0.9)
  is_window = direction.z > 0.0 and 0.06 < across.abs() < 1.1 and 0.06 < up.abs() < 1.1
  if is_window { 2.5 } else { 0.5 + 0.2 * direction.y }
}

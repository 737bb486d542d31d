import math { tau }

fn viewer(zenith: F64) -> Direction { Direction.from_degrees(zenith, 217.0) }

test "a light is found in the patch that it was drawn from" {
  view = viewer(each(0.0, 1e-30, 30.0, 80.0))
  (outward, around) = (each(0.05, 0.95), each(0.02, 0.48, 0.52, 0.98))
  for patch in 0..patch_count {
    light = light_in(patch, view, outward, around) else continue
    expect light.z > 0.0 and patch_of(light, view) == patch
  }
}

test "the middle of the first ring is the mirror direction" {
  light = light_in(0, Direction.from_degrees(40.0, 10.0), 0.0, 0.3) else panic("no light")
  mirror = Direction.from_degrees(40.0, 190.0)
  expect [light.x - mirror.x, light.y - mirror.y, light.z - mirror.z].all(gap => gap.abs() < 1e-6)
}

// A drawn light stands for the solid angle that's 1 over its density.
test "the patches cover the sky once, on both sides of the viewer" {
  view = viewer(each(0.0, 45.0, 88.0, 90.0))
  steps = 12
  var sky = 0.0, east = 0.0, north = 0.0
  for patch in 0..patch_count {
    for i in 0..steps * steps {
      (outward, around) = ((F64(i / steps) + 0.5) / F64(steps), (F64(i % steps) + 0.5) / F64(steps))
      light = light_in(patch, view, outward, around) else continue
      solid_angle = 1.0 / (density_in(patch, light, view) * F64(steps * steps))
      sky += solid_angle
      east += solid_angle * light.x
      north += solid_angle * light.y
    }
  }

  expect sky.is_near(tau, 0.02)
  expect east.abs() < 0.02 and north.abs() < 0.02
}

test "opposite directions on the horizon have a finite density" {
  east = Direction.of(1.0, 0.0, 0.0) else panic("no direction")
  west = Direction.of(-1.0, 0.0, 0.0) else panic("no direction")
  expect 0.0 < density_in(patch_of(east, west), east, west) < F64.infinity()
}

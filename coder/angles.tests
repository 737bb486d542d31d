fn position_for(light_zenith: F64, view_zenith: F64, azimuth: F64) -> Position {
  position_of(
    Direction.from_degrees(light_zenith, 0.0),
    Direction.from_degrees(view_zenith, azimuth),
  )
}

fn Position.is_near(self, gloss: F64, spread: F64, balance: F64) -> Bool {
  F64(@gloss).is_near(gloss, 1e-3)
    and F64(@spread).is_near(spread, 1e-5)
    and F64(@balance).is_near(balance, 1e-5)
}

fn half_tangent(degrees: F64) -> F64 { (degrees / 2.0).to_radians().tan() }

test "a vector of any length has a direction" {
  scale = each(F32(1e-38), 1.0, 1e37)
  direction = Direction.of(3.0 * scale, 0.0, -4.0 * scale) else panic("no direction")
  expect direction.x.is_near(0.6, 1e-6) and direction.z.is_near(-0.8, 1e-6)
  expect direction.is_below_surface()
}

test "only a vector that's zero or isn't finite has no direction" (x: F32, y: F32, z: F32) {
  is_usable = [x, y, z].all(part => part.is_finite()) and [x, y, z].any(part => part != 0.0)
  expect (Direction.of(x, y, z) is not none) == is_usable
  expect Direction.of(0.0, 0.0, each(F32(0), F32.nan(), F32.infinity())) is none
}

test "the horizon isn't below the surface" {
  expect not Direction.from_degrees(each(90.0, -90.0, 270.0, 450.0), 1e300).is_below_surface()
}

test "positions, worked by hand" {
  expect position_for(0.0, 0.0, 0.0).is_near(0.0, 0.0, 1.0)
  expect position_for(40.0, 40.0, 180.0).is_near(0.0, half_tangent(40.0), 1.0)
  expect position_for(40.0, 40.0, 0.0).is_near(half_tangent(40.0).sqrt(), 0.0, 1.0)
  expect position_for(0.0, 60.0, 77.0)
    .is_near(half_tangent(30.0).sqrt(), half_tangent(30.0), 0.5.sqrt())
  expect position_for(90.0, 90.0, 90.0).is_near(1.0, half_tangent(45.0), 1.0)
}

test "spinning or mirroring a pair doesn't move it" (a: u8, b: u8, azimuth: u8, spin: u8) {
  (light, view) = (F64(a) / 3.0, F64(b) / 3.0)
  moved = position_of(
    Direction.from_degrees(light, F64(spin)),
    Direction.from_degrees(view, F64(spin) - F64(azimuth)),
  )
  expect position_for(light, view, F64(azimuth)).is_near(moved.gloss, moved.spread, moved.balance)
}

test "a coordinate lies between two knots, even at the end of its curve" {
  expect locate(0.0, 5) == Spot { knot: 0, fraction: 0.0 }
  expect locate(0.375, 5) == Spot { knot: 1, fraction: 0.5 }
  expect locate(1.0, 5) == Spot { knot: 3, fraction: 1.0 }
}

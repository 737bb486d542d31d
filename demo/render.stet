// Draws a pearl on dark cloth, under one lamp that moves and two that stay.

import luster { Direction, Rgb }

pub const cloth: [u8; 3] = [18, 20, 32]

// Returns the pixel at (x, y), where the pearl is the unit disc and the camera looks down z. The
// main lamp is `turn` degrees around from the camera.
pub fn pixel(
  x: F32,
  y: F32,
  turn: F64,
  reflectance: pure fn(Direction, Direction) -> Rgb,
) -> [u8; 3] {
  normal = normal_at(x, y) else return cloth
  view = seen_from(normal, Direction.from_degrees(0.0, 0.0))
  var radiance: Rgb = [0.0; 3]
  for (zenith, azimuth, power) in [(turn, 135.0, F32(2.6)), (65.0, 20.0, 1.1), (85.0, 280.0, 0.9)] {
    light = seen_from(normal, Direction.from_degrees(zenith, azimuth))
    for channel, value in reflectance(light, view) { radiance[channel] += power * value * light.z }
  }

  [to_screen(radiance[0]), to_screen(radiance[1]), to_screen(radiance[2])]
}

// Returns none off the edge of the pearl.
pub fn normal_at(x: F32, y: F32) -> Direction? {
  if x * x + y * y >= 1.0 { return none }
  Direction.of(x, y, (1.0 - (x * x + y * y)).sqrt())
}

pub fn to_screen(radiance: F32) -> u8 {
  u8((255.0 * radiance.tanh().pow(1.0 / 2.2)).round().to_int_clamped(0, 255))
}

// Turns a direction into the frame of a surface that faces the camera's side, so the normal is +z.
pub fn seen_from(normal: Direction, direction: Direction) -> Direction {
  height = normal.x * direction.x + normal.y * direction.y + normal.z * direction.z
  lean = (height + direction.z) / (1.0 + normal.z)
  Direction.of(direction.x - lean * normal.x, direction.y - lean * normal.y, height)
    else panic("a rotation keeps the length")
}

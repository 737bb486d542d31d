// What a fade does to lookups.

import luster {
  BadFadeAngle, Damaged, Direction, Material, Rgb, Sampler, decode, decode_faded, encode,
}
import random
import /checks/made_terms { flat }
import /checks/tables { Grid, at }
import /coder/container
import /demo/pearl
import ./helpers { any_direction, rough_bytes }

fn faded_flat(angle: F64) -> Material { decode_faded(container.wrap(flat()), angle) }

// To within 0.01%, alone and in a batch.
fn expect_gray(material: Material, light: Direction, view: Direction, gray: F64) {
  var batch = List<Rgb>.filled(1, [-1.0; 3])
  material.reflectances([light], [view], edit batch)
  for rgb in [material.reflectance(light, view), batch[0]] {
    for value in rgb { expect F64(value).is_near(gray, 1e-4 * gray) }
  }
}

fn bits_of(rgb: Rgb) -> List<u32> { rgb.map(value => value.bits()) }

// What a fade leaves of a lookup for one of its directions, in degrees and F64s.
fn plain_fade(direction: Direction, angle: F64) -> F64 {
  zenith = F64(direction.z).acos().to_degrees()
  if zenith > angle { F64(direction.z) / angle.to_radians().cos() } else { 1.0 }
}

test "a viewer past the fade angle sees less" {
  (zenith, gray) =
    each((0.0, 1.0), (60.0, 1.0), (70.0, 0.68404), (80.0, 0.34730), (89.0, 0.034905), (91.0, 0.0))
  (light, view) = (Direction.from_degrees(20.0, 0.0), Direction.from_degrees(zenith, 180.0))
  expect_gray(faded_flat(60.0), light, view, gray)
}

test "a fade from 0 is the cosine" {
  (zenith, gray) = each((0.0, 1.0), (30.0, 0.86603), (60.0, 0.5))
  (light, view) = (Direction.from_degrees(0.0, 0.0), Direction.from_degrees(zenith, 180.0))
  expect_gray(faded_flat(each(0.0, -0.0)), light, view, gray)
}

test "a low light fades as a low viewer does, and two low directions fade only once" {
  light = Direction.from_degrees(80.0, 0.0)
  view = Direction.from_degrees(each(20.0, 70.0, 80.0), 180.0)
  expect_gray(faded_flat(60.0), light, view, 0.34730)
  expect_gray(faded_flat(60.0), view, light, 0.34730)
}

test "the horizon is black, unless the fade angle is 90" {
  light = Direction.from_degrees(30.0, 0.0)
  view = Direction.of(1.0, 0.0, each(F32(0), -0.0)) else panic("it's a unit vector")
  for angle in [60.0, 89.999, 90.0.nextafter(0.0)] {
    expect_gray(faded_flat(angle), light, view, 0.0)
  }

  unfaded = decode(container.wrap(flat()))
  expect_gray(unfaded, light, view, 1.0)
  expect bits_of(faded_flat(90.0).reflectance(light, view))
    == bits_of(unfaded.reflectance(light, view))
}

test "a faded lookup matches the plain version, never brightens, and survives a swap" (seed: u32) {
  var rng = random.new(seed), batch = List<Rgb>.filled(130, [-1.0; 3])
  bytes = rough_bytes(edit rng, 3)
  angle = each(0.0, 90.0 * rng.float(), 89.999)
  (unfaded, faded) = (decode(bytes), decode_faded(bytes, angle))
  lights = List.filled_by(batch.size, _ => any_direction(edit rng))
  views = List.filled_by(batch.size, _ => any_direction(edit rng))
  faded.reflectances(lights, views, edit batch)
  for i, rgb in batch {
    (light, view) = (lights[i], views[i])
    expect bits_of(faded.reflectance(light, view)) == bits_of(rgb)
    expect bits_of(faded.reflectance(view, light)) == bits_of(rgb)
    factor = min(plain_fade(light, angle), plain_fade(view, angle))
    for channel, value in unfaded.reflectance(light, view) {
      // Bits are in the order of their values, and this also rules out -0.
      expect rgb[channel].bits() <= value.bits()

      // The second part is the smallest step of an F32.
      expect F64(rgb[channel]).is_near(factor * value, 1e-6 * factor * value + 1.5e-45)
    }
  }
}

test "a matte table fades in its own color" {
  rows = Grid { step: 30.0, last: 60.0 }.rows((_, _) => [0.3, 0.2, 0.1])
  found = decode_faded(encode(rows, 1024).bytes, 60.0).reflectance(at(80.0, 0.0), at(20.0, 180.0))
  for channel, expected in [0.1042, 0.0695, 0.0347] {
    expect F64(found[channel]).is_near(expected, 0.01 * expected)
  }
}

test "a gray table stays gray with a fade, in its lookups and its rays" {
  set_time_limit(120s)
  rows = Grid { step: 20.0, last: 80.0 }.rows((l, v) => [pearl.reflectance(l, v)[2]; 3])
  bytes = encode(rows, 1024).bytes
  (light, view) = (at(78.0, 0.0), at(73.0, 142.0))
  sampler = Sampler(decode_faded(bytes, 60.0))
  faded = sampler.material.reflectance(light, view)
  expect faded == [faded[0]; 3]
  for value in decode(bytes).reflectance(light, view) {
    expect (faded[0] / value).is_near(0.4158, 0.00005)
  }

  var rng = random.new(1)
  for _ in 0..10_000 {
    ray = sampler.draw(view, [rng.float(), rng.float(), rng.float()]) else continue
    expect ray.weight == [ray.weight[0]; 3]
  }
}

test "the pearl fades past the angle, and its damaged bytes are still refused" {
  set_time_limit(120s)
  var bytes = encode(pearl.measure(18, 0.0), 1024).bytes
  (unfaded, faded) = (decode(bytes), decode_faded(bytes, 80.0))
  light = Direction.from_degrees(40.0, 0.0)
  for azimuth in [180.0, 77.0] {
    (inside, past) = (Direction.from_degrees(79.0, azimuth), Direction.from_degrees(85.0, azimuth))
    for channel, value in unfaded.reflectance(light, past) {
      expect (faded.reflectance(light, past)[channel] / value).is_near(0.50191, 1e-4 * 0.50191)
    }

    for channel, value in unfaded.reflectance(light, inside) {
      expect faded.reflectance(light, inside)[channel].bits() == value.bits()
    }
  }

  bytes[500] ^= 4
  expect decode(bytes) fails Damaged.bad_checksum
  expect decode_faded(bytes, 80.0) fails Damaged.bad_checksum
}

test "a fade angle that isn't from 0 to 90 is refused, with a reason" {
  for angle in [-1.0, 90.5, F64.infinity(), F64.nan(), -5e-324, 90.0.nextafter(91.0)] {
    expect faded_flat(angle) fails BadFadeAngle { .. }
  }

  var reason = ""
  _ = faded_flat(90.5) catch e { reason = "{e}" }
  expect reason == "the fade angle is 90.5, which isn't from 0 to 90 degrees"
  expect decode_faded([], 90.5) fails Damaged.not_luster
}

import random
import /checks/made_terms { brightest, flat }

fn random_terms(edit rng: random.Rng, count: Size) -> List<u8> {
  List.filled_by(count * term_size, _ => u8(rng.below(256)))
}

fn random_direction(edit rng: random.Rng) -> Direction {
  Direction.from_degrees(rng.float() * 89.0, rng.float() * 360.0)
}

// The plain version reads the bytes as the format describes them, with angles and F64s.
fn plain_curve(curve: [u8], first: Int, knots: Int, coordinate: F64) -> F64 {
  var value = 0.0
  for i in 0..knots {
    code = F64(curve[2 + first + i])
    if code == 255.0 { continue }
    level = 2.0.pow((F64(curve[0]) - 128.0) / 4.0 - code * (F64(curve[1]) + 1.0) / 2048.0)
    value += level * max(0.0, 1.0 - (coordinate * F64(knots - 1) - F64(i)).abs())
  }

  value
}

fn plain_reflectance(terms: [u8], light: Direction, view: Direction, channel: Int) -> F64 {
  (lx, ly, lz) = (F64(light.x), F64(light.y), F64(light.z))
  (vx, vy, vz) = (F64(view.x), F64(view.y), F64(view.z))
  from_normal = (lx + vx).hypot(ly + vy).atan2(lz + vz)
  cross = (ly * vz - lz * vy).hypot(lz * vx - lx * vz).hypot(lx * vy - ly * vx)
  between = cross.atan2(lx * vx + ly * vy + lz * vz)
  var sum = 0.0
  for rounded in terms.chunks(126) {
    sum += plain_curve(rounded, 0, 40, (from_normal / 2.0).tan().sqrt())
      * plain_curve(rounded[42..], 24 * channel, 24, (between / 4.0).tan())
      * plain_curve(rounded[116..], 0, 8, (min(lz, vz) / max(lz, vz)).sqrt())
  }

  sum
}

test "a lookup matches the plain version" (seed: u32) {
  var rng = random.new(seed)
  count = each(0, 1, 8, 9, 17)
  var terms = random_terms(edit rng, count)

  // With similar sizes, no term can hide behind another.
  for index in 0..count {
    for start in [0, 42, 116] {
      terms[index * 126 + start] = u8(128 + rng.below(4))
      terms[index * 126 + start + 1] = u8(rng.below(16))
    }
  }

  (light, view) = (random_direction(edit rng), random_direction(edit rng))
  for channel, value in from_terms(terms).reflectance(light, view) {
    expected = plain_reflectance(terms, light, view, channel)
    expect F64(value).is_near(expected, 1e-4 * (1.0 + expected))
  }
}

test "any terms give a finite, nonnegative value that survives a swap" (
  seed: u32,
  light: Direction,
  view: Direction,
) {
  var rng = random.new(seed)
  material = from_terms(random_terms(edit rng, 9))
  for (a, b) in [(light, view), (random_direction(edit rng), random_direction(edit rng))] {
    swapped = material.reflectance(b, a)
    for channel, value in material.reflectance(a, b) {
      expect value.is_finite() and value >= 0.0
      expect value.bits() == swapped[channel].bits()
    }
  }
}

test "a thousand of the brightest terms add up without overflowing" {
  // Every knot is 2^31.75.
  material = from_terms(concat(List.filled(1000, brightest())))
  var rng = random.new(1)
  for value in material.reflectance(random_direction(edit rng), random_direction(edit rng)) {
    expect (F64(value) / 95.25.exp2()).is_near(1000.0, 0.01)
  }
}

test "the horizon has a value, and below it is black" {
  material = from_terms(flat())
  (east, west) = (Direction.from_degrees(90.0, 0.0), Direction.from_degrees(-90.0, 0.0))
  below = Direction.from_degrees(90.1, 0.0)
  expect material.reflectance(east, each(east, west)).all(value => value.is_near(1.0, 1e-6))
  expect material.reflectance(east, below) == [0.0; 3]
  expect material.reflectance(below, east) == [0.0; 3]
}

test "a batch gives the same bits as single lookups" {
  var rng = random.new(1)
  material = from_terms(random_terms(edit rng, 9))
  count = each(0, 1, batch_size - 1, batch_size, 2 * batch_size + 1)

  // A tenth of these are below the surface.
  directions =
    List.filled_by(2 * count, _ => Direction.from_degrees(rng.float() * 100.0, rng.float() * 360.0))
  var out = List<Rgb>.filled(count, [-1.0; 3])
  material.reflectances(directions[..count], directions[count..], edit out)
  for i, value in out {
    expect value == material.reflectance(directions[i], directions[count + i])
  }
}

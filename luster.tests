import crc
import random
import ./checks/made_terms { flat, rough }

// A highlight over a body whose color changes with the angle between the light and the viewer.
fn shine(light: Direction, view: Direction) -> Rgb {
  halfway =
    Direction.of(light.x + view.x, light.y + view.y, light.z + view.z) else panic("opposite")
  highlight = 30.0 * halfway.z.powi(60)
  cosine = light.x * view.x + light.y * view.y + light.z * view.z
  [highlight + 0.2 + 0.1 * cosine, highlight + 0.2, highlight + 0.2 - 0.1 * cosine]
}

fn scattered_rows(seed: Int, count: Size) -> List<Row> {
  var rng = random.new(seed)
  List.filled_by(count, _ => {
    light = Direction.from_degrees(85.0 * rng.float(), 360.0 * rng.float())
    view = Direction.from_degrees(85.0 * rng.float(), 360.0 * rng.float())
    Row { light, view, reflectance: shine(light, view) }
  })
}

fn plain_error(bytes: [u8], rows: [Row], noise_floor: F32 = 0.01) -> F64 {
  decoded = decode(bytes)
  var squares = 0.0, count = 0.0
  for row in rows {
    measured = row.reflectance else continue
    for channel, value in decoded.reflectance(row.light, row.view) {
      truth = F64(measured[channel])
      squares += ((F64(value) + F64(noise_floor)) / (truth + F64(noise_floor))).ln().powi(2)
      count += 1.0
    }
  }

  (squares / count).sqrt()
}

fn room_for(terms: Int) -> Int { 8 + 126 * terms }

test "a term that's written by hand" {
  // The gloss is 2 and the balance is 1/4, everywhere. Each color is half of the one before.
  gloss = concat([[132, 0], [0; 40]])
  color = concat([[128, 255], [0; 24], [8; 24], [16; 24]])
  balance = concat([[120, 0], [0; 8]])
  up = Direction.from_degrees(0.0, 0.0)
  expect decode(container.wrap(gloss + color + balance)).reflectance(up, up) == [0.5, 0.25, 0.125]
}

test "an encoding predicts angles that it never saw" {
  encoding = encode(scattered_rows(1, 3000), room_for(3))
  expect encoding.term_count() == 3
  expect plain_error(encoding.bytes, scattered_rows(2, 3000)) < 0.03
}

test "terms are added until the budget runs out, and each lowers the error of the bytes" {
  rows = scattered_rows(1, 500)
  errors = encode(rows, room_for(3)).errors
  expect errors.size == 4
  for count in 1..=3 {
    bytes = encode(rows, room_for(count + 1) - 1).bytes
    expect bytes.size == room_for(count)
    expect plain_error(bytes, rows).is_near(errors[count], 1e-12)
    expect errors[count] < errors[count - 1]
  }
}

test "the error of a table of several batches counts each row once" {
  rows = scattered_rows(1, 40_000)
  encoding = encode(rows, room_for(1))
  expect encoding.term_count() == 1
  expect plain_error(encoding.bytes, rows).is_near(encoding.error(), 1e-12)
}

test "a table that fits badly still gets all its terms" {
  set_time_limit(120s)
  rows = scattered_rows(1, 20_000).map(row => {
    phase = 20.0 * row.light.z * row.view.z + 9.0 * row.view.y
    Row { ..row, reflectance: [1.1 + phase.sin(), 1.1 + (1.2 * phase).sin(), 1.1 + phase.cos()] }
  })

  expect encode(rows, room_for(8)).term_count() == 8
}

// A matte table has no curves to fit. One last bit is enough to have it fitted like any other.
fn nudged(rows: [Row]) -> List<Row> {
  var color = rows[0].reflectance else panic("it's measured")
  color[0] = F32.from_bits(color[0].bits() - 1)
  rows + [Row { ..rows[0], reflectance: color }]
}

fn as_is_or_nudged(rows: [Row]) -> List<Row> {
  if each(true, false) { copy rows } else { nudged(rows) }
}

test "a plain table leaves most of a huge budget unused" {
  set_time_limit(120s)
  rows = scattered_rows(1, 500).map(row => Row { ..row, reflectance: [0.3, 0.2, 0.0] })
  encoding = encode(as_is_or_nudged(rows), Int.max_value())
  expect encoding.errors[1] < 0.001 and encoding.term_count() < 8
}

const repeat_light = Direction.from_degrees(20.0, 0.0)
const repeat_view = Direction.from_degrees(40.0, 100.0)

fn repeats_of(grays: [F32]) -> List<Row> {
  grays.map(gray => Row { light: repeat_light, view: repeat_view, reflectance: [gray; 3] })
}

fn expect_repeats_decode_as(encoding: Encoding, gray: F64) {
  for value in decode(encoding.bytes).reflectance(repeat_light, repeat_view) {
    expect F64(value).is_near(gray, 0.01 * gray)
  }
}

test "too dark and too bright by the same factor count alike" {
  encoding = encode(repeats_of([1.0, 3.0]), 134)
  expect_repeats_decode_as(encoding, 1.734)
  expect encoding.errors[0].is_near(5.190, 0.002) and encoding.errors[1].is_near(0.546, 0.002)
}

test "one dark reading doesn't outvote ninety-nine good ones" {
  encoding = encode(repeats_of(List.filled(99, F32(1)) + [F32(0)]), 134)
  expect_repeats_decode_as(encoding, 0.954)
  expect encoding.errors[0].is_near(4.592, 0.002) and encoding.errors[1].is_near(0.459, 0.002)
}

type Steps = List<u8> where 1 <= it.size <= 20

test "readings at the same angles decode as their geometric mean" (steps: Steps) {
  // From 0 to about 30.
  grays = steps.map(step => 0.01 * ((F32(step) / 22.0).exp2() - 1.0))
  mean = (grays.sum(gray => (F64(gray) + 0.01).ln()) / F64(grays.size)).exp()
  for value in decode(encode(repeats_of(grays), 134).bytes).reflectance(repeat_light, repeat_view) {
    expect (F64(value) + 0.01).is_near(mean, 0.01 * mean)
  }
}

test "a black table needs no terms" {
  rows = scattered_rows(1, 50).map(row => Row { ..row, reflectance: [0.0; 3] })
  encoding = encode(rows, 4096)
  expect encoding.bytes.size == 8 and encoding.errors == [0.0]
  expect plain_error(encoding.bytes, rows) == 0.0
}

test "the bytes of a black table give no ray, and no density" {
  rows = scattered_rows(1, 50).map(row => Row { ..row, reflectance: [0.0; 3] })
  black = Sampler(decode(encode(rows, 4096).bytes))
  expect black.draw(rows[0].view, [0.5; 3]) is none
  expect black.density(rows[0].light, rows[0].view) == 0.0
}

test "a color that's zero everywhere doesn't black out the others" {
  (red, floor) = each((F32(1), F32(1e-10)), (F32(6e6), F32(0.01)), (F32(1e28), F32(1e-45)))
  rows = scattered_rows(1, 100).map(row => Row { ..row, reflectance: [red, red / 2.0, 0.0] })
  bytes = encode(as_is_or_nudged(rows), room_for(1), floor).bytes
  expect plain_error(bytes, rows, floor) < 0.001
}

test "unmeasured rows don't change a byte" {
  measured = scattered_rows(1, 300)
  below = Direction.from_degrees(150.0, 0.0)
  var mixed: List<Row> = [Row { light: below, view: below, reflectance: none }]
  for i, row in scattered_rows(2, 300) {
    mixed.extend([measured[i], Row { ..row, reflectance: none }])
  }

  expect encode(mixed, room_for(2)) == encode(measured, room_for(2))
}

test "a table with its lights and viewers swapped has the same bytes" {
  rows = scattered_rows(1, 300)
  swapped = rows.map(row => Row { ..row, light: row.view, view: row.light })
  expect encode(swapped, room_for(1)) == encode(rows, room_for(1))
}

test "one measurement of any size sets the color everywhere" {
  size = each(F32(1e-20), 1.0, 1e28)
  row = Row { ..scattered_rows(1, 1)[0], reflectance: [size, size / 2.0, size / 4.0] }
  bytes = encode(as_is_or_nudged([row]), room_for(1), size / 100.0).bytes
  elsewhere = scattered_rows(2, 100).map(other => Row { ..other, reflectance: row.reflectance })
  expect plain_error(bytes, [row], size / 100.0) < 0.01
  expect plain_error(bytes, elsewhere, size / 100.0) < 0.05
}

// With so few angles, rows often repeat, disagree, or lie on the horizon.
data OddRow { light: u8, view: u8, azimuth: u8, powers: [i8; 3]? }
type OddRows = List<OddRow> where it.size <= 12

fn OddRow.row(self) -> Row {
  Row {
    light: Direction.from_degrees(F64(@light % 4) * 30.0, 0.0),
    view: Direction.from_degrees(F64(@view % 4) * 30.0, F64(@azimuth % 4) * 90.0),
    reflectance: @powers.map(powers => [
      odd_value(powers[0]),
      odd_value(powers[1]),
      odd_value(powers[2]),
    ]),
  }
}

fn odd_value(power: i8) -> F32 {
  if power == 1 { 0.0 } else { min(F32(power).exp2(), 1e28) }
}

test "an odd table's error is that of its bytes" (odd: OddRows, noise_floor: NoiseFloor) {
  rows = odd.map(each_row => each_row.row())
  if rows.all(row => row.reflectance is none) {
    expect encode(rows, room_for(1), noise_floor) fails CannotEncode.nothing_measured
    return
  }

  encoding = encode(rows, room_for(1), noise_floor)
  expect 0.0 <= encoding.error() <= plain_error(container.wrap([]), rows, noise_floor) + 1e-12
  expect encoding.error().is_finite()
  expect plain_error(encoding.bytes, rows, noise_floor).is_near(encoding.error(), 1e-12)
}

test "what can't be encoded is refused" {
  rows = scattered_rows(1, 2)
  expect encode(rows, each(Int.min_value(), 0, 133)) fails CannotEncode.budget_too_small
  expect encode([], 134) fails CannotEncode.nothing_measured
  negative = Row { ..rows[1], reflectance: [-1.0; 3] }
  expect encode([rows[0], negative], 134) fails BadRow.bad_reflectance(1)
}

fn expect_every_term_is_needed(encoding: Encoding, rows: [Row], noise_floor: F32 = 0.01) {
  terms = container.unwrap(encoding.bytes)
  for start in 0..terms.size by term_size {
    others = concat([terms[..start], terms[start + term_size..]])
    error = plain_error(container.wrap(others), rows, noise_floor)
    expect error > encoding.error() and error > plain_error(encoding.bytes, rows, noise_floor)
  }
}

test "leaving out any term that was kept raises the error" {
  rows = scattered_rows(3, 500)
  encoding = encode(rows, room_for(4))
  expect encoding.term_count() == 4
  expect_every_term_is_needed(encoding, rows)
}

// With one row, a later term's gain is often no larger than the rounding of a lookup.
test "a term isn't kept for a gain that a lookup rounds away" {
  set_time_limit(120s)
  colors: List<Rgb> = [
    [3.0, 4.0, 2.0],
    [5.0, 5.0, 4.0],
    [4.0, 6.0, 9.0],
    [2.0, 5.0, 7.0],
    [5.0, 1.0, 5.0],
    [5.0, 6.0, 3.0],
  ]
  (light, view) = (Direction.from_degrees(0.0, 0.0), Direction.from_degrees(45.0, 0.0))
  var lucky_count = 0
  for color in colors {
    rows = [Row { light, view, reflectance: color }]
    (matte, fitted) = (encode(rows, room_for(4)), encode(nudged(rows), room_for(4)))
    expect matte.term_count() >= 2
    expect_every_term_is_needed(matte, rows)
    expect_every_term_is_needed(fitted, nudged(rows))
    if fitted.term_count() >= 2 { lucky_count += 1 }
  }

  // The fit finds a second term for about three colors in four.
  expect lucky_count >= 3
}

test "terms that only fit the noise in a table are each needed too" {
  // The faintest noise is far finer than a term is rounded, so it takes luck to gain anything.
  (noise, least_count) = each((1e-6, 1), (1e-3, 2), (0.5, 2))
  var rng = random.new(1), rows = scattered_rows(3, 100)
  for edit row in rows {
    var color: Rgb = [0.3; 3]
    for edit value in color { value *= F32(1.0 + noise * rng.float()) }
    row.reflectance = color
  }

  encoding = encode(rows, room_for(4))
  expect encoding.term_count() >= least_count
  expect_every_term_is_needed(encoding, rows)
}

fn rough_bytes(edit rng: random.Rng, count: Size) -> List<u8> {
  var terms = List<u8>()
  for _ in 0..count { terms.extend(rough(edit rng)) }
  container.wrap(terms)
}

// Some of these are below the surface, and some are exactly on the horizon.
fn any_direction(edit rng: random.Rng) -> Direction {
  toward = Direction.from_degrees(100.0 * rng.float(), 360.0 * rng.float())
  if rng.below(10) > 0 { return toward }
  Direction.of(toward.x, toward.y, [F32(0), -0.0][rng.below(2)]) else panic("it's straight up")
}

// A checksum of the bits of many lookups, batches, rays and densities.
fn fingerprint(material: Material) -> u32 {
  var rng = random.new(1), bytes = List<u8>(), batch = List<Rgb>.filled(2000, [0.0; 3])
  lights = List.filled_by(batch.size, _ => any_direction(edit rng))
  views = List.filled_by(batch.size, _ => any_direction(edit rng))
  material.reflectances(lights, views, edit batch)
  prepared = Sampler(material)
  for i, view in views {
    for value in material.reflectance(lights[i], view) { bytes.put_le32(value.bits()) }
    for value in batch[i] { bytes.put_le32(value.bits()) }
    bytes.put_le64(prepared.density(lights[i], view).bits())
    ray = prepared.draw(view, [rng.float(), rng.float(), rng.float()]) else continue
    for part in [ray.light.x, ray.light.y, ray.light.z] { bytes.put_le32(part.bits()) }
    for weight in ray.weight { bytes.put_le64(weight.bits()) }
    bytes.put_le64(ray.density.bits())
  }

  crc.crc32(0, bytes)
}

test "stored bytes keep their lookups, rays and densities, with no fade or one from 90" {
  (count, expected) = each((1, u32(3_216_301_651)), (9, u32(634_871_870)))
  var rng = random.new(count)
  bytes = rough_bytes(edit rng, count)
  expect fingerprint(decode(bytes)) == expected
  expect fingerprint(decode_faded(bytes, 90.0)) == expected
}

test "stored bytes keep their faded lookups, rays and densities too" {
  var rng = random.new(9)
  expect fingerprint(decode_faded(rough_bytes(edit rng, 9), 60.0)) == 2_586_407_355
}

fn faded_flat(angle: F64) -> Material { decode_faded(container.wrap(flat()), angle) }

// To within 0.01%, alone and in a batch.
fn expect_gray(material: Material, light: Direction, view: Direction, gray: F64) {
  var batch = List<Rgb>.filled(1, [-1.0; 3])
  material.reflectances([light], [view], edit batch)
  for rgb in [material.reflectance(light, view), batch[0]] {
    for value in rgb { expect F64(value).is_near(gray, 1e-4 * gray) }
  }
}

test "a viewer past the fade angle sees less" {
  (zenith, gray) =
    each((0.0, 1.0), (60.0, 1.0), (70.0, 0.68404), (80.0, 0.34730), (89.0, 0.034905), (91.0, 0.0))
  (light, view) = (Direction.from_degrees(20.0, 0.0), Direction.from_degrees(zenith, 180.0))
  expect_gray(faded_flat(60.0), light, view, gray)
}

test "a fade from 0 is the cosine" {
  (zenith, gray) = each((0.0, 1.0), (30.0, 0.86603), (60.0, 0.5))
  (light, view) = (Direction.from_degrees(0.0, 0.0), Direction.from_degrees(zenith, 180.0))
  expect_gray(faded_flat(each(0.0, -0.0)), light, view, gray)
}

test "a low light fades as a low viewer does, and two low directions fade only once" {
  light = Direction.from_degrees(80.0, 0.0)
  view = Direction.from_degrees(each(20.0, 70.0, 80.0), 180.0)
  expect_gray(faded_flat(60.0), light, view, 0.34730)
  expect_gray(faded_flat(60.0), view, light, 0.34730)
}

test "the horizon is black, unless the fade angle is 90" {
  light = Direction.from_degrees(30.0, 0.0)
  view = Direction.of(1.0, 0.0, each(F32(0), -0.0)) else panic("it's a unit vector")
  for angle in [60.0, 89.999, 90.0.nextafter(0.0)] {
    expect_gray(faded_flat(angle), light, view, 0.0)
  }

  unfaded = decode(container.wrap(flat()))
  expect_gray(unfaded, light, view, 1.0)
  expect bits_of(faded_flat(90.0).reflectance(light, view))
    == bits_of(unfaded.reflectance(light, view))
}

fn bits_of(rgb: Rgb) -> List<u32> { rgb.map(value => value.bits()) }

test "a fade angle that isn't from 0 to 90 is refused, with a reason" {
  for angle in [-1.0, 90.5, F64.infinity(), F64.nan(), -5e-324, 90.0.nextafter(91.0)] {
    expect faded_flat(angle) fails BadFadeAngle { .. }
  }

  var reason = ""
  _ = faded_flat(90.5) catch e { reason = "{e}" }
  expect reason == "the fade angle is 90.5, which isn't from 0 to 90 degrees"
  expect decode_faded([], 90.5) fails Damaged.not_luster
}

// What a fade leaves of a lookup for one of its directions, in degrees and F64s.
fn plain_fade(direction: Direction, angle: F64) -> F64 {
  zenith = F64(direction.z).acos().to_degrees()
  if zenith > angle { F64(direction.z) / angle.to_radians().cos() } else { 1.0 }
}

test "a faded lookup matches the plain version, never brightens, and survives a swap" (seed: u32) {
  var rng = random.new(seed), batch = List<Rgb>.filled(130, [-1.0; 3])
  bytes = rough_bytes(edit rng, 3)
  angle = each(0.0, 90.0 * rng.float(), 89.999)
  (unfaded, faded) = (decode(bytes), decode_faded(bytes, angle))
  lights = List.filled_by(batch.size, _ => any_direction(edit rng))
  views = List.filled_by(batch.size, _ => any_direction(edit rng))
  faded.reflectances(lights, views, edit batch)
  for i, rgb in batch {
    (light, view) = (lights[i], views[i])
    expect bits_of(faded.reflectance(light, view)) == bits_of(rgb)
    expect bits_of(faded.reflectance(view, light)) == bits_of(rgb)
    factor = min(plain_fade(light, angle), plain_fade(view, angle))
    for channel, value in unfaded.reflectance(light, view) {
      // Bits are in the order of their values, and this also rules out -0.
      expect rgb[channel].bits() <= value.bits()

      // The second part is the smallest step of an F32.
      expect F64(rgb[channel]).is_near(factor * value, 1e-6 * factor * value + 1.5e-45)
    }
  }
}

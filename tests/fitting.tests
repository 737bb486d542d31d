// How close an encoding comes to its rows. checks/fits.stet and known_terms.stet try many more.

import luster { Direction, Encoding, Row, decode, encode }
import /demo/pearl
import ./helpers { as_is_or_nudged, plain_error, room_for, scattered_rows }

const repeat_light = Direction.from_degrees(20.0, 0.0)
const repeat_view = Direction.from_degrees(40.0, 100.0)

type Steps = List<u8> where 1 <= it.size <= 20

fn repeats_of(grays: [F32]) -> List<Row> {
  grays.map(gray => Row { light: repeat_light, view: repeat_view, reflectance: [gray; 3] })
}

fn expect_repeats_decode_as(encoding: Encoding, gray: F64) {
  for value in decode(encoding.bytes).reflectance(repeat_light, repeat_view) {
    expect F64(value).is_near(gray, 0.01 * gray)
  }
}

fn measured_pearl() -> List<Row> {
  pearl.measure(18, 0.0).filter(row => row.reflectance is not none)
}

test "too dark and too bright by the same factor count alike" {
  encoding = encode(repeats_of([1.0, 3.0]), 134)
  expect_repeats_decode_as(encoding, 1.734)
  expect encoding.errors[0].is_near(5.190, 0.002) and encoding.errors[1].is_near(0.546, 0.002)
}

test "readings at the same angles decode as their geometric mean" (steps: Steps) {
  // From 0 to about 30.
  grays = steps.map(step => 0.01 * ((F32(step) / 22.0).exp2() - 1.0))
  mean = (grays.sum(gray => (F64(gray) + 0.01).ln()) / F64(grays.size)).exp()
  for value in decode(encode(repeats_of(grays), 134).bytes).reflectance(repeat_light, repeat_view) {
    expect (F64(value) + 0.01).is_near(mean, 0.01 * mean)
  }
}

test "one dark reading doesn't outvote ninety-nine good ones" {
  encoding = encode(repeats_of(List.filled(99, F32(1)) + [F32(0)]), 134)
  expect_repeats_decode_as(encoding, 0.954)
  expect encoding.errors[0].is_near(4.592, 0.002) and encoding.errors[1].is_near(0.459, 0.002)
}

test "one dark row in a hundred doesn't darken the pearl" {
  set_time_limit(120s)
  (share, least_brightness, most_error) = each((F32(0), 0.93, 0.32), (F32(0.1), 0.95, 0.20))
  var rows = measured_pearl()
  expect rows.size == 11_604
  for i in 99..rows.size by 100 {
    rows[i].reflectance = rows[i].reflectance.map(c => [share * c[0], share * c[1], share * c[2]])
  }

  encoding = encode(rows, 1024)
  material = decode(encoding.bytes)
  var brightness = 0.0
  for row in rows {
    clean = pearl.reflectance(row.light, row.view)
    for channel, value in material.reflectance(row.light, row.view) {
      brightness += F64(value / clean[channel]) / F64(3 * rows.size)
    }
  }

  expect least_brightness <= brightness <= 1.03
  expect encoding.error() <= most_error
}

test "a color that's zero everywhere doesn't black out the others" {
  (red, floor) = each((F32(1), F32(1e-10)), (F32(6e6), F32(0.01)), (F32(1e28), F32(1e-45)))
  rows = scattered_rows(1, 100).map(row => Row { ..row, reflectance: [red, red / 2.0, 0.0] })
  bytes = encode(as_is_or_nudged(rows), room_for(1), floor).bytes
  expect plain_error(bytes, rows, floor) < 0.001
}

test "a table of two terms keeps its colors, near 1 and in raw counts" {
  set_time_limit(120s)
  size = each(1.0, 60_000.0)
  rows = measured_pearl().map(row => {
    (light, view) = (row.light, row.view)
    (x, y, z) = (F64(light.x + view.x), F64(light.y + view.y), F64(light.z + view.z))
    length = (x * x + y * y + z * z).sqrt()
    (h, d) = ((z / length).acos(), (length / 2.0).acos())
    red = size * max(0.0, 1.0 - 3.0 * (h / 2.0).tan().sqrt())
    green = size * max(0.0, 1.0 - 2.3 * (d / 2.0).tan())
    Row { light, view, reflectance: [F32(red), F32(green), F32(red + green)] }
  })

  encoding = encode(rows, 1024)
  (light, view) = (Direction.from_degrees(55.0, 0.0), Direction.from_degrees(55.0, 5.0))
  green = size * 57_534.0 / 60_000.0
  expect F64(decode(encoding.bytes).reflectance(light, view)[1]).is_near(green, 0.1 * green)
  expect encoding.error() <= 0.05
}

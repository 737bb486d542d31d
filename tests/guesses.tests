// Lookups between a table's rows and past them. checks/guesses.stet tries many more tables.

import luster { Direction, Rgb, Row, decode, encode }
import random
import /checks/guesses { check_lookups, is_nearly_gray }
import /checks/tables { Grid, at, coded, from_one_viewpoint, with_noise }
import /demo/pearl
import ./helpers { as_is_or_nudged, plain_error, room_for, scattered_rows }

test "an encoding predicts angles that it never saw" {
  encoding = encode(scattered_rows(1, 3000), room_for(3))
  expect encoding.term_count() == 3
  expect plain_error(encoding.bytes, scattered_rows(2, 3000)) < 0.03
}

test "the pearl's highlight doesn't go out between two rows" {
  set_time_limit(120s)
  (grid, budget, zenith, least, most) = each(
    (Grid { step: 10.0, last: 80.0 }, 512, 75.0, 17.97, 2687.0),
    (Grid { step: 15.0, last: 75.0 }, 1024, 67.0, 4.14, 778.0),
  )
  material = coded(grid.rows(pearl.reflectance), budget)
  expect least <= F64(material.reflectance(at(zenith, 0.0), at(zenith, 180.0))[1]) <= most
}

// Without the fit's cost for brightness, some of these are hundreds of times too bright.
test "there's no glint near the horizon, where nothing was measured" {
  material = decode(encode(pearl.measure(18, 0.03), 512).bytes)
  var rng = random.new(1)
  for _ in 0..5000 {
    light = Direction.from_degrees(85.0 + 5.0 * rng.float(), 0.0)
    view = Direction.from_degrees(80.0 + 10.0 * rng.float(), 180.0 * rng.float())
    expect material.reflectance(light, view)[1] < 5.0 * pearl.reflectance(light, view)[1]
  }
}

test "one measurement of any size sets the color everywhere" {
  size = each(F32(1e-20), 1.0, 1e28)
  row = Row { ..scattered_rows(1, 1)[0], reflectance: [size, size / 2.0, size / 4.0] }
  bytes = encode(as_is_or_nudged([row]), room_for(1), size / 100.0).bytes
  elsewhere = scattered_rows(2, 100).map(other => Row { ..other, reflectance: row.reflectance })
  expect plain_error(bytes, [row], size / 100.0) < 0.01
  expect plain_error(bytes, elsewhere, size / 100.0) < 0.05
}

test "a table that's 0.2 everywhere has no holes or glints" {
  set_time_limit(120s)
  (step, last, light, view) = each(
    (5.0, 90.0, at(30.0, 0.0), at(89.0, 90.0)),
    (15.0, 90.0, at(30.0, 0.0), at(87.0, 90.0)),
    (10.0, 80.0, at(30.0, 0.0), at(30.15, 180.0)),
    (30.0, 60.0, at(45.0, 0.0), at(25.0, 0.0)),
    (30.0, 60.0, at(55.0, 0.0), at(55.0, 112.0)),
  )
  material = coded(Grid { step, last }.rows((_, _) => [0.2; 3]), each(134, 512, 1024))
  for value in material.reflectance(light, view) { expect value.is_near(0.2, 0.002) }
}

test "a matte sample that's seen from one viewpoint has no glint" {
  set_time_limit(120s)
  color: Rgb = [0.3, 0.2, 0.1]
  material = coded(from_one_viewpoint(color))
  for c, value in material.reflectance(at(51.0, 0.0), at(17.0, 180.0)) {
    expect value.is_near(color[c], 0.01 * color[c])
  }
}

test "a little noise doesn't put a speck beside the mirror direction" {
  set_time_limit(120s)
  rows = with_noise(Grid { step: 10.0, last: 80.0 }.rows((_, _) => [0.2; 3]), 0.01, 1)
  for value in coded(rows).reflectance(at(30.0, 0.0), at(30.15, 180.0)) {
    expect 0.18 <= value <= 0.22
  }
}

test "a gray table has no color between its rows" {
  set_time_limit(120s)
  channel = each(2, 1)
  rows = Grid { step: 20.0, last: 80.0 }.rows((l, v) => [pearl.reflectance(l, v)[channel]; 3])
  material = coded(rows)
  expect is_nearly_gray(material.reflectance(at(78.0, 0.0), at(73.0, 142.0)))
  check_lookups("the gray pearl", material, is_nearly_gray)
}

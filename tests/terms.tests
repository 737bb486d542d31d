// How many terms an encoding keeps, and that each of them is needed.

import luster { Direction, Encoding, Rgb, Row, Sampler, decode, encode }
import random
import /coder/container
import /coder/term { term_size }
import /demo/pearl
import ./helpers { as_is_or_nudged, nudged, plain_error, room_for, scattered_rows }

fn expect_every_term_is_needed(encoding: Encoding, rows: [Row], noise_floor: F32 = 0.01) {
  terms = container.unwrap(encoding.bytes)
  for start in 0..terms.size by term_size {
    others = concat([terms[..start], terms[start + term_size..]])
    error = plain_error(container.wrap(others), rows, noise_floor)
    expect error > encoding.error() and error > plain_error(encoding.bytes, rows, noise_floor)
  }
}

test "terms are added until the budget runs out, and each lowers the error of the bytes" {
  rows = scattered_rows(1, 500)
  errors = encode(rows, room_for(3)).errors
  expect errors.size == 4
  for count in 1..=3 {
    bytes = encode(rows, room_for(count + 1) - 1).bytes
    expect bytes.size == room_for(count)
    expect plain_error(bytes, rows).is_near(errors[count], 1e-12)
    expect errors[count] < errors[count - 1]
  }
}

test "a table that fits badly still gets all its terms" {
  set_time_limit(120s)
  rows = scattered_rows(1, 20_000).map(row => {
    phase = 20.0 * row.light.z * row.view.z + 9.0 * row.view.y
    Row { ..row, reflectance: [1.1 + phase.sin(), 1.1 + (1.2 * phase).sin(), 1.1 + phase.cos()] }
  })

  expect encode(rows, room_for(8)).term_count() == 8
}

test "a pearl whose holder casts a shadow near the horizon gets all its terms" {
  set_time_limit(120s)
  rows = pearl.measure(30, 0.0).map(row => {
    is_shadowed = row.reflectance is not none and min(row.light.z, row.view.z) < 0.2
    if is_shadowed { Row { ..row, reflectance: [0.0; 3] } } else { row }
  })

  // No few products can follow the shadow's edge, so much of the error has to stay.
  encoding = encode(rows, 1024)
  expect encoding.term_count() == 8 and encoding.error() < 0.27
}

test "a plain table leaves most of a huge budget unused" {
  set_time_limit(120s)
  rows = scattered_rows(1, 500).map(row => Row { ..row, reflectance: [0.3, 0.2, 0.0] })
  encoding = encode(as_is_or_nudged(rows), Int.max_value())
  expect encoding.errors[1] < 0.001 and encoding.term_count() < 8
}

test "a black table needs no terms" {
  rows = scattered_rows(1, 50).map(row => Row { ..row, reflectance: [0.0; 3] })
  encoding = encode(rows, 4096)
  expect encoding.bytes.size == 8 and encoding.errors == [0.0]
  expect plain_error(encoding.bytes, rows) == 0.0
}

test "the bytes of a black table give no ray, and no density" {
  rows = scattered_rows(1, 50).map(row => Row { ..row, reflectance: [0.0; 3] })
  black = Sampler(decode(encode(rows, 4096).bytes))
  expect black.draw(rows[0].view, [0.5; 3]) is none
  expect black.density(rows[0].light, rows[0].view) == 0.0
}

test "leaving out any term that was kept raises the error" {
  rows = scattered_rows(3, 500)
  encoding = encode(rows, room_for(4))
  expect encoding.term_count() == 4
  expect_every_term_is_needed(encoding, rows)
}

// With one row, a later term's gain is often no larger than the rounding of a lookup.
test "a term isn't kept for a gain that a lookup rounds away" {
  set_time_limit(120s)
  colors: List<Rgb> = [
    [3.0, 4.0, 2.0],
    [5.0, 5.0, 4.0],
    [4.0, 6.0, 9.0],
    [2.0, 5.0, 7.0],
    [5.0, 1.0, 5.0],
    [5.0, 6.0, 3.0],
  ]
  (light, view) = (Direction.from_degrees(0.0, 0.0), Direction.from_degrees(45.0, 0.0))
  var lucky_count = 0
  for color in colors {
    rows = [Row { light, view, reflectance: color }]
    (matte, fitted) = (encode(rows, room_for(4)), encode(nudged(rows), room_for(4)))
    expect matte.term_count() >= 2
    expect_every_term_is_needed(matte, rows)
    expect_every_term_is_needed(fitted, nudged(rows))
    if fitted.term_count() >= 2 { lucky_count += 1 }
  }

  // The fit finds a second term for about three colors in four.
  expect lucky_count >= 3
}

test "terms that only fit the noise in a table are each needed too" {
  // The faintest noise is far finer than a term is rounded, so it takes luck to gain anything.
  (noise, least_count) = each((1e-6, 1), (1e-3, 2), (0.5, 2))
  var rng = random.new(1), rows = scattered_rows(3, 100)
  for edit row in rows {
    var color: Rgb = [0.3; 3]
    for edit value in color { value *= F32(1.0 + noise * rng.float()) }
    row.reflectance = color
  }

  encoding = encode(rows, room_for(4))
  expect encoding.term_count() >= least_count
  expect_every_term_is_needed(encoding, rows)
}

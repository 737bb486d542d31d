import luster { Direction, Row }
import random

test "the encoded pearl looks like the real one" {
  set_time_limit(120s)
  material = luster.decode(luster.encode(pearl.measure(30, 0.01), budget).bytes)
  var total_miss = 0, count = 0
  for turn in lamp_turns {
    for row in 0..tile by 6 {
      for column in 0..tile by 6 {
        (x, y) = (across(column), across(row))
        decoded = render.pixel(x, y, turn, (light, view) => material.reflectance(light, view))
        for channel, level in render.pixel(x, y, turn, pearl.reflectance) {
          total_miss += (Int(level) - Int(decoded[channel])).abs()
          count += 1
        }
      }
    }
  }

  // On average, a pixel is off by under half of one level in 255.
  expect 2 * total_miss < count
}

// Without the fit's cost for brightness, some of these are hundreds of times too bright.
test "there's no glint near the horizon, where nothing was measured" {
  material = luster.decode(luster.encode(pearl.measure(18, 0.03), 512).bytes)
  var rng = random.new(1)
  for _ in 0..5000 {
    light = Direction.from_degrees(85.0 + 5.0 * rng.float(), 0.0)
    view = Direction.from_degrees(80.0 + 10.0 * rng.float(), 180.0 * rng.float())
    expect material.reflectance(light, view)[1] < 5.0 * pearl.reflectance(light, view)[1]
  }
}

test "a pearl whose holder casts a shadow near the horizon gets all its terms" {
  set_time_limit(120s)
  rows = pearl.measure(30, 0.0).map(row => {
    is_shadowed = row.reflectance is not none and min(row.light.z, row.view.z) < 0.2
    if is_shadowed { Row { ..row, reflectance: [0.0; 3] } } else { row }
  })

  // No few products can follow the shadow's edge, so much of the error has to stay.
  encoding = luster.encode(rows, budget)
  expect encoding.term_count() == 8 and encoding.error() < 0.27
}

fn measured_pearl() -> List<Row> {
  pearl.measure(18, 0.0).filter(row => row.reflectance is not none)
}

test "one dark row in a hundred doesn't darken the pearl" {
  set_time_limit(120s)
  (share, least_brightness, most_error) = each((F32(0), 0.93, 0.32), (F32(0.1), 0.95, 0.20))
  var rows = measured_pearl()
  expect rows.size == 11_604
  for i in 99..rows.size by 100 {
    rows[i].reflectance = rows[i].reflectance.map(c => [share * c[0], share * c[1], share * c[2]])
  }

  encoding = luster.encode(rows, 1024)
  material = luster.decode(encoding.bytes)
  var brightness = 0.0
  for row in rows {
    clean = pearl.reflectance(row.light, row.view)
    for channel, value in material.reflectance(row.light, row.view) {
      brightness += F64(value / clean[channel]) / F64(3 * rows.size)
    }
  }

  expect least_brightness <= brightness <= 1.03
  expect encoding.error() <= most_error
}

test "a table of two terms keeps its colors, near 1 and in raw counts" {
  set_time_limit(120s)
  size = each(1.0, 60_000.0)
  rows = measured_pearl().map(row => {
    (light, view) = (row.light, row.view)
    (x, y, z) = (F64(light.x + view.x), F64(light.y + view.y), F64(light.z + view.z))
    length = (x * x + y * y + z * z).sqrt()
    (h, d) = ((z / length).acos(), (length / 2.0).acos())
    red = size * max(0.0, 1.0 - 3.0 * (h / 2.0).tan().sqrt())
    green = size * max(0.0, 1.0 - 2.3 * (d / 2.0).tan())
    Row { light, view, reflectance: [F32(red), F32(green), F32(red + green)] }
  })

  encoding = luster.encode(rows, 1024)
  (light, view) = (Direction.from_degrees(55.0, 0.0), Direction.from_degrees(55.0, 5.0))
  green = size * 57_534.0 / 60_000.0
  expect F64(luster.decode(encoding.bytes).reflectance(light, view)[1]).is_near(green, 0.1 * green)
  expect encoding.error() <= 0.05
}

test "under the window, both ways show the same pearl, and the right one has less noise" {
  set_time_limit(120s)
  sampler = Sampler(luster.decode(luster.encode(pearl.measure(18, 0.0), 512).bytes))
  bytes = window_picture(sampler)
  pixels = bytes.strip_prefix("P6 480 240 255\n") else panic("the header is wrong")
  expect pixels.size == 3 * 480 * 240
  var rng = random.new(2), squares = [0, 0], lean = 0, count = 0
  for row in 0..tile by 12 {
    for column in 0..tile by 12 {
      (x, y) = (across(column), -across(row))
      settled = Int(sky.pixel(x, y, sampler, :by_shine, 1000, edit rng)[1])
      lean += Int(sky.pixel(x, y, sampler, :by_cosine, 1000, edit rng)[1]) - settled
      for side in 0..2 {
        squares[side] += (Int(pixels[3 * (480 * row + 240 * side + column) + 1]) - settled).pow(2)
      }

      count += 1
    }
  }

  // With many rays, the two ways differ by under one level in 255, on average.
  expect lean.abs() < count
  expect 3 * squares[1] < 2 * squares[0]

  // The window's reflection is on the same side as the window.
  left = sky.pixel(-0.3, 0.3, sampler, :by_shine, 1000, edit rng)
  right = sky.pixel(0.3, 0.3, sampler, :by_shine, 1000, edit rng)
  expect left[1] > right[1] + 10
}

test "the pearl fades past the angle, and its damaged bytes are still refused" {
  set_time_limit(120s)
  var bytes = luster.encode(pearl.measure(18, 0.0), 1024).bytes
  (unfaded, faded) = (luster.decode(bytes), luster.decode_faded(bytes, 80.0))
  light = Direction.from_degrees(40.0, 0.0)
  for azimuth in [180.0, 77.0] {
    (inside, past) = (Direction.from_degrees(79.0, azimuth), Direction.from_degrees(85.0, azimuth))
    for channel, value in unfaded.reflectance(light, past) {
      expect (faded.reflectance(light, past)[channel] / value).is_near(0.50191, 1e-4 * 0.50191)
    }

    for channel, value in unfaded.reflectance(light, inside) {
      expect faded.reflectance(light, inside)[channel].bits() == value.bits()
    }
  }

  bytes[500] ^= 4
  expect luster.decode(bytes) fails luster.Damaged.bad_checksum
  expect luster.decode_faded(bytes, 80.0) fails luster.Damaged.bad_checksum
}

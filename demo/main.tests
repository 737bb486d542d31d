import random

test "the encoded pearl looks like the real one" {
  set_time_limit(120s)
  material = luster.decode(luster.encode(pearl.measure(30, 0.01), budget).bytes)
  var total_miss = 0, count = 0
  for turn in lamp_turns {
    for row in 0..tile by 6 {
      for column in 0..tile by 6 {
        (x, y) = (across(column), across(row))
        decoded = render.pixel(x, y, turn, (light, view) => material.reflectance(light, view))
        for channel, level in render.pixel(x, y, turn, pearl.reflectance) {
          total_miss += (Int(level) - Int(decoded[channel])).abs()
          count += 1
        }
      }
    }
  }

  // On average, a pixel is off by under half of one level in 255.
  expect 2 * total_miss < count
}

test "under the window, both ways show the same pearl, and the right one has less noise" {
  set_time_limit(120s)
  sampler = Sampler(luster.decode(luster.encode(pearl.measure(18, 0.0), 512).bytes))
  bytes = window_picture(sampler)
  pixels = bytes.strip_prefix("P6 480 240 255\n") else panic("the header is wrong")
  expect pixels.size == 3 * 480 * 240
  var rng = random.new(2), squares = [0, 0], lean = 0, count = 0
  for row in 0..tile by 12 {
    for column in 0..tile by 12 {
      (x, y) = (across(column), -across(row))
      settled = Int(sky.pixel(x, y, sampler, :by_shine, 1000, edit rng)[1])
      lean += Int(sky.pixel(x, y, sampler, :by_cosine, 1000, edit rng)[1]) - settled
      for side in 0..2 {
        squares[side] += (Int(pixels[3 * (480 * row + 240 * side + column) + 1]) - settled).pow(2)
      }

      count += 1
    }
  }

  // With many rays, the two ways differ by under one level in 255, on average.
  expect lean.abs() < count
  expect 3 * squares[1] < 2 * squares[0]

  // The window's reflection is on the same side as the window.
  left = sky.pixel(-0.3, 0.3, sampler, :by_shine, 1000, edit rng)
  right = sky.pixel(0.3, 0.3, sampler, :by_shine, 1000, edit rng)
  expect left[1] > right[1] + 10
}

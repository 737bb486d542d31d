import ./angles { Direction }
import ./material { from_terms }

fn expect_terms_give(color: Rgb, count: Size, expected: Rgb, share: F64) {
  (light, view) = (Direction.from_degrees(20.0, 0.0), Direction.from_degrees(70.0, 100.0))
  for c, value in from_terms(terms_for(color, count)).reflectance(light, view) {
    expect F64(value).is_near(expected[c], share * expected[c])
  }
}

test "one term holds any color whose values are within a factor of 10,000" (a: u16, b: u16) {
  color: Rgb = [F32(10).pow(-F32(a) / 16_384.0), 1.0, F32(10).pow(-F32(b) / 16_384.0)]
  expect_terms_give(color, 1, color, 0.01)
}

// The coarse step that reaches the dim value is too coarse for the two that are close together.
test "one term holds two values that are a little apart, and one that's far from them" {
  other = each(F32(1.02e-4), 1.05e-4, 0.98, 0.985)
  for i in 0..300 {
    color: Rgb = [1e-4 + 1e-7 * F32(i), 1.0, other]
    expect_terms_give(color, 1, color, 0.01)
  }
}

test "three terms hold any color" {
  color: Rgb = [1e28, each(F32(0), 1e-45, 1e-40, 0.3), each(F32(1e-30), 0.3, 1e28)]
  expect_terms_give(color, each(3, 4), color, 0.01)
}

test "a value that's out of a term's reach is black, and doesn't spoil the others" {
  expect_terms_give([0.9, 0.5, each(F32(1e-10), 1e-30)], 1, [0.9, 0.5, 0.0], 0.001)
}

test "two terms part the values where they're farthest apart" {
  color: Rgb = each([F32(1e-20), 3.0, 1.0], [F32(1e20), 3.0, 1.0], [F32(0), 1e20, 1.0])
  expect_terms_give(color, 2, color, 0.002)
}

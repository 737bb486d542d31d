fn after_rounding(knots: [F64], weights: [F64]) -> List<F64> {
  var rounded = List.filled(header_size + knots.size, u8(0))
  round(knots, weights, edit rounded)
  List.filled_by(knots.size, i => F64(knot_of(rounded, i)))
}

test "the scale, worked by hand" {
  // The top is 2^1, and each code is an eighth of an octave.
  rounded: List<u8> = [132, 255, 0, 8, 24, 255]
  expect List.filled_by(4, i => F64(knot_of(rounded, i))) == [2.0, 1.0, 0.25, 0.0]
}

test "the ends of the scale are positive and finite" {
  level = knot_of([each(u8(0), 255), each(u8(0), 255), each(u8(0), 254)], 0)
  expect 5e-20 < level < 4e9
}

test "a curve over ten octaves is rounded to within 2%" (heights: List<u8>, octave: i8) {
  knots = heights.map(height => (F64(height) / 25.5 + F64(octave) / 8.0).exp2())
  rounded = after_rounding(knots, knots.map(knot => 1.0 / (knot * knot)))
  var squares = 0.0
  for i, knot in knots { squares += (rounded[i] / knot - 1.0).powi(2) }
  expect squares <= F64(knots.size) * 0.02 * 0.02
}

test "a flat curve gets a finer step" {
  knots = [1.01, 1.02, 1.1, 1.17]
  for i, level in after_rounding(knots, [1.0; 4]) { expect level.is_near(knots[i], 0.0005) }
}

test "a tiny knot stretches the scale only if it matters" {
  knots = [1.0, 0.9, 1e-6]
  expect after_rounding(knots, [1.0, 1.0, 1.0])[2] == 0.0
  expect after_rounding(knots, [1.0, 1.0, 1e12])[2].is_near(1e-6, 5e-8)
}

test "zero stays exactly zero" {
  expect after_rounding([0.0, 1.0], [1.0, 1.0]) == [0.0, 1.0]
  expect after_rounding([0.0, 0.0], [1.0, 1.0]) == [0.0, 0.0]
}

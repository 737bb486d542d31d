import random

test "a knot that would be negative is 0, and its neighbor makes up for it" {
  matrix = Band { diagonal: [2.0, 2.0], beside: [1.0, 0.0] }
  expect Quadratic { matrix, target: [4.0, 5.0] }.minimize() == [1.0, 2.0]

  // If it could be negative, this would be [3, -2].
  expect Quadratic { matrix, target: [4.0, -1.0] }.minimize() == [2.0, 0.0]
}

test "no knot of the answer can move to lower the error" (seed: u32) {
  var rng = random.new(seed), problem = Quadratic<40>.zero()
  for i in 0..40 {
    problem.matrix.diagonal[i] = 2.0 + rng.float()
    if i < 39 { problem.matrix.beside[i] = 2.0 * rng.float() - 1.0 }
    problem.target[i] = 3.0 * rng.float() - 1.0
  }

  curve = problem.minimize()
  for i, product in problem.matrix.times(curve) {
    slope = product - problem.target[i]
    expect if curve[i] == 0.0 { slope >= -1e-9 } else { curve[i] > 0.0 and slope.abs() < 1e-9 }
  }
}

test "knots with no measurements follow their own run" {
  // Only knots 0, 2 and 7 are measured, as 1, 3 and 9.
  var problem = Quadratic<8>.zero()
  for (i, value) in [(0, 1.0), (2, 3.0), (7, 9.0)] {
    (problem.matrix.diagonal[i], problem.target[i]) = (1.0, value)
  }

  problem.smooth([1.0; 8], 4, 1e-6)
  expected = [1.0, 2.0, 3.0, 3.0, 9.0, 9.0, 9.0, 9.0]
  for i, knot in problem.minimize() { expect knot.is_near(expected[i], 1e-4) }
}

test "trimming lowers a peak, and leaves alone a dim knot that's barely measured" {
  curve = [1.0, 0.5, 1.0, 9.5]
  var problem = Quadratic<4>.zero()
  for i, weight in [1.0, 1e-9, 1.0, 1.0] {
    (problem.matrix.diagonal[i], problem.target[i]) = (weight, weight * curve[i])
  }

  // The mean is 3, and the peak is pulled there as hard as to its measurement.
  problem.trim_peaks(curve, [0.25; 4], 4.0)
  for i, knot in problem.minimize() { expect knot.is_near([1.0, 0.5, 1.0, 6.25][i], 1e-9) }
}

test "a curve that nothing determines is 0" {
  var problem = Quadratic<4>.zero()
  problem.smooth([each(0.0, 1.0); 4], 4, 1.0)
  expect problem.minimize() == [0.0; 4]
}

// Finds the best nonnegative knots for one curve, while all other curves stay as they are.

import math
import ./moments { Band }

// The squared error as a function of a curve's knots x:  x·(matrix x) - 2 target·x + a constant.
pub data Quadratic<n> { matrix: Band<n>, target: [F64; n] }

pub fn Quadratic.zero() -> Quadratic<n> { Quadratic { matrix: Band<n>.zero(), target: [0.0; n] } }

// What a curve pays besides its squared error.
pub data Penalty<n> {
  run: Size,  // The curve is made of unrelated runs of this many knots each.
  jump: F64,  // The strength of the cost for jumps within a run.
  peak: F64,  // The strength of the cost for peaks, in which each knot counts by its weight.
  weights: [F64; n],
}

// Returns the problem with a penalty's costs added, as they are near the curve's present knots.
pub fn Quadratic.with_penalty(self, curve: [F64; n], penalty: Penalty<n>) -> Quadratic<n> {
  var problem = self

  // Trimming solves the problem so far to see which knots would be peaks, so it comes last.
  problem.smooth(curve, penalty.run, penalty.jump)
  problem.trim_peaks(curve, penalty.weights, penalty.peak)
  problem
}

// Adds a cost for each relative jump between neighbors, so that a knot with no measurements near it
// follows the knots that have some. The curve is made of unrelated runs of `run` knots each.
fn Quadratic.smooth(edit self, curve: [F64; n], run: Size, strength: F64) {
  require run > 0

  peak = curve.max() else return
  if peak == 0.0 { return }
  for i in 1..n {
    if i % run == 0 { continue }

    // Without a share of the peak, two knots at 0 would be tied together infinitely hard.
    size = (curve[i - 1] + curve[i]) / 2.0 + peak / 100.0
    link = strength / (size * size)
    @matrix.diagonal[i - 1] += link
    @matrix.diagonal[i] += link
    @matrix.beside[i - 1] -= link
  }
}

// Adds a cost for the weighted square of how far a knot stands above the curve's mean. A knot
// below the mean pays nothing, or one that the measurements barely touch would sink to 0.
fn Quadratic.trim_peaks(edit self, curve: [F64; n], weights: [F64; n], strength: F64) {
  total = math.sum_of_pairs(curve, weights, (knot, weight) => knot * weight.sqrt())
  mean = total / F64(weights.count(weight => weight > 0.0))
  for i, untrimmed in @minimize() {
    scale = weights[i].sqrt()
    if untrimmed * scale > mean {
      @matrix.diagonal[i] += strength * weights[i]
      @target[i] += strength * scale * mean
    }
  }
}

// The set of knots at 0 can go around in a cycle, and then a nearly best answer will do.
const max_rounds = 12

// An active set method. It pins negative knots at 0, frees those that would rise, and solves again.
pub fn Quadratic.minimize(self) -> [F64; n] {
  claim every knot in result { knot >= 0.0 }

  var is_pinned = [false; n], curve = [0.0; n]
  for _ in 0..max_rounds {
    curve = @solve(is_pinned)
    product = @matrix.times(curve)
    was_pinned = is_pinned
    for i in 0..n {
      is_pinned[i] = if was_pinned[i] { product[i] >= @target[i] } else { curve[i] < 0.0 }
    }

    if is_pinned == was_pinned { break }
  }

  var best = [0.0; n]
  for i, knot in curve {
    if knot > 0.0 { best[i] = knot }
  }

  best
}

// Tridiagonal elimination. A knot that's pinned, or that nothing determines, is 0.
fn Quadratic.solve(self, is_pinned: [Bool; n]) -> [F64; n] {
  var ratios = [0.0; n], curve = [0.0; n]
  var link = 0.0, ratio = 0.0, knot = 0.0
  for i in 0..n {
    pivot = @matrix.diagonal[i] - link * ratio
    if is_pinned[i] or pivot <= 1e-12 * @matrix.diagonal[i] {
      (ratio, knot) = (0.0, 0.0)
    } else {
      (ratio, knot) = (@matrix.beside[i] / pivot, (@target[i] - link * knot) / pivot)
    }

    (ratios[i], curve[i], link) = (ratio, knot, @matrix.beside[i])
  }

  for i in reverse 1..n { curve[i - 1] -= ratios[i - 1] * curve[i] }
  curve
}

// Boils any number of points down to a fixed set of sums, which stand in for the error near a fit.
//
// Any sum of terms is a linear interpolation of its values x on the grid of all knots. So with a
// parabola in place of each squared miss, the squared error is  x·Ax - 2 b·x + a constant.  That
// has the real height and slope at the fit that it was summed for, and strays as x moves away.
// A point only touches the corners of its cell, so A only links a knot to its neighbors. A place
// with no points adds nothing to either.

import math
import parallel
import ./cell { Cell, Sums }
import ./highlights { Bracket, SpreadKnot }
import ./measurements { NoiseFloor, parabola_at }
import ./term {
  ColorCurve, Grid, Term, empty_grid, gloss_knots, spread_knots, color_knots, balance_knots,
}

// Knots i and j of a curve that are the same or adjacent are its pair number i + j.
pub const gloss_pairs = 2 * gloss_knots - 1
pub const balance_pairs = 2 * balance_knots - 1

// A symmetric tridiagonal matrix. `beside[i]` links knots i and i + 1, so the last is 0.
pub data Band<n> { diagonal: [F64; n], beside: [F64; n] }

pub fn Band.zero() -> Band<n> { Band { diagonal: [0.0; n], beside: [0.0; n] } }

pub type Moments {
  // A, as a band along the color curve for each gloss pair and balance pair.
  bands: List<Band<color_knots>>,
  pub readonly target: Grid,  // b
  pub readonly constant: F64 = 0.0,

  // How many values were measured, and about how many of them stand above the noise floor.
  pub readonly value_count: F64 = 0.0,
  pub readonly signal: F64 = 0.0,
} where bands.size == gloss_pairs * balance_pairs

pub fn Moments.of(cells: [Cell], fitted: Grid?, noise_floor: NoiseFloor) -> Moments {
  var moments = Moments {
    bands: List.filled(gloss_pairs * balance_pairs, Band<color_knots>.zero()),
    target: empty_grid(),
  }

  for i, sums in parallel.map(cells, cell => cell.sums(fitted, noise_floor)) {
    moments.add(cells[i], sums)
  }

  moments
}

fn Moments.add(edit self, cell: Cell, sums: Sums) {
  for channel in 0..3 {
    @constant += sums.constant[channel]
    @value_count += F64(cell.point_count())
    @signal += sums.signal[channel]
    at = channel * spread_knots + cell.spread
    for i in 0..3 {
      for k in 0..3 {
        edit band = @bands[(2 * cell.gloss + i) * balance_pairs + 2 * cell.balance + k]
        band.diagonal[at] += sums.weights[i][k][0][channel]
        band.beside[at] += sums.weights[i][k][1][channel]
        band.diagonal[at + 1] += sums.weights[i][k][2][channel]
      }
    }

    for i in 0..2 {
      for k in 0..2 {
        edit target = @target[(cell.gloss + i) * balance_knots + cell.balance + k]
        target[at] += sums.targets[i][k][0][channel]
        target[at + 1] += sums.targets[i][k][1][channel]
      }
    }
  }
}

// In the mirror direction, the halfway vector is the normal, and the light is as high as the
// viewer. So the gloss is at its first knot and the balance at its last, which leaves one of the
// grid's color curves, and one band.
const mirror_gloss = 0
const mirror_balance = balance_knots - 1
const mirror_curve = mirror_gloss * balance_knots + mirror_balance
const mirror_band = 2 * mirror_gloss * balance_pairs + 2 * mirror_balance

// Pulls a fitted highlight that's outside its bracket back toward it, as hard as one row would. The
// squared error at the fit stays that of the rows alone.
pub fn Moments.add_bracket(
  edit self,
  knot: SpreadKnot,
  bracket: Bracket,
  fitted: Grid,
  noise_floor: NoiseFloor,
) {
  for channel in 0..3 {
    at = channel * spread_knots + knot
    value = fitted[mirror_curve][at]
    nearest = max(F64(bracket.low[channel]), min(value, F64(bracket.high[channel])))
    parabola = parabola_at(value, nearest, noise_floor)
    @bands[mirror_band].diagonal[at] += parabola.weight
    @target[mirror_curve][at] += parabola.target
    @constant += (2.0 * parabola.target - parabola.weight * value) * value
  }
}

// Sets `product` to Ax, for a term's values x.
pub simd fn Moments.multiply(self, term: Term, edit product: Grid) {
  for i in 0..gloss_knots {
    for k in 0..balance_knots {
      var sum = Band<color_knots>.zero()
      for near_i in max(i - 1, 0)..min(i + 2, gloss_knots) {
        for near_k in max(k - 1, 0)..min(k + 2, balance_knots) {
          shape = term.gloss[near_i] * term.balance[near_k]
          band = @bands[(i + near_i) * balance_pairs + k + near_k]
          add_scaled(edit sum.diagonal, band.diagonal, shape)
          add_scaled(edit sum.beside, band.beside, shape)
        }
      }

      product[i * balance_knots + k] = sum.times(term.color)
    }
  }
}

// What's left of A once a term's color curve is fixed. It links each gloss pair and balance pair.
pub simd fn Moments.given_color(self, color: ColorCurve) -> [[F64; balance_pairs]; gloss_pairs] {
  var squares = Band<color_knots>.zero()
  for j in 0..color_knots { squares.diagonal[j] = pair_product(color, 2 * j) }
  for j in 0..color_knots - 1 { squares.beside[j] = pair_product(color, 2 * j + 1) }
  var links = [[0.0; balance_pairs]; gloss_pairs]
  for p in 0..gloss_pairs {
    for r in 0..balance_pairs {
      band = @bands[p * balance_pairs + r]
      links[p][r] =
        math.dot(band.diagonal, squares.diagonal) + math.dot(band.beside, squares.beside)
    }
  }

  links
}

// What's left of A once a term's other two curves are fixed.
pub simd fn Moments.given_shape(self, term: Term) -> Band<color_knots> {
  var sum = Band<color_knots>.zero()
  for p in 0..gloss_pairs {
    for r in 0..balance_pairs {
      shape = pair_product(term.gloss, p) * pair_product(term.balance, r)
      band = @bands[p * balance_pairs + r]
      add_scaled(edit sum.diagonal, band.diagonal, shape)
      add_scaled(edit sum.beside, band.beside, shape)
    }
  }

  sum
}

// The sum of curve[i] * curve[j] over the knots that make up a pair, in either order.
pub inline fn pair_product(curve: [F64], pair: Size) -> F64 {
  curve[pair / 2] * curve[(pair + 1) / 2] * F64(1 + pair % 2)
}

pub inline fn Band.times(self, curve: [F64; n]) -> [F64; n] {
  var product = [0.0; n]
  product[0] = @diagonal[0] * curve[0] + @beside[0] * curve[1]
  for i in 1..n - 1 {
    product[i] = @beside[i - 1] * curve[i - 1] + @diagonal[i] * curve[i] + @beside[i] * curve[i + 1]
  }

  product[n - 1] = @beside[n - 2] * curve[n - 2] + @diagonal[n - 1] * curve[n - 1]
  product
}

pub inline fn add_scaled(edit sum: ColorCurve, curve: ColorCurve, scale: F64) {
  for j in 0..color_knots { sum[j] += scale * curve[j] }
}

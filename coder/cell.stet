// Groups the points by the cell of the grid that they lie in. A cell's points all touch the same
// eight corners, so they can be summed without going to the whole grid for each one.

import ./angles { Unit, locate }
import ./material { Rgb }
import ./measurements { NoiseFloor, Point, weight_of }
import ./term { gloss_knots, spread_knots, balance_knots }

// A cell lies between these knots of the three curves and the next ones.
pub type Cell {
  pub readonly gloss: Int where 0 <= it < gloss_knots - 1,
  pub readonly balance: Int where 0 <= it < balance_knots - 1,
  pub readonly spread: Int where 0 <= it < spread_knots - 1,
  pub readonly brightest: Rgb = [0.0; 3],
  samples: List<Sample> = [],
}

// A point, by how far it is across its cell along each curve.
data Sample { gloss: Unit, balance: Unit, spread: Unit, reflectance: Rgb }

// Returns the cells that have any points.
pub fn cells_of(points: [Point]) -> List<Cell> {
  var cells = Map<(u8, u8, u8), Cell>()
  for point in points {
    gloss = locate(point.position.gloss, gloss_knots)
    balance = locate(point.position.balance, balance_knots)
    spread = locate(point.position.spread, spread_knots)
    edit cell = cells.get_or_insert((gloss.knot, balance.knot, spread.knot), Cell {
      gloss: gloss.knot,
      balance: balance.knot,
      spread: spread.knot,
    })

    for c, value in point.reflectance { cell.brightest[c] = max(cell.brightest[c], value) }
    cell.samples.push(Sample {
      gloss: gloss.fraction,
      balance: balance.fraction,
      spread: spread.fraction,
      reflectance: point.reflectance,
    })
  }

  cells.values()
}

// Red, green and blue, and a spare that fills a vector.
const lanes = 4
type Colors = [F64; lanes]

// One cell's share of the Moments. The indexes run along the gloss, the balance and the spread.
pub data Sums {
  weights: [[[Colors; 3]; 3]; 3] = [[[[0.0; lanes]; 3]; 3]; 3],  // For each pair of knots.
  targets: [[[Colors; 2]; 2]; 2] = [[[[0.0; lanes]; 2]; 2]; 2],  // For each knot.
  constant: Colors = [0.0; lanes],
}

pub simd fn Cell.sums(self, noise_floor: NoiseFloor) -> Sums {
  var sums = Sums {}
  for sample in @samples {
    measured = colors_of(sample.reflectance)
    var weight = [0.0; lanes], target = [0.0; lanes]
    for c in 0..lanes {
      weight[c] = weight_of(measured[c], noise_floor)
      target[c] = weight[c] * measured[c]
      sums.constant[c] += target[c] * measured[c]
    }

    share_out(
      edit sums.weights,
      weight,
      pair_shares(sample.gloss),
      pair_shares(sample.balance),
      pair_shares(sample.spread),
    )
    share_out(
      edit sums.targets,
      target,
      knot_shares(sample.gloss),
      knot_shares(sample.balance),
      knot_shares(sample.spread),
    )
  }

  sums
}

inline fn colors_of(rgb: Rgb) -> Colors { [F64(rgb[0]), F64(rgb[1]), F64(rgb[2]), 0.0] }

// How much a sample weighs on the two knots around it.
inline fn knot_shares(fraction: Unit) -> [F64; 2] { [1.0 - F64(fraction), F64(fraction)] }

// The same, for their three pairs.
inline fn pair_shares(fraction: Unit) -> [F64; 3] {
  [near, far] = knot_shares(fraction)
  [near * near, near * far, far * far]
}

inline fn share_out<n>(
  edit sums: [[[Colors; n]; n]; n],
  value: Colors,
  gloss: [F64; n],
  balance: [F64; n],
  spread: [F64; n],
) {
  for i in 0..n {
    for k in 0..n {
      share = gloss[i] * balance[k]
      for j in 0..n {
        for c in 0..lanes { sums[i][k][j][c] += share * (spread[j] * value[c]) }
      }
    }
  }
}

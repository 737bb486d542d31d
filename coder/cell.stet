// Groups the points by the cell of the grid that they lie in. A cell's points all touch the same
// eight corners, so they can be summed without going to the whole grid for each one.

import ./angles { Unit, locate }
import ./material { Rgb }
import ./measurements { NoiseFloor, Point, parabola_at }
import ./term { Grid, gloss_knots, spread_knots, balance_knots }

// A cell lies between these knots of the three curves and the next ones.
pub type Cell {
  pub readonly gloss: Int where 0 <= it < gloss_knots - 1,
  pub readonly balance: Int where 0 <= it < balance_knots - 1,
  pub readonly spread: Int where 0 <= it < spread_knots - 1,
  pub readonly brightest: Rgb = [0.0; 3],
  samples: List<Sample> = [],
}

// A point, by how far it is across its cell along each curve.
data Sample { gloss: Unit, balance: Unit, spread: Unit, reflectance: Rgb }

// Returns the cells that have any points.
pub fn cells_of(points: [Point]) -> List<Cell> {
  var cells = Map<(u8, u8, u8), Cell>()
  for point in points {
    gloss = locate(point.position.gloss, gloss_knots)
    balance = locate(point.position.balance, balance_knots)
    spread = locate(point.position.spread, spread_knots)
    edit cell = cells.get_or_insert((gloss.knot, balance.knot, spread.knot), Cell {
      gloss: gloss.knot,
      balance: balance.knot,
      spread: spread.knot,
    })

    for c, value in point.reflectance { cell.brightest[c] = max(cell.brightest[c], value) }
    cell.samples.push(Sample {
      gloss: gloss.fraction,
      balance: balance.fraction,
      spread: spread.fraction,
      reflectance: point.reflectance,
    })
  }

  cells.values()
}

pub fn Cell.point_count(self) -> Size { @samples.size }

// Red, green and blue, and a spare that fills a vector.
const lanes = 4
type Colors = [F64; lanes]

// One cell's share of the Moments. The indexes run along the gloss, the balance and the spread.
pub data Sums {
  weights: [[[Colors; 3]; 3]; 3] = [[[[0.0; lanes]; 3]; 3]; 3],  // For each pair of knots.
  targets: [[[Colors; 2]; 2]; 2] = [[[[0.0; lanes]; 2]; 2]; 2],  // For each knot.
  constant: Colors = [0.0; lanes],
  signal: Colors = [0.0; lanes],
}

// Sums each sample's parabola at its fitted value, or at its measured one if there's no fit yet.
pub simd fn Cell.sums(self, fitted: Grid?, noise_floor: NoiseFloor) -> Sums {
  // This is three loops and not one, so that the processor can work on several samples at once.
  values = if fitted is some(grid) {
    @values_in(grid)
  } else {
    @samples.map(sample => colors_of(sample.reflectance))
  }

  var sums = Sums {}, parabolas = List.filled(@samples.size, ([0.0; lanes], [0.0; lanes]))
  for i, sample in @samples {
    (value, measured) = (values[i], colors_of(sample.reflectance))
    var weight = [0.0; lanes], target = [0.0; lanes]
    for c in 0..lanes {
      parabola = parabola_at(value[c], measured[c], noise_floor)
      (weight[c], target[c]) = (parabola.weight, parabola.target)
      sums.constant[c] += parabola.constant
      sums.signal[c] += (measured[c] / (measured[c] + F64(noise_floor))).powi(2)
    }

    parabolas[i] = (weight, target)
  }

  for i, sample in @samples {
    (weight, target) = parabolas[i]
    share_out(
      edit sums.weights,
      weight,
      pair_shares(sample.gloss),
      pair_shares(sample.balance),
      pair_shares(sample.spread),
    )
    share_out(
      edit sums.targets,
      target,
      knot_shares(sample.gloss),
      knot_shares(sample.balance),
      knot_shares(sample.spread),
    )
  }

  sums
}

// The grid's value at each sample.
inline fn Cell.values_in(self, grid: Grid) -> List<Colors> {
  var corners = [[[[0.0; lanes]; 2]; 2]; 2]
  for i in 0..2 {
    for k in 0..2 {
      curve = grid[(@gloss + i) * balance_knots + @balance + k]
      for j in 0..2 {
        for c in 0..3 { corners[i][k][j][c] = curve[c * spread_knots + @spread + j] }
      }
    }
  }

  @samples.map(sample => {
    (gloss, balance, spread) =
      (knot_shares(sample.gloss), knot_shares(sample.balance), knot_shares(sample.spread))
    var value = [0.0; lanes]
    for i in 0..2 {
      for k in 0..2 {
        share = gloss[i] * balance[k]
        for c in 0..lanes {
          value[c] += share * (spread[0] * corners[i][k][0][c] + spread[1] * corners[i][k][1][c])
        }
      }
    }

    value
  })
}

inline fn colors_of(rgb: Rgb) -> Colors { [F64(rgb[0]), F64(rgb[1]), F64(rgb[2]), 0.0] }

// How much a sample weighs on the two knots around it.
inline fn knot_shares(fraction: Unit) -> [F64; 2] { [1.0 - F64(fraction), F64(fraction)] }

// The same, for their three pairs.
inline fn pair_shares(fraction: Unit) -> [F64; 3] {
  [near, far] = knot_shares(fraction)
  [near * near, near * far, far * far]
}

inline fn share_out<n>(
  edit sums: [[[Colors; n]; n]; n],
  value: Colors,
  gloss: [F64; n],
  balance: [F64; n],
  spread: [F64; n],
) {
  for i in 0..n {
    for k in 0..n {
      share = gloss[i] * balance[k]
      for j in 0..n {
        for c in 0..lanes { sums[i][k][j][c] += share * (spread[j] * value[c]) }
      }
    }
  }
}

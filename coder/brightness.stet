// How bright a table is along each curve. The fit uses that to start a term dark where the table
// is, and to keep it from being far brighter than anything that was measured.

import ./cell { Cell }
import ./measurements { NoiseFloor }
import ./term { Term, gloss_knots, spread_knots, color_knots, balance_knots, peak_of }

// A number for each knot of each curve.
pub data PerKnot {
  gloss: [F64; gloss_knots] = [0.0; gloss_knots],
  color: [F64; color_knots] = [0.0; color_knots],
  balance: [F64; balance_knots] = [0.0; balance_knots],
}

// Every measurement here has the noise floor added.
pub type Brightness {
  pub readonly brightest: F64,
  brightest_by_color: [F64; 3],

  // For each knot, the brightest measurement on its darker side. It's 0 if neither side has any.
  pub readonly ceilings: PerKnot,

  // Weights for the square of each knot. A term's three weighted sums multiply to its mean square,
  // relative to the brightest measurement that's at least as far from the mirror direction.
  pub readonly weights: PerKnot,
}

pub fn Brightness.of(cells: [Cell], noise_floor: NoiseFloor) -> Brightness {
  peaks = peaks_of(cells, noise_floor)
  ceilings = PerKnot {
    gloss: darker_sides(peaks.gloss),
    color: darker_sides(peaks.color),
    balance: darker_sides(peaks.balance),
  }

  var brightest_by_color = [0.0; 3]
  for channel, edit brightest in brightest_by_color {
    brightest = peak_of(peaks.color.chunk(channel, spread_knots))
  }

  Brightness {
    brightest: peak_of(peaks.gloss),
    brightest_by_color,
    ceilings,
    weights: weights_for(peaks, ceilings),
  }
}

// How bright a term gets, as a share of the brightest measurement, in the color where that's most.
pub fn Brightness.share_of(self, term: Term) -> F64 {
  var relative = term
  for channel, brightest in @brightest_by_color {
    for edit knot in relative.color.chunk(channel, spread_knots) { knot /= brightest }
  }

  relative.peak()
}

// The brightest measurement between each knot and the next. It's 0 where there's none.
fn peaks_of(cells: [Cell], noise_floor: NoiseFloor) -> PerKnot {
  var peaks = PerKnot {}
  for cell in cells {
    for channel, brightest in cell.brightest {
      size = F64(brightest) + F64(noise_floor)
      raise(edit peaks.gloss[cell.gloss], size)
      raise(edit peaks.color[channel * spread_knots + cell.spread], size)
      raise(edit peaks.balance[cell.balance], size)
    }
  }

  peaks
}

inline fn raise(edit peak: F64, size: F64) { peak = max(peak, size) }

// The last knot of a color has no peak, so one color doesn't reach into the next.
fn darker_sides<n>(peaks: [F64; n]) -> [F64; n] {
  var sides = peaks
  for i in 1..n {
    before = peaks[i - 1]
    if before > 0.0 and (sides[i] == 0.0 or before < sides[i]) { sides[i] = before }
  }

  sides
}

// A knot with no point on either side has no weight. One that points barely touch has its full
// weight, since it would have to be huge to make a difference to them.
fn weights_for(peaks: PerKnot, ceilings: PerKnot) -> PerKnot {
  var weights = PerKnot {
    gloss: even_weights(ceilings.gloss),
    color: even_weights(ceilings.color),
    balance: even_weights(ceilings.balance),
  }

  var brightest = 0.0
  for i in reverse 0..gloss_knots {
    brightest = max(brightest, peaks.gloss[max(i - 1, 0)])
    if weights.gloss[i] > 0.0 { weights.gloss[i] /= brightest * brightest }
  }

  weights
}

fn even_weights<n>(ceilings: [F64; n]) -> [F64; n] {
  var weights = [0.0; n]
  for i, ceiling in ceilings {
    if ceiling > 0.0 { weights[i] = 1.0 / F64(n) }
  }

  weights
}

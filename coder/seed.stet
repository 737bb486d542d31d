// Draws the curves that a new term starts from.

import random
import ./brightness { Brightness }
import ./term { Term, gloss_knots, spread_knots, color_knots, balance_knots }

// A seed with a bump in each color lets its other curves find where that helps. A fit's first term
// starts level, since its other curves might cancel a bump only at the rows, and leave it showing
// between them.
pub type Shape = level | bumps

pub fn draw(shape: Shape, brightness: Brightness, is_gray: Bool, edit rng: random.Rng) -> Term {
  var color = [0.0; color_knots]
  for channel in 0..3 {
    (center, height) = (rng.float() * F64(spread_knots), rng.float().powi(2))
    for j, edit knot in color.chunk(channel, spread_knots) {
      knot = match shape {
        :level => height
        :bumps => height / (1.0 + ((F64(j) - center) / 3.0).powi(2))
      }
    }
  }

  // Every later step treats the three colors alike, so in a gray table a gray seed stays gray.
  if is_gray {
    for j in spread_knots..color_knots { color[j] = color[j - spread_knots] }
  }

  // The gloss is fitted first, so it finds its own dark stretches.
  var balance = [1.0; balance_knots]
  dim(edit color, brightness.ceilings.color, brightness.brightest)
  dim(edit balance, brightness.ceilings.balance, brightness.brightest)
  Term { gloss: [brightness.brightest; gloss_knots], color, balance }
}

// A stretch of a curve is dark if all that was measured there is below this share of the brightest.
const dark_share = 0.001

// Scales a seed's dark stretches down to what was measured there.
fn dim<n>(edit curve: [F64; n], ceilings: [F64; n], brightest: F64) {
  for i, ceiling in ceilings {
    if 0.0 < ceiling < dark_share * brightest { curve[i] *= ceiling / brightest }
  }
}

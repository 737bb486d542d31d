// A term is the product of three curves, one along each coordinate of a Position. Each curve is
// linear between its evenly spaced knots.
//
// A pearl's hue follows the spread, so that curve alone has a red, a green and a blue part. They're
// kept end to end, as one color curve.

import ./log_scale

pub const gloss_knots = 40
pub const spread_knots = 24
pub const color_knots = 3 * spread_knots
pub const balance_knots = 8

// A rounded term is its gloss curve, its color curve and its balance curve, at these offsets.
pub const color_start = log_scale.header_size + gloss_knots
pub const balance_start = color_start + log_scale.header_size + color_knots

// This is 126, so with the container, a budget of 512 holds 4 terms and one of 1024 holds 8.
pub const term_size = balance_start + log_scale.header_size + balance_knots

pub type ColorCurve = [F64; color_knots]

// A value for each knot of the grid: a color curve for each gloss knot and balance knot.
pub type Grid = List<ColorCurve> where it.size == gloss_knots * balance_knots

pub fn empty_grid() -> Grid { List.filled(gloss_knots * balance_knots, [0.0; color_knots]) }

// A term as it's being fitted.
pub data Term { gloss: [F64; gloss_knots], color: ColorCurve, balance: [F64; balance_knots] }

pub fn Term.filled(knot: F64) -> Term {
  Term { gloss: [knot; gloss_knots], color: [knot; color_knots], balance: [knot; balance_knots] }
}

// The largest value that the term takes anywhere.
pub fn Term.peak(self) -> F64 { peak_of(@gloss) * peak_of(@color) * peak_of(@balance) }

// Gives the curves the same peak, which keeps each in the middle of the rounding scale's range.
// Their product doesn't change.
pub fn Term.even_out(edit self) {
  peak = @peak().cbrt()
  if peak == 0.0 { return }
  rescale(edit @gloss, peak)
  rescale(edit @color, peak)
  rescale(edit @balance, peak)
}

pub fn peak_of(curve: [F64]) -> F64 { curve.max() else panic("a curve has knots") }

fn rescale(edit curve: [F64], peak: F64) {
  factor = peak / peak_of(curve)
  for edit knot in curve { knot *= factor }
}

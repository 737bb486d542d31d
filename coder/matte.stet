// Terms for a matte table, which is one whose rows all have the same color. Their curves are level,
// so every lookup has that color, however few of the knots the rows touch.

import ./log_scale { knot_of }
import ./material { Rgb }
import ./measurements { Point }
import ./term {
  gloss_knots, spread_knots, color_knots, balance_knots, color_start, balance_start, term_size,
}

pub type Matte { color: Rgb, terms: List<u8> = [] }

// Returns none unless every point has the same color.
pub fn Matte.of(points: [Point]) -> Matte? {
  color = (try points.first()).reflectance
  if points.all(point => point.reflectance == color) { Matte { color } } else { none }
}

pub fn Matte.term_count(self) -> Size { @terms.size / term_size }

// Shares the color out among one more term, and returns them all.
pub fn Matte.grow(edit self) -> List<u8> {
  claim @term_count() == (old self).term_count() + 1
  claim result.size == @term_count() * term_size

  @terms = terms_for(@color, @term_count() + 1)
  @terms
}

// Returns rounded terms, end to end, that add up to the color. The closer together a term's values
// are, the finer it's rounded, so red, green and blue are shared out. Terms past the third are
// black.
fn terms_for(color: Rgb, count: Size) -> List<u8> {
  require count >= 1

  claim result.size == count * term_size

  [dim, middle, bright] = [0, 1, 2].sorted_by(c => color[c]) else panic("there are three")
  is_middle_bright = color[dim] > 0.0 and color[middle] / color[dim] > color[bright] / color[middle]
  var parts = List<Rgb>.filled(count, [0.0; 3])
  parts[0][bright] = color[bright]
  parts[if count == 2 and is_middle_bright { 0 } else { min(1, count - 1) }][middle] = color[middle]
  parts[min(2, count - 1)][dim] = color[dim]
  var bytes = List<u8>()
  for part in parts { bytes.extend(level_term(part)) }
  bytes
}

// The color curve holds the ratios between the values, and the other two make up their size.
fn level_term(color: Rgb) -> [u8; term_size] {
  var rounded = [log_scale.zero_code; term_size]
  brightest = F64(max(color[0], max(color[1], color[2])))
  if brightest == 0.0 { return rounded }

  // A power of 2 is rounded exactly.
  peak = max((brightest.log2() / 3.0).round().exp2(), log_scale.lowest_top)
  knots = List.filled_by(color_knots, i => {
    share = F64(color[i / spread_knots]) / brightest
    if share >= log_scale.least_share { share * peak } else { 0.0 }
  })

  (least, most) = log_scale.round_closely(knots, edit rounded[color_start..balance_start])

  // The size is set midway between the value that was rounded up the most and the one rounded down.
  size = brightest / peak / (least * most).sqrt()
  _ = log_scale.round_closely([size.sqrt(); gloss_knots], edit rounded[..color_start])
  rest = size / F64(knot_of(rounded, 0))
  _ = log_scale.round_closely([rest; balance_knots], edit rounded[balance_start..])
  rounded
}

// What a renderer holds: the decoded curves, laid out for looking up one pair of directions.

import ./angles { Direction, Position, Unit, locate, position_of }
import ./log_scale { Level, knot_of }
import ./term {
  gloss_knots, spread_knots, color_knots, balance_knots, color_start, balance_start, term_size,
}

// Reflectance per steradian, in linear red, green and blue.
pub type Rgb = [F32; 3]

const lanes = 8

// The same knot of eight terms, which one vector instruction handles together.
type Knot = [Level; lanes]

// Eight terms. The last block is padded with terms that are zero.
type Block {
  gloss: [Knot; gloss_knots] = [[0.0; lanes]; gloss_knots],
  color: [Knot; color_knots] = [[0.0; lanes]; color_knots],
  balance: [Knot; balance_knots] = [[0.0; lanes]; balance_knots],
}

pub type Material { blocks: List<Block> }

// Decodes rounded terms that are laid end to end.
pub fn from_terms(terms: [u8]) -> Material {
  require terms.size % term_size == 0

  count = terms.size / term_size
  var blocks = List.filled(count.ceil_div(lanes), Block {})
  for index in 0..count {
    rounded = terms.chunk(index, term_size)
    lane = index % lanes
    edit block = blocks[index / lanes]
    for i in 0..gloss_knots { block.gloss[i][lane] = knot_of(rounded, i) }
    for i in 0..color_knots { block.color[i][lane] = knot_of(rounded[color_start..], i) }
    for i in 0..balance_knots {
      block.balance[i][lane] = knot_of(rounded[balance_start..], i)
    }
  }

  Material { blocks }
}

// Returns the reflectance for a light and a viewer, without the cosine of the light's angle. It's
// black if either is below the surface.
pub simd fn Material.reflectance(self, light: Direction, view: Direction) -> Rgb {
  tested claim result[0] >= 0.0 and result[1] >= 0.0 and result[2] >= 0.0
  claim never panics
  claim never allocates

  if light.is_below_surface() or view.is_below_surface() { return [0.0; 3] }
  value_at(self, position_of(light, view))
}

pub inline fn value_at(material: Material, position: Position) -> Rgb {
  (gloss, past_gloss) = locate(position.gloss, gloss_knots)
  (spread, past_spread) = locate(position.spread, spread_knots)
  (balance, past_balance) = locate(position.balance, balance_knots)
  var red = [F32(0); lanes], green = [F32(0); lanes], blue = [F32(0); lanes]
  for block in material.blocks {
    for k in 0..lanes {
      shape =
        blend(block.gloss, gloss, past_gloss, k) * blend(block.balance, balance, past_balance, k)
      red[k] += shape * blend(block.color, spread, past_spread, k)
      green[k] += shape * blend(block.color, spread + spread_knots, past_spread, k)
      blue[k] += shape * blend(block.color, spread + 2 * spread_knots, past_spread, k)
    }
  }

  [total(red), total(green), total(blue)]
}

// No knot is subtracted from another, so rounding can't make this negative.
inline fn blend(curve: [Knot], knot: Int, fraction: Unit, lane: Int) -> F32 {
  require 0 <= knot < curve.size - 1, 0 <= lane < lanes

  curve[knot][lane] * (1.0 - fraction) + curve[knot + 1][lane] * fraction
}

inline fn total(row: [F32; lanes]) -> F32 {
  ((row[0] + row[4]) + (row[2] + row[6])) + ((row[1] + row[5]) + (row[3] + row[7]))
}

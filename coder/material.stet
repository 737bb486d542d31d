// What a renderer holds: the decoded curves, laid out for looking up one pair of directions.

import ./angles { Direction, Position, Spot, Unit, locate, position_of }
import ./fade { Fade }
import ./log_scale { Level, knot_of }
import ./term {
  gloss_knots, spread_knots, color_knots, balance_knots, color_start, balance_start, term_size,
}

// Reflectance per steradian, in linear red, green and blue.
pub type Rgb = [F32; 3]

// No color is negative, infinite or NaN.
spec fn is_drawable(rgb: Rgb) -> Bool { rgb.all(value => 0.0 <= value < F32.infinity()) }

// Gray is exact: red, green and blue are the very same.
pub spec fn is_gray(rgb: Rgb) -> Bool { rgb[0] == rgb[1] and rgb[1] == rgb[2] }

const lanes = 8

// Why no number of terms can overflow: a term is at most max_blend cubed, which is less than half
// the gap between two F32s near max_sum. So a lane's sum never grows past that.
const max_blend: F32 = 9e9
const max_sum: F32 = 3e37

// The same knot of eight terms, which one vector instruction handles together.
type Knot = [Level; lanes]

// Eight terms. The last block is padded with terms that are zero.
type Block {
  gloss: [Knot; gloss_knots] = [[0.0; lanes]; gloss_knots],
  color: [Knot; color_knots] = [[0.0; lanes]; color_knots],
  balance: [Knot; balance_knots] = [[0.0; lanes]; balance_knots],
}

pub type Material { blocks: List<Block>, fade: Fade }

// Decodes rounded terms that are laid end to end.
pub fn from_terms(terms: [u8], fade: Fade = Fade {}) -> Material {
  require terms.size % term_size == 0

  count = terms.size / term_size
  var blocks = List.filled(count.ceil_div(lanes), Block {})
  for index in 0..count {
    rounded = terms.chunk(index, term_size)
    lane = index % lanes
    edit block = blocks[index / lanes]
    for i in 0..gloss_knots { block.gloss[i][lane] = knot_of(rounded, i) }
    for i in 0..color_knots { block.color[i][lane] = knot_of(rounded[color_start..], i) }
    for i in 0..balance_knots {
      block.balance[i][lane] = knot_of(rounded[balance_start..], i)
    }
  }

  Material { blocks, fade }
}

pub fn Material.has_terms(self) -> Bool { not @blocks.is_empty() }

// A material is gray if each of its terms has the same curve for red, green and blue.
internal fn Material.is_gray(self) -> Bool {
  claim result == every block in @blocks { block.is_gray() }
  claim never panics
  claim terminates

  for block in @blocks {
    for i in 0..2 * spread_knots {
      for k in 0..lanes {
        if block.color[i][k].bits() != block.color[i + spread_knots][k].bits() { return false }
      }
    }
  }

  true
}

spec fn Block.is_gray(self) -> Bool {
  every i in 0..2 * spread_knots {
    every k in 0..lanes { identical(@color[i][k], @color[i + spread_knots][k]) }
  }
}

// Returns the reflectance for a light and a viewer, without the cosine of the light's angle. It's
// black if either is below the surface.
pub simd fn Material.reflectance(self, light: Direction, view: Direction) -> Rgb {
  claim is_drawable(result)
  claim if light.z < 0.0 or view.z < 0.0 { result == [0.0; 3] }
  claim if not @has_terms() { result == [0.0; 3] }
  claim never panics
  claim terminates
  claim never allocates

  if light.is_below_surface() or view.is_below_surface() { return [0.0; 3] }
  at = position_of(light, view)
  value = @value_at(
    locate(at.gloss, gloss_knots),
    locate(at.spread, spread_knots),
    locate(at.balance, balance_knots),
  )
  @fade.apply(value, light, view)
}

// Looks up many pairs, faster than one at a time, and with exactly the same results.
pub simd fn Material.reflectances(self, lights: [Direction], views: [Direction], edit out: [Rgb]) {
  require views.size == lights.size, out.size == lights.size

  claim every rgb in out { is_drawable(rgb) }
  claim every i in 0..out.size { identical(out[i], @reflectance(lights[i], views[i])) }
  claim never panics
  claim terminates
  claim never allocates

  each_value(
    self,
    lights.size,
    i => position_of(lights[i], views[i]),
    (i, value) => {
      invariant every j in 0..i { identical(out[j], @reflectance(lights[j], views[j])) }

      out[i] = @fade.apply(value, lights[i], views[i])
    },
  )
}

const batch_size = 64

// Where a batch of coordinates lie on one curve.
type Spots {
  knots: [u8; batch_size] = [0; batch_size],
  fractions: [Unit; batch_size] = [0.0; batch_size],
}

inline fn Spots.set(edit self, i: Size, spot: Spot) {
  (@knots[i], @fractions[i]) = (spot.knot, spot.fraction)
}

inline fn Spots.get(self, i: Size) -> Spot { Spot { knot: @knots[i], fraction: @fractions[i] } }

// Visits the unfaded value at each of `count` positions. Finding the knots is a long chain of roots
// and divisions, so that's done first for a whole batch, in vector lanes.
pub inline fn each_value(
  material: Material,
  count: Size,
  position: pure fn(Size) -> Position,
  visit: fn(Int, Rgb),
) {
  var gloss = Spots {}, spread = Spots {}, balance = Spots {}
  for start in 0..count by batch_size {
    size = min(batch_size, count - start)
    for i in 0..size {
      at = position(start + i)
      gloss.set(i, locate(at.gloss, gloss_knots))
      spread.set(i, locate(at.spread, spread_knots))
      balance.set(i, locate(at.balance, balance_knots))
    }

    for i in 0..size {
      visit(start + i, material.value_at(gloss.get(i), spread.get(i), balance.get(i)))
    }
  }
}

inline fn Material.value_at(self, gloss: Spot, spread: Spot, balance: Spot) -> Rgb {
  // The three colors lie end to end, so a spot at one's last knot would blend in the next one.
  proved require spread.knot <= spread_knots - 2

  claim is_drawable(result)
  claim if not @has_terms() { result == [0.0; 3] }
  claim if @is_gray() { is_gray(result) }

  var red = [F32(0); lanes], green = [F32(0); lanes], blue = [F32(0); lanes]
  for block in @blocks {
    invariant if @is_gray() {
      every k in 0..lanes { identical(red[k], green[k]) and identical(red[k], blue[k]) }
    }

    var shape = [F32(0); lanes]
    for k in 0..lanes {
      shape[k] = blend(block.gloss, gloss, k) * blend(block.balance, balance, k)
    }

    prove if @is_gray() {
      every k in 0..lanes {
        identical(blend(block.color, spread, k), blend(block.color[spread_knots..], spread, k))
          and identical(
            blend(block.color, spread, k),
            blend(block.color[2 * spread_knots..], spread, k),
          )
      }
    }

    add_color(edit red, shape, block.color, spread)
    add_color(edit green, shape, block.color[spread_knots..], spread)
    add_color(edit blue, shape, block.color[2 * spread_knots..], spread)
  }

  [total(red), total(green), total(blue)]
}

inline fn add_color(edit sums: [F32; lanes], shape: [F32; lanes], color: [Knot], spread: Spot) {
  proved require every i in 0..lanes {
    0.0 <= sums[i] <= max_sum and 0.0 <= shape[i] <= max_blend * max_blend
  }

  claim every i in 0..lanes { 0.0 <= sums[i] <= max_sum }
  claim if Int(spread.knot) + 1 < color.size {
    every i in 0..lanes {
      identical(sums[i], (old sums)[i] + shape[i] * blend(color, spread, i))
    }
  }

  for k in 0..lanes { sums[k] += shape[k] * blend(color, spread, k) }
}

// No knot is subtracted from another, so rounding can't make this negative.
inline fn blend(curve: [Knot], spot: Spot, lane: Size) -> F32 {
  claim 0.0 <= result <= max_blend

  knot = Int(spot.knot)
  curve[knot][lane] * (1.0 - spot.fraction) + curve[knot + 1][lane] * spot.fraction
}

inline fn total(row: [F32; lanes]) -> F32 {
  claim if row.all(value => 0.0 <= value <= max_sum) { 0.0 <= result < F32.infinity() }
  claim if row == [0.0; lanes] { result == 0.0 }

  var half = [F32(0); 4]
  for k in 0..4 { half[k] = row[k] + row[k + 4] }
  (half[0] + half[2]) + (half[1] + half[3])
}

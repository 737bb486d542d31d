// Rounded terms that are written by hand, for the tests of rays.

import random

// A rounded curve that's 2 to some power at the knots that are lit, and 0 at the others.
fn curve(knots: Size, power: Int, is_lit: fn(Int) -> Bool) -> List<u8> {
  codes = List.filled_by(knots, knot => if is_lit(knot) { u8(0) } else { 255 })
  concat([[u8(128 + 4 * power), 0], codes])
}

fn term_of(gloss: [u8], colors: [Bool; 3]) -> List<u8> {
  concat([gloss, curve(72, 0, knot => colors[knot / 24]), curve(8, 0, _ => true)])
}

// It's 2 to some power everywhere, in the colors that are chosen.
pub fn flat(power: Int = 0, colors: [Bool; 3] = [true; 3]) -> List<u8> {
  term_of(curve(40, power, _ => true), colors)
}

// The sharpest highlight that the format holds.
pub fn needle(power: Int = 18, colors: [Bool; 3] = [true; 3]) -> List<u8> {
  term_of(curve(40, power, knot => knot == 0), colors)
}

// Its knots jump about by any factor that the format allows, and up to three in four are zero.
pub fn rough(edit rng: random.Rng) -> List<u8> {
  var term = List<u8>()
  for knots in [40, 72, 8] {
    term.extend([u8(64 + rng.below(128)), [u8(7), 31, 255][rng.below(3)]])
    zeros = rng.below(4)
    for _ in 0..knots {
      term.push(if rng.below(4) < zeros { 255 } else { u8(rng.below(255)) })
    }
  }

  term
}

// Rounded terms that are written by hand, for the checks and the tests.

import random

// A rounded curve that's 2 to some power at the knots that are lit, and 0 at the others. The power
// goes in quarters, from -32 to 31.75.
fn curve(knots: Size, power: F64, is_lit: fn(Int) -> Bool) -> List<u8> {
  top = (128.0 + 4.0 * power).to_int(0, 255) else panic("the power is out of range")
  codes = List.filled_by(knots, knot => if is_lit(knot) { u8(0) } else { 255 })
  concat([[u8(top), 0], codes])
}

fn term_of(powers: [F64; 3], colors: [Bool; 3], is_glossy: fn(Int) -> Bool) -> List<u8> {
  concat([
    curve(40, powers[0], is_glossy),
    curve(72, powers[1], knot => colors[knot / 24]),
    curve(8, powers[2], _ => true),
  ])
}

// Its three curves are level, at 2 to these powers, in the colors that are chosen.
pub fn flat(powers: [F64; 3] = [0.0; 3], colors: [Bool; 3] = [true; 3]) -> List<u8> {
  term_of(powers, colors, _ => true)
}

// The two ends of what the format holds.
pub fn brightest() -> List<u8> { flat([31.75; 3]) }
pub fn dimmest() -> List<u8> { flat([-32.0; 3]) }

// The sharpest highlight that the format holds.
pub fn needle(power: F64 = 18.0, colors: [Bool; 3] = [true; 3]) -> List<u8> {
  term_of([power, 0.0, 0.0], colors, knot => knot == 0)
}

// Its knots jump about by any factor that the format allows, and up to three in four are zero.
pub fn rough(edit rng: random.Rng) -> List<u8> {
  var term = List<u8>()
  for knots in [40, 72, 8] {
    term.extend([u8(64 + rng.below(128)), [u8(7), 31, 255][rng.below(3)]])
    zeros = rng.below(4)
    for _ in 0..knots {
      term.push(if rng.below(4) < zeros { 255 } else { u8(rng.below(255)) })
    }
  }

  term
}

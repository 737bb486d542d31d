// Rounds a curve's knots to a byte each, on a logarithmic scale that's chosen for that curve.
//
//   1 byte    top
//   1 byte    step
//   the rest  a code for each knot
//
// Code 255 stands for 0, and any other for 2 ^ ((top - 128) / 4 - code * (step + 1) / 2048).
// There's no sign, so no bytes can stand for a negative knot.

import ./angles { Unit }

pub const header_size = 2
pub const zero_code: u8 = 255
const ticks_per_octave = 2048.0

// The top of the dimmest scale, and the least share of its top that the coarsest one reaches.
pub const lowest_top = F64(-32).exp2()
pub const least_share = F64(-31.75).exp2()

// A decoded knot. Three of them multiply to at most 2^96, which leaves an F32 room for their sum.
pub type Level = F32 where 0.0 <= it <= 4294967296.0

// The highest is 2^31.75.
type Top = F32 where 0.0 <= it <= 3.7e9

data Scale { top: u8, step: u8 }

fn Scale.top_octave(self) -> F64 { (F64(@top) - 128.0) / 4.0 }
fn Scale.octaves_per_code(self) -> F64 { (F64(@step) + 1.0) / ticks_per_octave }

// A level is its curve's top, times a drop that's split into a coarse part and a fine one.
const tops: List<Top> = List.filled_by(256, top_level)
const coarse_drops: List<Unit> = List.filled_by(256, i => drop_by(256 * i))
const fine_drops: List<Unit> = List.filled_by(256, drop_by)

fn top_level(top: Int) -> Top { F32(Scale { top: u8(top), step: 0 }.top_octave().exp2()) }
fn drop_by(ticks: Int) -> Unit { F32((-F64(ticks) / ticks_per_octave).exp2()) }

fn Scale.level(self, code: u8) -> Level {
  if code == zero_code { return 0.0 }
  ticks = Int(code) * (Int(@step) + 1)
  product(tops[Int(@top)], coarse_drops[ticks / 256], fine_drops[ticks % 256])
}

fn product(top: Top, coarse: Unit, fine: Unit) -> F32 {
  claim 0.0 <= result <= 4e9

  top * coarse * fine
}

// Returns the code that's nearest to a knot, given its logarithm.
fn Scale.code(self, octave: F64) -> u8 {
  lowest = @top_octave() - F64(zero_code - 1) * @octaves_per_code()
  if octave < lowest - 1.0 { return zero_code }
  u8(((@top_octave() - octave) / @octaves_per_code()).round().to_int_clamped(0, zero_code - 1))
}

// Returns one knot of a rounded curve.
pub fn knot_of(rounded: [u8], index: Size) -> Level {
  require header_size + index < rounded.size

  Scale { top: rounded[0], step: rounded[1] }.level(rounded[header_size + index])
}

// Rounds a curve. A fine step is accurate near the peak, and a coarse one reaches further below it,
// so this tries a range of steps, and takes the one with the least weighted squared error.
pub fn round(knots: [F64], weights: [F64], edit rounded: [u8]) {
  require weights.size == knots.size, rounded.size == header_size + knots.size

  octaves = knots.map(knot => knot.log2())
  top = top_for(octaves)
  var best = Scale { top, step: 255 }, least = F64.infinity()
  for step in steps_to_try {
    scale = Scale { top, step }
    var error = 0.0
    for i, knot in knots {
      miss = F64(scale.level(scale.code(octaves[i]))) - knot
      error += weights[i] * miss * miss
    }

    if error < least { (best, least) = (scale, error) }
  }

  best.write(octaves, edit rounded)
}

// Rounds a curve with whichever step best keeps its knots in proportion, however dim they are.
// Returns the least and the greatest factor that a knot was changed by, counting 1.
pub fn round_closely(knots: [F64], edit rounded: [u8]) -> (F64, F64) {
  require rounded.size == header_size + knots.size

  var distinct = knots.filter(knot => knot > 0.0)
  distinct.dedup()
  top = top_for(distinct.map(knot => knot.log2()))
  var best = Scale { top, step: 255 }, factors = (0.0, 1.0)
  for step in 0..256 {
    scale = Scale { top, step: u8(step) }
    var least = 1.0, most = 1.0
    for knot in distinct {
      factor = F64(scale.level(scale.code(knot.log2()))) / knot
      (least, most) = (min(least, factor), max(most, factor))
    }

    if least / most > factors.0 / factors.1 { (best, factors) = (scale, (least, most)) }
  }

  best.write(knots.map(knot => knot.log2()), edit rounded)
  factors
}

fn top_for(octaves: [F64]) -> u8 {
  peak = octaves.max() else 0.0
  u8((peak * 4.0 + 128.0).ceil().to_int_clamped(0, 255))
}

fn Scale.write(self, octaves: [F64], edit rounded: [u8]) {
  require rounded.size == header_size + octaves.size

  rounded[0] = @top
  rounded[1] = @step
  for i, octave in octaves { rounded[header_size + i] = @code(octave) }
}

// Each is about three quarters of the one before.
const steps_to_try: List<u8> = [255, 191, 143, 107, 80, 60, 45, 33, 25, 18, 13, 9, 6, 4, 2, 1, 0]
